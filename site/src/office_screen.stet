// Every desk in the office.
import ../../src/desks
import ./layout { Shell }

view HomeScreen() at "/" in Shell { <a href="/office">"See the office"</a> }

view OfficeScreen() at "/office" in Shell {
  live all_desks = await Server.desks.list()

  <title>"Office"</title>
  <h1>"Office"</h1>
  for area, in_area in @all_desks.group_by(listed => copy listed.details.area) {
    <div class="area">
      <h2>{area}</h2>
      <ul>
        for listed in in_area { <li class="desk-name">{listed.details.name}</li> }
      </ul>
    </div>
  }
}
