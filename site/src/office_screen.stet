// Every desk in the office. A manager adds desks here, and opens one to change it.
import icons { Icon }
import ../../src/account
import ../../src/desks
import ../../src/reshuffles
import ./desk_dialogs { AddDesksDialog, DeskDialog }
import ./floor { DeskFace, Floor, describe }
import ./layout { Shell }

view OfficeScreen() at "/office" in Shell {
  live me = await Server.account.me()
  live all_desks = await Server.desks.list()
  live latest = await Server.reshuffles.latest()
  live spare_id = if @latest?.phase is some(:open | :moving) { @latest?.spare_id } else { none }
  live areas = Set.of(@all_desks.map(it => Text(it.details.area))).into_list()
  live empty_count = @all_desks.count(it => it.owner is none)
  var is_adding = false
  var open_id: Text? = none

  <title>"Office"</title>
  <header>
    <hgroup>
      <h1>"Office"</h1>
      if not @all_desks.is_empty() {
        <p>"{@all_desks.size.with_noun("desk", "desks")}, {@empty_count} of them empty"</p>
      }
    </hgroup>
    if @me.is_manager {
      <button class="primary" on.click={@is_adding = true}>
        <Icon name={icons.plus}/>"Add desks"
      </button>
    }
  </header>
  if @all_desks.is_empty() {
    <p class="empty">
      "There are no desks yet. Add them an area at a time, with one extra to be the spare."
    </p>
  } else {
    <Floor desks={@all_desks}>
      view tile(listed) {
        if @me.is_manager {
          <button
            class="desk plain"
            aria-label="Manage {listed.details.name}"
            aria-description={describe(listed)}
            on.click={@open_id = listed.id}
          >
            <DeskFace listed={listed} my_id={@me.id} spare_id={@spare_id}/>
          </button>
        } else {
          <div class="desk">
            <DeskFace listed={listed} my_id={@me.id} spare_id={@spare_id}/>
          </div>
        }
      }
    </Floor>
  }
  if @is_adding {
    <AddDesksDialog areas={@areas} on.close={@is_adding = false}/>
  }
  if @all_desks.first_where(it => it.id == @open_id) is some(listed) {
    <DeskDialog
      key={listed.id}
      listed={listed}
      phase={@latest?.phase}
      is_spare={listed.id == @spare_id}
      on.close={@open_id = none}
    />
  }
}
