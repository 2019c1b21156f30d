// Where a manager says who sits at a desk.
import avatar { Avatar }
import calls
import text_search
import widgets/combobox { Option }
import ../../src/desks { ListedDesk, Owner }
import ../../src/people { Person }
import ../../src/seating

pub view SeatForm(listed: ListedDesk, on.done) {
  if listed.owner is some(owner) {
    <CurrentOwner desk_id={listed.id} owner={owner}/>
  } else {
    if listed.kept_for is some(person) {
      <p class="alert">
        "This desk is kept for {person.name}, since a desk can't change hands while ranking is open."
      </p>
    }
    <OwnerPicker desk_id={listed.id} only_id={listed.kept_for?.id} on.done={on.done()}/>
  }
}

view CurrentOwner(desk_id: Str, owner: Owner) {
  live decision = calls.deciding_on(owner)

  <div class="seat-form">
    <Avatar name={owner.name}/>
    <span>"{owner.name} sits here."</span>
    <button class="end" on.click={await Server.seating.free(desk_id, @decision.seen)}>
      "Free this desk"
    </button>
  </div>
}

view OwnerPicker(desk_id: Str, only_id: Text?, on.done) {
  live everyone = Server.people.list()
  live allowed = @everyone.map(all => all.filter(it => only_id is none or it.id == only_id))
  var search = ""

  fn seat(person_id: Text) {
    from = @everyone?.first_where(it => it.id == person_id)?.desk_id
    await Server.seating.seat(desk_id, person_id, from)
    await on.done()
  }

  // allow(unchecked-edit): The field starts blank, and the server only fills a desk that's empty.
  <form class="seat-form" on.submit={await seat(form)}>
    <label>
      "Who sits here"
      <combobox.SearchableSelect
        name="person_id"
        required
        placeholder="Type a name"
        options={@allowed.map(all => options_for(all, @search))}
        on.search={@search = value}
      />
    </label>
    <button>"Seat"</button>
    if only_id is none {
      <small>"Not here yet? " <a href="/people">"Invite them"</a> " straight to this desk."</small>
    }
  </form>
}

// Those who need a desk come first. The address tells apart two people who share a name.
fn options_for(everyone: [Person], search: Str) -> List<Option> {
  seatable = everyone.filter(it => not it.is_disabled and not it.is_locked)
  options = seatable.sorted_by(it => it.desk_id is not none).map(person => {
    place = if person.desk_id is none { "" } else { ", now at {person.desk}" }
    Option { value: person.id, label: "{person.name} ({person.email}){place}" }
  })

  options.filter(it => text_search.contains(it.label, search)).first_items(50).list()
}
