// The office's desks, which a manager lists.
import calls { Edit, Seen }
import unicode
import extra/text_order
import server/backend { Staff, Tx, User }
import server/store
import ../share/desk { AreaName, DeskName, Details, Feature }
import ../share/desk_names
import ./access
import ./account
import ./state { Desk, DeskIndexes, Locked, State }

type DeskTable = store.Table<Text, Desk, store.InMemory, DeskIndexes>

pub data Owner { id: Text, name: Text }

// `kept_for` is the only person who may be given an empty desk for now. Only a manager is told.
// `is_locked` says that people are moving, and that this desk can't be freed or given out.
pub data ListedDesk {
  key id: Text,
  details: Details,
  owner: Owner?,
  kept_for: Owner?,
  is_on_offer: Bool,
  is_locked: Bool = false,
}

pub fn owner_of(db: State, desk_id: Str) -> Owner? {
  db.seats.get(desk_id).map(id => named(db, id))
}

fn named(db: State, id: Str) -> Owner { Owner { id, name: account.name_of(db, id) } }

fn listed(
  db: State,
  id: Str,
  row: Desk,
  offered: Set<Text>,
  locked: Locked,
  for_manager: Bool,
) -> ListedDesk {
  owner = owner_of(db, id)
  kept_for = if for_manager and owner is none { db.kept_for(id) } else { none }
  ListedDesk {
    id,
    details: row.details,
    owner,
    kept_for: kept_for.map(it => named(db, it)),
    is_on_offer: owner is none and offered.has(id),
    is_locked: locked.desks.has(id),
  }
}

// Gives the desks by area and then by name, with A2 before A10.
export query list(user: User, db: State) -> List<ListedDesk> {
  access.check_may_see_office(db, user)
  (offered, locked, is_manager) = (db.current_offer(), db.locked(), access.is_manager(user))
  var desks =
    db.desks.all().map(row => listed(db, row.key(), row.value(), offered, locked, is_manager))
  text_order.sort_by(edit desks, it => it.details.name)
  text_order.sort_by(edit desks, it => it.details.area)
  desks
}

// Adds all of these desks, or none if one of the names is taken.
export mutation add(
  _: Staff,
  edit db: State,
  edit tx: Tx,
  names: Text,
  area: AreaName,
  features: List<Feature>,
) {
  each_name = desk_names.read(names) catch e { fail calls.invalid(e.message, field: "names") }
  add_each(edit db.desks, edit tx, each_name, area, features)
}

// privacy.stet couldn't follow this loop if it had the whole State.
fn add_each(
  edit desks: DeskTable,
  edit tx: Tx,
  names: [DeskName],
  area: AreaName,
  features: List<Feature>,
) {
  for name in names {
    id = tx.new_id()
    check_name_is_free(desks, id, name, field: "names")
    desks.insert(id, Desk {
      details: tidied(desks, id, Details { name, area, features: copy features }),
    })
  }
}

export mutation update(_: Staff, edit db: State, id: Text, change: Edit<Details>) -> Details {
  check_is_editable(db)
  details = tidied(db.desks, id, change.over(saved(db, id).details))
  check_name_is_free(db.desks, id, details.name, field: "name")
  db.desks.put(id, Desk { details })
  details
}

export mutation remove(_: Staff, edit db: State, seen: Seen<ListedDesk>) {
  check_is_editable(db)
  id = seen.value.id
  seen.check_unchanged(
    listed(db, id, saved(db, id), db.current_offer(), db.locked(), for_manager: true)
  )
  if db.seats.has(id) { fail calls.invalid("Free this desk before you remove it.") }
  db.desks.remove(id)
}

pub fn saved(db: State, id: Str) -> Desk {
  db.desks.get(id) else fail calls.not_found("That desk has been removed.")
}

// Otherwise someone could rank a window desk, and be given what has since become a basement one.
fn check_is_editable(db: State) {
  if db.under_way() is not none {
    fail calls.invalid("Desks can't be edited or removed until the reshuffle is over.")
  }
}

fn check_name_is_free(desks: DeskTable, id: Str, name: Str, field: Str = "") {
  if desks.find(it => it.name, unicode.name_key(name)) is some((other_id, other))
      and other_id != id {
    fail calls.invalid("There's already a desk called {other.details.name}.", field: field)
  }
}

// Takes the area's spelling from its other desks, so that "east " doesn't start a second East.
fn tidied(desks: DeskTable, id: Str, typed: Details) -> Details {
  neighbors = desks.all_with_key(it => it.area, unicode.name_key(typed.area)).limit(2).to_list()
  area = neighbors.first_where(row => row.0 != id)?.1.details.area else typed.area
  Details {
    name: DeskName.of(unicode.trim(typed.name)) else fail calls.invalid("Give the desk a name."),
    area: AreaName.of(unicode.trim(area)) else fail calls.invalid("Name the area.", field: "area"),
    features: Feature.all.filter(feature => typed.features.has(feature)),
    note: typed.note,
  }
}
