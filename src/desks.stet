// The office's desks, which a manager lists.
import calls
import unicode
import extra/text_order
import server/backend { Staff, Tx, User }
import ../share/desk { AreaName, DeskName, Details, Feature }
import ./access
import ./state { Desk, State }

pub data ListedDesk { key id: Text, details: Details }

// Gives the desks by area and then by name, with A2 before A10.
export query list(user: User, db: State) -> List<ListedDesk> {
  access.check_may_see_office(user)
  var desks = db.desks.all().map(row => ListedDesk { id: row.key(), details: row.value().details })
  text_order.sort_by(edit desks, listed => listed.details.name)
  text_order.sort_by(edit desks, listed => listed.details.area)
  desks
}

// Adds all of these desks, or none if one of the names is taken.
export mutation add(
  _: Staff,
  edit db: State,
  edit tx: Tx,
  names: List<DeskName>,
  area: AreaName,
  features: List<Feature>,
) {
  for name in names {
    if db.desks.find(it => it.name, unicode.name_key(name)) is not none {
      fail calls.invalid("There's already a desk called {name}.", field: "names")
    }

    db.desks.insert(tx.new_id(), Desk { details: Details { name, area, features } })
  }
}
