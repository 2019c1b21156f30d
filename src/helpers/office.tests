// Setting up desks, and changing or reading who sits at them. A desk goes by its name here.
import calls { Seen }
import server/scenarios { TestClient }
import ../account
import ../desks { ListedDesk, Owner }
import ../people
import ../seating
import ./accounts { account_of, id_of, joined, signed_in }

pub fn admin_with_desks(names: Str) -> TestClient {
  admin = signed_in("admin")
  admin.send(Server.desks.add(names, "East", []))
  admin
}

pub fn desk_id(client: TestClient, name: Str) -> Text {
  id_of_desk_called(client.send(Server.desks.list()), name)
}

// Gives "" for someone who has no desk.
pub fn own_desk_id(person: TestClient) -> Text {
  id = id_of(person)
  id_of_desk_with(person.send(Server.desks.list()), id) else ""
}

fn id_of_desk_called(listed: [ListedDesk], name: Str) -> Text {
  listed.first_where(it => it.details.name == name)?.id else panic("no such desk")
}

fn id_of_desk_with(listed: [ListedDesk], person_id: Str) -> Text? {
  listed.first_where(it => it.owner?.id == person_id)?.id
}

// Gives someone a desk, whether or not they have one.
pub fn seat(admin: TestClient, person: TestClient, desk: Str) {
  (id, listed) = (id_of(person), admin.send(Server.desks.list()))
  admin.send(Server.seating.seat(id_of_desk_called(listed, desk), id, id_of_desk_with(listed, id)))
}

// Has someone join, and gives them a desk.
pub fn joined_at(admin: TestClient, name: Str, desk: Str) -> TestClient {
  person = joined(name)
  seat(admin, person, desk)
  person
}

// Invites someone to a desk, and returns their account's id.
pub fn invite_to(admin: TestClient, name: Str, desk: Str) -> Text {
  admin.send(Server.people.invite(name, "{name}@example.com", :employee, desk_id(admin, desk)))
  account_of(admin, name).id
}

pub fn free_desk_of(admin: TestClient, person: TestClient) {
  me = person.send(Server.account.me())
  admin.send(Server.seating.free(own_desk_id(person), Seen.of(Owner { id: me.id, name: me.name })))
}

// Gives the occupied desks, as in "A1 ann, A2 bo".
pub fn seating_chart(client: TestClient) -> Text {
  all_desks = client.send(Server.desks.list())
  all_desks
    .filter_map(it => it.owner.map(owner => Text("{it.details.name} {owner.name}")))
    .join(", ")
}

// Gives the empty desks on offer, as in "EF".
pub fn on_offer(client: TestClient) -> Text {
  listed = client.send(Server.desks.list()).filter(it => it.is_on_offer)
  listed.map(it => Text(it.details.name)).join("")
}
