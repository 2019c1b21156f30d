// Generated weeks in which a manager changes things while people rank. They start from
// `open_until_friday`.
import calls { Seen }
import server/scenarios { TestClient, set_peer, wait }
import ../closing
import ../desks { Owner }
import ../main { restart }
import ../people
import ../reshuffles
import ../seating
import ./accounts { find_account }
import ./office { desk_id }
import ./reshuffle { closing_in, latest_of, reschedule, shift_closing }

// Zo and Ed have no account until they're invited, and never accept. Di and her desk are left
// alone.
pub type Name = zo | ann | xi | bo | ed | cy

pub table Desk | letter: Str {
  e            | "E"
  a            | "A"
  b            | "B"
  f            | "F"
  c            | "C"
}

pub type Event =
  | seat(Name, Desk)
  | invite(Name, Desk)
  | free(Name)
  | withdraw(Name)
  | set_disabled(Name, Bool)
  | bring_forward
  | put_back
  | retitle
  | cancel
  | close
  | open
  | crash
  | deliver

pub data Week { events: List<Event> } where events.size <= 60

// Returns whether the server took it.
pub fn attempt(admin: TestClient, event: Event) -> Bool {
  send(admin, event) catch e {
    expect e.kind is :invalid | :not_found
    return false
  }

  true
}

fn send(admin: TestClient, event: Event) {
  match event {
    :seat(name, desk) => {
      person = find_account(admin, name.name)
      admin.send(
        Server.seating.seat(desk_id(admin, desk.letter), person?.id else "", person?.desk_id)
      )
    }
    :invite(name, desk) => admin.send(
      Server.people.invite(
        name.name,
        "{name.name}@example.com",
        :employee,
        desk_id(admin, desk.letter),
      )
    )
    :free(name) => if find_account(admin, name.name) is some(person)
        and person.desk_id is some(own) {
      admin.send(Server.seating.free(own, Seen.of(Owner { id: person.id, name: person.name })))
    }
    :withdraw(name) =>
      admin.send(Server.people.withdraw(find_account(admin, name.name)?.id else ""))
    :set_disabled(name, is_disabled) => admin.send(
      Server.people.set_disabled(find_account(admin, name.name)?.id else "", is_disabled)
    )
    :bring_forward => shift_closing(admin, -10h)
    :put_back => shift_closing(admin, 15h)
    :retitle => reschedule(admin, it => it.title = "Summer swap")
    :cancel => admin.send(Server.reshuffles.cancel(latest_of(admin).id))
    :close => admin.send(Server.closing.close_now(latest_of(admin).id))
    :open => admin.send(Server.reshuffles.open(closing_in(104h), desk_id(admin, "S")))
    :crash => restart()
    :deliver => {
      set_peer("smtp", :ok, optional: true)
      wait(2m)
      set_peer("smtp", :down, optional: true)
    }
  }
}
