// A lifelike office, for tests and for screenshots.
import server/scenarios { TestClient, anonymous, checkpoint }
import ../desks
import ../people
import ../rankings
import ../reset
import ../reshuffles
import ./accounts { mailed_code, signed_in }
import ./office { desk_id, own_desk_id }
import ./reshuffle { closing_in, latest_of }

// Each row has a person, their desk and their ranking.
const staff: List<(Text, Text, Text)> = [
  ("Amara Okafor", "N1", "G2 G1 S3"),
  ("Ben Lindqvist", "N2", "G2 S1"),
  ("Chloé Marchand", "N3", ""),
  ("Dev Patel", "N4", "G4 N1"),
  ("Elif Yılmaz", "N5", "N3 S4"),
  ("Felix Brandt", "G1", "S2 N1"),
  ("Grace Kim", "G2", "N2"),
  ("Hugo Fernández-Castellanos", "G3", "N3 N2"),
  ("Imani Wright", "G4", "S3"),
  ("Jonas Meyer", "S1", ""),
  ("Keiko Tanaka", "S2", "N1 N2"),
  ("Liam O'Connor", "S3", "N5"),
  ("Maya Cohen", "S4", "N4"),
]

// Returns the admin, and everyone else by their first initial.
pub fn studio() -> (TestClient, Map<Text, TestClient>) {
  admin = signed_in("admin")
  admin.send(Server.desks.add("N1 to N3", "North windows", [:window, :two_monitors]))
  admin.send(Server.desks.add("N4 to N6", "North windows", [:standing]))
  admin.send(Server.desks.add("G1 to G4", "Garden room", [:window, :quiet, :step_free]))
  admin.send(Server.desks.add("S1 to S4, Hot desk", "Studio", [:near_kitchen]))
  var people = Map<Text, TestClient>()
  for (name, desk, _) in staff {
    (initial, since) = (name[..1].lower_ascii(), checkpoint())
    admin.send(Server.people.invite(name, "{initial}@example.com", :employee, desk_id(admin, desk)))
    anonymous().send(Server.reset.set_password(mailed_code(initial, since), "a-password"))
    people[initial] = signed_in(initial)
  }

  (admin, people)
}

pub fn ranked_studio() -> (TestClient, Map<Text, TestClient>) {
  (admin, people) = studio()
  admin.send(Server.reshuffles.open(closing_in(104h), desk_id(admin, "Hot desk")))
  for (name, _, choices) in staff {
    person = people[name[..1].lower_ascii()]
    (id, own) = (latest_of(person).id, own_desk_id(person))
    for choice in choices.words() {
      person.send(Server.rankings.change(id, own, :add(desk_id(person, choice))))
    }
  }

  (admin, people)
}
