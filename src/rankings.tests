import tasks
import server/scenarios { TestClient, kill, start }
import ./account { joined }
import ./main { play }
import ./reshuffles { Cast, latest_of, open_one, seated_cast }
import ./seating { desk_id, id_of }

with scenarios

pub fn own_desk_id(person: TestClient) -> Text {
  id = id_of(person)
  person.send(Server.desks.list()).first_where(it => it.owner?.id == id)?.id else ""
}

// Adds desks to someone's ranking. Each letter is a desk's name.
pub fn rank(person: TestClient, letters: Str) {
  (id, own) = (latest_of(person).id, own_desk_id(person))
  for letter in letters.chars {
    person.send(Server.rankings.change(id, own, :add(desk_id(person, "{letter}"))))
  }
}

pub fn ranked_by(person: TestClient) -> Text {
  names = Map.of(person.send(Server.desks.list()), it => (it.id, it.details.name))
  (person.send(Server.rankings.mine(none))?.choices else []).map(id => Text(names[id])).join("")
}

pub fn reseat(admin: TestClient, person: TestClient, desk: Str) {
  admin.send(Server.seating.seat(desk_id(admin, desk), id_of(person), own_desk_id(person)))
}

test "each person has their own ranking, which outlasts a restart" {
  play(() => {
    Cast { admin, ann, bo, cy, .. } = seated_cast()
    _ = open_one(admin)
    rank(ann, "CBC")
    rank(bo, "D")
    kill()
    start([])
    expect [ranked_by(ann), ranked_by(bo), ranked_by(cy), ranked_by(admin)] == ["CB", "D", "", ""]
    expect latest_of(cy).entered == 2
  })
}

test "only someone with a desk can rank, and only other people's desks" {
  play(() => {
    Cast { admin, ann, .. } = seated_cast()
    id = open_one(admin)
    expect rank(ann, "A") fails e and e.message == "A is already yours."
    expect rank(ann, each("E", "S")) fails e and e.message.contains("is empty")
    expect ann.send(Server.rankings.change(id, own_desk_id(ann), :add("nonsense"))) fails e
      and e.kind is :not_found
    as_if_ann = Server.rankings.change(id, own_desk_id(ann), :add(desk_id(ann, "B")))
    for outsider in [admin, joined("mal")] {
      expect outsider.send(as_if_ann) fails e and e.message == "You need a desk to take part."
    }
  })
}

test "desks that are added from several devices at once are all kept" {
  play(() => {
    Cast { admin, ann, .. } = seated_cast()
    _ = open_one(admin)
    _ = tasks.map_index(3, i => rank(ann, ["B", "C", "D"][i]))
    expect ranked_by(ann).bytes.sorted() == "BCD".bytes
  })
}

test "a screen that shows someone's old desk can't add to their ranking" {
  play(() => {
    Cast { admin, ann, .. } = seated_cast()
    late = Server.rankings.change(open_one(admin), own_desk_id(ann), :add(desk_id(ann, "B")))
    reseat(admin, ann, "E")
    expect ann.send(late) fails e and e.message.contains("just been given another desk")
  })
}

test "someone who is reseated at a desk that they ranked keeps only the ones above it" {
  play(() => {
    Cast { admin, ann, cy, .. } = seated_cast()
    id = open_one(admin)
    rank(ann, "BCD")
    reseat(admin, cy, "E")
    reseat(admin, ann, "C")
    expect ranked_by(ann) == "B"
    ann.send(Server.rankings.confirm(id, desk_id(ann, "C")))
    expect ann.send(Server.rankings.mine(id))
      == MyRanking { own_desk_id: desk_id(ann, "C"), choices: [desk_id(ann, "B")] }
  })
}
