// While ranking is open, a desk is kept for the first person who has it.
import server/scenarios { TestClient, wait }
import ./account { joined }
import ./closing { move_list }
import ./main { play }
import ./rankings { rank, reseat }
import ./reshuffles { closing_in, latest_of }
import ./seating { admin_with_desks, desk_id, id_of, seated }

with scenarios

// Ann, Bo and Cy sit at A, B and C, and Xi and Yu have no desk. D, E and the spare, S, are empty.
// Ranking is open until Friday, its mail has gone, and Ann has ranked C and then B.
pub data OpenOffice {
  id: Text,
  admin: TestClient,
  ann: TestClient,
  bo: TestClient,
  cy: TestClient,
  xi: TestClient,
  yu: TestClient,
}

pub fn open_office() -> OpenOffice {
  admin = admin_with_desks("A, B, C, D, E, S")
  (ann, bo, cy) = (seated(admin, "ann", "A"), seated(admin, "bo", "B"), seated(admin, "cy", "C"))
  (xi, yu) = (joined("xi"), joined("yu"))
  admin.send(Server.reshuffles.open(closing_in(104h), desk_id(admin, "S")))
  rank(ann, "CB")
  wait(1m)
  OpenOffice { id: latest_of(admin).id, admin, ann, bo, cy, xi, yu }
}

// Seats someone who has no desk.
pub fn give_desk(admin: TestClient, person: TestClient, desk: Str) {
  admin.send(Server.seating.seat(desk_id(admin, desk), id_of(person), none))
}

test "a manager can't learn a first choice by putting their own accounts at the ranked desks" {
  play(() => {
    OpenOffice { id, admin, bo, cy, xi, yu, .. } = open_office()
    reseat(admin, bo, "D")
    reseat(admin, cy, "E")
    if not (give_desk(admin, xi, "B") fails _) { rank(xi, "A") }
    if not (give_desk(admin, yu, "C") fails _) { rank(yu, "A") }
    admin.send(Server.closing.close_now(id))
    expect move_list(admin) == ""
  })
}
