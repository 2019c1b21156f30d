// The small office that most scenes use, and the points in a reshuffle that they start from. Those
// that open a reshuffle also return its id.
import server/scenarios { TestClient, wait }
import ../closing
import ../people
import ../reshuffles
import ./accounts { id_of, joined }
import ./office { admin_with_desks, desk_id, free_desk_of, joined_at, seat }
import ./reshuffle { closing_in, latest_of, open_one, rank }

pub data Cast {
  admin: TestClient,
  ann: TestClient,
  bo: TestClient,
  cy: TestClient,
  di: TestClient,
  xi: TestClient,
  yu: TestClient,
}

// Ann, Bo, Cy and Di sit at A, B, C and D. E and F are empty, and so is the spare, S. Xi, Yu and
// the admin have no desk.
pub fn seated_cast() -> Cast {
  admin = admin_with_desks("A, B, C, D, E, F, S")
  (ann, bo) = (joined_at(admin, "ann", "A"), joined_at(admin, "bo", "B"))
  (cy, di) = (joined_at(admin, "cy", "C"), joined_at(admin, "di", "D"))
  Cast { admin, ann, bo, cy, di, xi: joined("xi"), yu: joined("yu") }
}

// ## While ranking is open

// Ranking is open, with E on offer and F not.
pub fn offering_cast() -> (Cast, Text) {
  cast = seated_cast()
  id = open_one(cast.admin, "E")
  (cast, id)
}

// Ann, Bo and Cy form a loop, in which Ann gets her second choice. Di doesn't enter.
pub fn ranked_cast() -> (Cast, Text) {
  cast = seated_cast()
  id = open_one(cast.admin)
  rank(cast.ann, "DB")
  rank(cast.bo, "C")
  rank(cast.cy, "AB")
  (cast, id)
}

// There's time to change the schedule. The opening's mail has gone, and Ann has ranked C and then
// B.
pub fn open_until_friday() -> (Cast, Text) {
  cast = seated_cast()
  cast.admin.send(Server.reshuffles.open(closing_in(104h), desk_id(cast.admin, "S")))
  rank(cast.ann, "CB")
  wait(1m)
  id = latest_of(cast.admin).id
  (cast, id)
}

// Bo's desk is freed and given back, Cy's is freed, and Di is disabled.
pub fn thinned_cast() -> (Cast, Text) {
  cast = seated_cast()
  id = open_one(cast.admin)
  free_desk_of(cast.admin, cast.bo)
  seat(cast.admin, cast.bo, "B")
  free_desk_of(cast.admin, cast.cy)
  cast.admin.send(Server.people.set_disabled(id_of(cast.di), true))
  wait(1m)
  (cast, id)
}

// ## While people are moving

// The moves are Ann's to the spare, Cy's, Bo's, and Ann's from the spare.
pub fn loop_of_three() -> (Cast, Text) {
  (cast, id) = ranked_cast()
  cast.admin.send(Server.closing.close_now(id))
  (cast, id)
}

// Ann swaps with Bo, and then Cy with Di.
pub fn two_loops() -> (Cast, Text) {
  cast = seated_cast()
  id = open_one(cast.admin)
  rank(cast.ann, "B")
  rank(cast.bo, "A")
  rank(cast.cy, "D")
  rank(cast.di, "C")
  cast.admin.send(Server.closing.close_now(id))
  (cast, id)
}

// Ann moves to E, Bo to A and Cy to B.
pub fn one_chain() -> (Cast, Text) {
  (cast, id) = offering_cast()
  rank(cast.ann, "E")
  rank(cast.bo, "A")
  rank(cast.cy, "B")
  cast.admin.send(Server.closing.close_now(id))
  (cast, id)
}

// Ann swaps with Bo. Then Cy moves to E, and Di to C.
pub fn loop_and_chain() -> (Cast, Text) {
  (cast, id) = offering_cast()
  rank(cast.ann, "BE")
  rank(cast.bo, "A")
  rank(cast.cy, "E")
  rank(cast.di, "C")
  cast.admin.send(Server.closing.close_now(id))
  (cast, id)
}
