import calls { Edit, Seen }
import server/access_test { Customer }
import server/request_search
import server/scenarios { TestClient, anonymous }
import server/two_worlds
import ./closing
import ./desks
import ./helpers/accounts { id_of, invited, joined, signed_in }
import ./helpers/casts { Cast, seated_cast }
import ./helpers/office { admin_with_desks, desk_id, joined_at }
import ./helpers/reshuffle { latest_of, open_one, rank, results_for }
import ./main { play }
import ./moving
import ./people
import ./rankings
import ./reset
import ./seating

// This fails if a user can see or change what's another's, or use what's only for staff. It finds
// each export by itself. What the whole office is meant to share is listed here.
test "each route keeps users apart" with scenarios {
  set_time_limit(5m)
  access_test.run(play_while_open, set_up_users, [
    :shared("/_calls/account/join"),
    :shared("/_calls/reset/*"),
    :shared("/_calls/desks/list"),
    :shared("/_calls/results/*"),
    :shared("/_calls/reshuffles/latest"),

    // Everyone ranks the same desks in the same reshuffle.
    :shared_input("/_calls/rankings/*", "reshuffle_id"),
    :shared_input("/_calls/rankings/change", "add"),

    // Nobody can move while ranking is open, as it is here. The next test has these.
    :untested("/_calls/moving/tick"),
    :untested("/_calls/moving/undo"),
  ])
}

test "each route keeps users apart while people are moving" with scenarios {
  set_time_limit(5m)
  access_test.run(play_while_moving, set_up_movers, [
    :shared("/_calls/account/join"),
    :shared("/_calls/reset/*"),
    :shared("/_calls/desks/list"),
    :shared("/_calls/results/*"),
    :shared("/_calls/reshuffles/latest"),
    :shared_input("/_calls/moving/*", "id"),  // Everyone moves in the same reshuffle.
    :untested("/_calls/rankings/*"),  // Ranking has closed here, and the test above has these.
  ])
}

// The tests above let a `:shared` route send anything. This one plays a scene twice, changing only
// a secret, and fails if any route then sends an outsider something different.
test "only staff can tell what a member's email address is" with scenarios {
  set_time_limit(5m)
  two_worlds.run(play, worlds => {
    (admin, (bo, bo_id)) = (signed_in("admin"), invited("bo"))
    _ = worlds.secretly_either(
      owner: admin,
      outsiders: [bo, anonymous()],
      () => admin.post_call(Server.people.invite("Ann", "ann@example.com", :employee)),
      () => admin.post_call(Server.people.invite("Ann", "amy@example.com", :employee)),
    )

    expect bo.send(Server.seating.seat("a-desk", bo_id, none)) fails _
  })
}

test "nobody else can tell what's in a ranking, not even an admin" with scenarios {
  set_time_limit(5m)
  two_worlds.run(play, worlds => {
    Cast { admin, ann, bo, .. } = seated_cast()
    (id, own) = (open_one(admin), desk_id(ann, "A"))
    (b, c) = (desk_id(ann, "B"), desk_id(ann, "C"))
    _ = worlds.secretly_either(
      owner: ann,
      outsiders: [admin, bo, anonymous()],
      () => ann.post_call(Server.rankings.change(id, own, :add(b))),
      () => ann.post_call(Server.rankings.change(id, own, :add(c))),
    )

    // The test can't make up these calls. A refusal mustn't depend on who wants the desk.
    wanted = copy admin.send(Server.desks.list())[1]
    for outsider in [admin, bo, anonymous()] {
      _ = outsider.post_call(Server.desks.update(b, Edit.of(wanted.details, wanted.details)))
      _ = outsider.post_call(Server.desks.remove(Seen.of(wanted)))
      _ = outsider.post_call(Server.people.withdraw(id_of(ann)))
      _ = outsider.post_call(Server.reset.set_password("a-code", "a-password"))
    }
  })
}

// Ann would get B either way, though in one world she'd rather have had C.
test "closing gives away nothing about the choices that someone didn't get" with scenarios {
  set_time_limit(5m)
  two_worlds.run(play, worlds => {
    Cast { admin, ann, bo, .. } = seated_cast()
    (id, own) = (open_one(admin), desk_id(ann, "A"))
    (b, c) = (desk_id(ann, "B"), desk_id(ann, "C"))
    rank(ann, "BC")
    rank(bo, "A")
    _ = worlds.secretly_either(
      owner: ann,
      outsiders: [admin, bo],
      () => ann.post_call(Server.rankings.change(id, own, :move(b, c))),
      () => ann.post_call(Server.rankings.change(id, own, :move(c, b))),
    )

    admin.send(Server.closing.close_now(id))
  })
}

// List what a lower role may use after `except`, so that a route that's added later is refused too.
const only_for_admins = """
  /_calls/people/* except /_calls/people/list /_calls/people/invite /_calls/people/withdraw
  /_calls/people/set_disabled
  """

const only_with_a_desk =
  "/_calls/* except /_calls/account/* /_calls/reset/* /_calls/session /_calls/sign_out"

fn play_while_open(scene: fn()) {
  play(() => {
    _ = open_one(admin_with_desks("S"))
    scene()
  })
}

// Seats two people, and has the first rank the second's desk.
fn ranking_user(admin: TestClient, name: Str) -> TestClient {
  admin.send(Server.desks.add("{name} 1 to {name} 2", "East", []))
  (user, _) = (joined_at(admin, name, "{name} 1"), joined_at(admin, "near-{name}", "{name} 2"))
  (id, own) = (latest_of(user).id, desk_id(user, "{name} 1"))
  user.send(Server.rankings.change(id, own, :add(desk_id(user, "{name} 2"))))
  user.send(Server.rankings.confirm(id, own))
  user
}

// Each user swaps with a neighbor, in a loop of their own. Nobody can enter after this.
fn play_while_moving(scene: fn()) {
  play(() => {
    admin = admin_with_desks("S")
    id = open_one(admin)
    for name in access_test.names {
      _ = ranking_user(admin, name)
      (own, wanted) = (desk_id(admin, "{name} 2"), desk_id(admin, "{name} 1"))
      signed_in("near-{name}").send(Server.rankings.change(id, own, :add(wanted)))
    }

    admin.send(Server.closing.close_now(id))
    scene()
  })
}

// These are called for each of two users, on one server.
fn set_up_users(name: Str) -> Customer { with_roles(ranking_user(signed_in("admin"), name), name) }

// This goes through the user's loop, with one undo. The admin ticks off their neighbor's move.
// There's also a seated newcomer, and an empty desk that one could have.
fn set_up_movers(name: Str) -> Customer {
  (admin, user) = (signed_in("admin"), signed_in(name))
  customer = with_roles(copy user, name)
  admin.send(Server.desks.add("{name} 3 to {name} 4", "East", []))
  _ = joined_at(admin, "late-{name}", "{name} 3")
  results = results_for(user)
  (id, first) = (results.id, results.moves_made + 1)
  user.send(Server.moving.tick(id, Seen.of(first)))
  user.send(Server.moving.undo(id, first))
  user.send(Server.moving.tick(id, Seen.of(first)))
  admin.send(Server.moving.tick(id, Seen.of(first + 1)))
  user.send(Server.moving.tick(id, Seen.of(first + 2)))
  customer
}

fn with_roles(take user: TestClient, name: Str) -> Customer {
  (signed_out, admin) = (joined("old-{name}"), signed_in("admin"))
  expect signed_out.post("/_calls/sign_out", "").status() == 204
  ((clerk, _), (leaver, leaver_id)) =
    (invited("clerk-{name}", :manager), invited("left-{name}", :manager))
  Customer {
    people: [user],
    staff: [copy admin, copy clerk],  // They may see every user's data.
    staff_only: [
      "/_calls/moving/wrap_up",
      "/_calls/closing/*",
      "/_calls/people/*", "/_calls/seating/*", "/_calls/desks/add", "/_calls/desks/update",
      "/_calls/desks/remove", "/_calls/reshuffles/open", "/_calls/reshuffles/reschedule",
      "/_calls/reshuffles/cancel",
    ],
    refused: [
      (signed_out, "/_calls/account/me"),
      (clerk, only_for_admins),
      (joined("new-{name}"), only_with_a_desk),
    ],
    leavers: [(leaver, admin.new_call(Server.people.set_disabled(leaver_id, true)))],
  }
}

test "no request breaks a rule, or gets an unexplained error" (seed: request_search.Seed)
    with scenarios {
  set_time_limit(10m)
  request_search.run(play_while_open, seed, set_up_users)
}

test "no request breaks a rule while people are moving" (seed: request_search.Seed) with scenarios {
  set_time_limit(10m)
  request_search.run(play_while_moving, seed, set_up_movers)
}
