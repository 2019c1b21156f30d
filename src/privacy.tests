// The proofs look at one call at a time, and leave out the closing, the accounts and the server
// around the exports. These scenes run the whole server in two worlds, through each thing that can
// become of a ranking. access.tests has the two plainest.
import server/scenarios { checkpoint, wait }
import server/two_worlds
import ./closing
import ./helpers/accounts { account_of, id_of }
import ./helpers/casts { Cast, offering_cast, seated_cast }
import ./helpers/inboxes { inbox }
import ./helpers/office { desk_id, invite_to, own_desk_id, seat }
import ./helpers/reshuffle { move_list, open_one, rank, ranked_by, tick_through }
import ./main { play }
import ./moving
import ./rankings
import ./reshuffles

with scenarios

// Ann and Bo want each other's desks. Her second choice is the secret: Cy's C, or Di's D.
// With `invitee_at_c`, Cy has moved to E before the opening, and Eve has been invited to C.
fn keep_anns_secret(invitee_at_c: Bool = false, story: concurrent fn(Cast, Str)) {
  two_worlds.run(play, worlds => {
    cast = seated_cast()
    Cast { admin, ann, bo, cy, .. } = cast
    if invitee_at_c {
      seat(admin, cy, "E")
      _ = invite_to(admin, "eve", "C")
    }

    (id, own) = (open_one(admin), desk_id(ann, "A"))
    (c, d) = (desk_id(ann, "C"), desk_id(ann, "D"))
    rank(ann, "B")
    rank(bo, "A")
    _ = worlds.secretly_either(
      owner: ann,
      outsiders: [admin, bo, cy],
      () => ann.post_call(Server.rankings.change(id, own, :add(c))),
      () => ann.post_call(Server.rankings.change(id, own, :add(d))),
    )

    expect ranked_by(ann).size == 2
    story(cast, id)
  })
}

test "a ranking stays private while it's on hold, and if it closes so" {
  set_time_limit(5m)
  closes = each(false, true)
  keep_anns_secret((Cast { admin, ann, .. }, id) => {
    seat(admin, ann, "E")
    if closes {
      admin.send(Server.closing.close_now(id))
      expect move_list(admin) == ""
    }
  })
}

// That cuts her ranking short in only one of the worlds.
test "a manager can't find out whether someone ranked a desk by seating them at it" {
  set_time_limit(5m)
  keep_anns_secret(invitee_at_c: true, (Cast { admin, ann, bo, .. }, id) => {
    admin.send(Server.people.withdraw(account_of(admin, "eve").id))
    seat(admin, ann, "C")
    ann.send(Server.rankings.confirm(id, desk_id(ann, "C")))
    rank(bo, "C")
    admin.send(Server.closing.close_now(id))
    expect move_list(admin) == "bo B>S, ann C>B, bo S>C"
  })
}

test "a ranking stays private once its author is disabled" {
  set_time_limit(5m)
  closes = each(false, true)
  keep_anns_secret((Cast { admin, ann, cy, .. }, id) => {
    admin.send(Server.people.set_disabled(id_of(ann), true))
    expect seat(admin, cy, "A") fails e and e.message.starts_with("A is kept for ann")
    if closes { admin.send(Server.closing.close_now(id)) }
  })
}

test "a ranking stays private after a cancellation, even if a desk in it is removed" {
  set_time_limit(5m)
  keep_anns_secret((Cast { admin, cy, .. }, id) => {
    admin.send(Server.reshuffles.cancel(id))
    seat(admin, cy, "E")
    admin.send(Server.desks.remove(Seen.of(admin.send(Server.desks.list())[2])))
  })
}

test "a ranking stays private after a wrap-up, whether or not its author moved" {
  set_time_limit(5m)
  made = each(0, 3)
  keep_anns_secret((Cast { admin, .. }, id) => {
    admin.send(Server.closing.close_now(id))
    tick_through(admin, id, made)
    admin.send(Server.moving.wrap_up(id, Seen.of(made)))
  })
}

// Ann is still at A, and Cy now wants that. They'd swap in one world if her old ranking counted.
test "last year's ranking stays private in this year's reshuffle" {
  set_time_limit(5m)
  keep_anns_secret((Cast { admin, cy, .. }, first) => {
    admin.send(Server.closing.close_now(first))
    admin.send(Server.moving.wrap_up(first, Seen.of(0)))
    second = open_one(admin)
    rank(cy, "A")
    admin.send(Server.closing.close_now(second))
    expect move_list(admin) == ""
  })
}

test "others can tell how many have entered, but not who" {
  set_time_limit(5m)
  two_worlds.run(play, worlds => {
    Cast { admin, ann, bo, cy, .. } = seated_cast()
    (id, d) = (open_one(admin), desk_id(ann, "D"))
    (anns, bos) = (own_desk_id(ann), own_desk_id(bo))
    _ = worlds.secretly_either(
      owner: ann,
      outsiders: [admin, cy],
      () => ann.post_call(Server.rankings.change(id, anns, :add(d))),
      () => bo.post_call(Server.rankings.change(id, bos, :add(d))),
    )

    seat(admin, ann, "E")
  })
}

// Ann gets E whatever her second choice is, and Bo then gets A.
test "a chain gives away nothing about the choices that someone didn't get" {
  set_time_limit(5m)
  made = each(0, 1)
  two_worlds.run(play, worlds => {
    (Cast { admin, ann, bo, cy, di, .. }, id) = offering_cast()
    (own, c, d) = (desk_id(ann, "A"), desk_id(ann, "C"), desk_id(ann, "D"))
    rank(ann, "E")
    rank(bo, "A")
    _ = worlds.secretly_either(
      owner: ann,
      outsiders: [admin, bo, cy, di],
      () => ann.post_call(Server.rankings.change(id, own, :add(c))),
      () => ann.post_call(Server.rankings.change(id, own, :add(d))),
    )

    admin.send(Server.closing.close_now(id))
    expect move_list(admin) == "ann A>E, bo B>A"
    if made > 0 {
      tick_through(admin, id, made)
      admin.send(Server.moving.wrap_up(id, Seen.of(made)))
    }
  })
}

// The two worlds above have the same draw, and their mail isn't compared.
test "others are mailed the same, whatever the draw and the choices that someone didn't get" {
  play(() => {
    Cast { admin, ann, bo, .. } = seated_cast()
    var first_mails = List<List<Text>>()
    for round in 0..8 {
      since = checkpoint()
      id = open_one(admin, "E")
      rank(ann, ["EC", "ED"][round % 2])
      rank(bo, "A")
      wait(1m)
      admin.send(Server.closing.close_now(id))
      wait(1m)
      admin.send(Server.moving.wrap_up(id, Seen.of(0)))
      wait(1m)
      mails = ["bo", "cy", "di", "admin"].map(name => inbox(name, since))
      if round == 0 { first_mails = copy mails }
      expect mails == first_mails and mails.map(it => it.size) == [3, 2, 2, 0]
    }
  })
}
