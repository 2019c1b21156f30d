// A mail that's sent late, once the office has moved on, says only what's still true.
import calls { Seen }
import json
import server/scenarios { Checkpoint, checkpoint, kill, set_peer, start, wait }
import ../share/schedule { Phase, Schedule }
import ./closing
import ./helpers/casts { Cast, open_until_friday, seated_cast, thinned_cast, two_loops }
import ./helpers/inboxes {
  called_off_mail, canceled_mail, expect_only_the_seated_got, in_an_outage, inbox, left_out_mail,
  mail_to, opened_mail,
}
import ./helpers/office { free_desk_of, seat }
import ./helpers/reshuffle { move_list, open_one, rank, shift_closing, tick_through }
import ./main { play }
import ./moves { Move }
import ./moving
import ./notices { News }
import ./reshuffles

with scenarios

// Calls off both loops, and closes another reshuffle with the same title. Returns its id.
fn replace_with_a_chain(cast: Cast, id: Str) -> Text {
  cast.admin.send(Server.moving.wrap_up(id, Seen.of(0)))
  next = open_one(cast.admin, "E")
  rank(cast.bo, "E")
  rank(cast.ann, "B")
  cast.admin.send(Server.closing.close_now(next))
  expect move_list(cast.admin) == "bo B>E, ann A>B"
  next
}

test "someone on a later move list is told where they stand on that, and not of a call-off" {
  play(() => {
    (cast, id) = two_loops()
    wait(1m)
    since = in_an_outage(() => { _ = replace_with_a_chain(cast, id) })
    expect mail_to("bo", since) == ["Move from B to E, which is empty now", "Your new desk is E"]
    expect mail_to("ann", since)
      == ["It isn't your turn now, whatever we wrote before", "Your new desk is B"]
    for name in ["cy", "di"] {
      expect mail_to(name, since) == ["You keep your desk", called_off_mail]
    }
  })
}

// Ann was last told to move from A to S.
test "an old turn isn't the last word for someone whose later move was made during the outage" {
  play(() => {
    (cast, id) = two_loops()
    wait(1m)
    since = in_an_outage(() => {
      next = replace_with_a_chain(cast, id)
      tick_through(cast.admin, next, 2)
      cast.admin.send(Server.moving.wrap_up(next, Seen.of(2)))
    })

    expect mail_to("ann", since)
      == ["You have no move left to make in “Spring swap”, whatever we wrote before"]
  })
}

test "a cancellation ends the mail that's waiting, and is sent even once the next one is open" {
  play(() => {
    (Cast { admin, ann, .. }, id) = open_until_friday()
    since = in_an_outage(() => {
      shift_closing(admin, -48h)
      seat(admin, ann, "E")
      admin.send(Server.reshuffles.cancel(id))
      _ = open_one(admin)
    })

    expect_only_the_seated_got([opened_mail, canceled_mail], since)
  })
}

test "a late mail about a cancellation doesn't tell the next one's movers to keep their desks" {
  play(() => {
    (Cast { admin, ann, bo, .. }, id) = open_until_friday()
    since = in_an_outage(() => {
      admin.send(Server.reshuffles.cancel(id))
      next = open_one(admin)
      rank(ann, "B")
      rank(bo, "A")
      admin.send(Server.closing.close_now(next))
    })

    expect mail_to("bo", since) == ["Your new desk is A"]
    expect mail_to("cy", since) == ["You keep your desk", canceled_mail]
  })
}

test "the mail about being left out is dropped once a later reshuffle opens, and isn't sent again" {
  play(() => {
    (Cast { admin, .. }, id) = thinned_cast()
    since = in_an_outage(() => {
      admin.send(Server.closing.close_now(id))
      admin.send(Server.closing.close_now(open_one(admin)))
    })

    expect mail_to("ann", since) == ["You keep your desk"] and mail_to("cy", since) == []
  })
}

test "a late closing's mail needs the same desk, and a late opening's needs a desk" {
  play(() => {
    Cast { admin, bo, cy, di, .. } = seated_cast()
    id = open_one(admin)
    wait(1m)
    since = in_an_outage(() => {
      admin.send(Server.closing.close_now(id))
      free_desk_of(admin, cy)
      seat(admin, bo, "E")
    })

    for name in ["ann", "di"] { expect mail_to(name, since) == ["You keep your desk"] }
    for name in ["bo", "cy"] { expect mail_to(name, since) == [] }

    later = in_an_outage(() => {
      _ = open_one(admin)
      free_desk_of(admin, di)
    })

    for name in ["ann", "bo"] { expect mail_to(name, later) == [opened_mail] }
    for name in ["cy", "di"] { expect mail_to(name, later) == [] }
  })
}

fn expect_mail(names: [Str], since: Checkpoint, text: Str) {
  for name in names {
    expect inbox(name, since) == ["{text}\n\nhttps://app.example\n"]
  }
}

test "a late call-off or cancellation says that someone keeps their desk only if they still have it" {
  play(() => {
    (Cast { admin, ann, bo, cy, .. }, id) = two_loops()
    wait(1m)
    since = in_an_outage(() => {
      admin.send(Server.moving.wrap_up(id, Seen.of(0)))
      seat(admin, ann, "E")
      free_desk_of(admin, bo)
    })

    expect_mail(
      ["cy", "di"],
      since,
      "{called_off_mail}. Please don't move, or go back if you already have.",
    )
    expect_mail(
      ["ann", "bo"],
      since,
      "“Spring swap” was wrapped up before your loop began, so your move is called off.",
    )

    next = open_one(admin)
    wait(1m)
    later = in_an_outage(() => {
      admin.send(Server.reshuffles.cancel(next))
      seat(admin, cy, "F")
    })

    void = "Rankings made in it won't count."
    expect_mail(["ann", "di"], later, "“Spring swap” was canceled, so you keep your desk. {void}")
    expect_mail(["cy"], later, "“Spring swap” was canceled. {void}")
    expect inbox("bo", later) == []
  })
}

test "mail of every queue waits through a restart, and only what's still true is sent" {
  play(() => {
    (Cast { admin, ann, bo, di, .. }, first) = open_until_friday()
    set_peer("smtp", :down)
    admin.send(Server.reshuffles.cancel(first))
    id = open_one(admin)
    rank(ann, "B")
    rank(bo, "A")
    free_desk_of(admin, di)
    admin.send(Server.closing.close_now(id))
    tick_through(admin, id, 1)
    kill()
    since = checkpoint()
    set_peer("smtp", :ok)
    start([])
    wait(10m)
    expect mail_to("ann", since)
      == ["It isn't your turn now, whatever we wrote before", "Your new desk is B"]
    expect mail_to("bo", since) == ["Move from B to A, which is empty now", "Your new desk is A"]
    expect mail_to("cy", since) == ["You keep your desk", canceled_mail]
    expect mail_to("di", since) == [left_out_mail] and since.outgoing_calls("MAIL").size == 7

    later = checkpoint()
    admin.send(Server.moving.tick(id, Seen.of(2)))
    expect mail_to("ann", later) == ["Move from S to B, which is empty now"]
  })
}

// ## Without a server

test "a notice says what's true as it's sent, even one from an earlier release" {
  var db = State {}
  schedule = Schedule { title: "Swap", closes_at: Moment.epoch() }
  moves: List<Move> = [
    Move { person: "ann", from: "a", to: "s" },
    Move { person: "bo", from: "b", to: "a" },
  ]
  db.plans.put("r", Plan {
    moves,
    seats: Map(),
    desk_names: Map.of(["a", "b", "s"], id => (Text(id), Text(id))),
  })

  (phase, moves_made) = (each(Phase.moving, Phase.finished), each(0..=2))
  db.reshuffles.put("r", Reshuffle { schedule, spare_id: "s", phase, moves_made })

  news = each(News.standing, :retired_turn(2), :retired_not_yet(2))
  letter = write(db, Notice { reshuffle_id: "r", person_id: "bo", news }, Moment.epoch())
  expect (letter?.subject else "") == match (phase, moves_made) {
    (:moving, 0) => "Please don't move yet"
    (:moving, 1) => "It's your turn to move"
    (:finished, 0 | 1) => "Your move is called off"
    else => ""
  }

  expect write(db, Notice { reshuffle_id: "r", person_id: "bo", news: :opened }, Moment.epoch())
    is none
}

test "nobody is told to rank, or of a change, once the closing time has passed, even if the closing is late" {
  var db = State {}
  closes_at = Moment.epoch() + 1h
  db.reshuffles.put("r", Reshuffle {
    schedule: Schedule { title: "Swap", closes_at },
    spare_id: "s",
  })

  db.seats.put("b", "bo")
  news = each(News.opened, News.seated, News.earlier(Moment.epoch() + 2h))
  notice = Notice { reshuffle_id: "r", person_id: "bo", news }
  expect write(db, notice, closes_at - 1ms) is not none and write(db, notice, closes_at) is none
}

test "a cancellation that an earlier release queued is sent, but can't say that a desk is kept" {
  var db = State {}
  schedule = Schedule { title: "Swap", closes_at: Moment.epoch() }
  db.reshuffles.put("r", Reshuffle { schedule, spare_id: "s", phase: :canceled })
  db.seats.put("b", "bo")
  notice = json.decode<Notice>(`{"reshuffle_id":"r","person_id":"bo","news":"canceled"}`)
  expect write(db, notice, Moment.epoch())?.text
    == "“Swap” was canceled. Rankings made in it won't count."
}
