// Who is told of what. letters.tests has what becomes of a mail that's sent late.
import calls { Seen }
import server/scenarios { checkpoint, set_peer, wait }
import ../share/schedule { Schedule }
import ./closing
import ./helpers/casts {
  Cast, open_until_friday, ranked_cast, seated_cast, thinned_cast, two_loops,
}
import ./helpers/inboxes {
  called_off_mail, canceled_mail, earlier_mail, expect_only_the_seated_got, in_an_outage, inbox,
  left_out_mail, mail_to, opened_mail,
}
import ./helpers/office { desk_id, free_desk_of, invite_to, seat }
import ./helpers/reshuffle {
  closing_in, latest_of, open_one, rank, reschedule, shift_closing, tick_through,
}
import ./main { play }
import ./moving
import ./people
import ./rankings
import ./reshuffles

with scenarios

// ## Announcements

test "everyone with a desk is told that ranking is open" {
  play(() => {
    (admin, since) = (seated_cast().admin, checkpoint())
    _ = open_one(admin)
    expect mail_to(each("ann", "di"), since) == [opened_mail]
    expect mail_to("admin", since) == []
  })
}

test "people are told how it went, and each mover when it's their turn" {
  play(() => {
    (Cast { admin, ann, .. }, id) = ranked_cast()
    wait(1m)
    since = checkpoint()
    admin.send(Server.closing.close_now(id))
    expect mail_to("ann", since) == ["Move from A to S, which is empty now", "Your new desk is B"]
    expect mail_to("cy", since) == ["Your new desk is A"]
    expect mail_to("di", since) == ["You keep your desk"]

    later = checkpoint()
    ann.send(Server.moving.tick(id, Seen.of(1)))
    expect mail_to("cy", later) == ["Move from C to A, which is empty now"]
      and mail_to("bo", later) == []

    last = checkpoint()
    ann.send(Server.moving.undo(id, 1))
    expect mail_to("cy", last) == ["It isn't your turn now, whatever we wrote before"]
  })
}

test "those who are left out are told in the same words, even once they're seated again" {
  play(() => {
    Cast { admin, ann, bo, cy, di, .. } = seated_cast()
    id = open_one(admin, "F")
    for person in [ann, bo, cy] { rank(person, "F") }
    wait(1m)
    since = checkpoint()
    for person in [bo, cy, di] { free_desk_of(admin, person) }
    wait(1m)
    expect since.outgoing_calls("MAIL") == []

    _ = in_an_outage(() => {
      admin.send(Server.closing.close_now(id))
      for (person, desk) in [(bo, "B"), (cy, "C"), (di, "D")] { seat(admin, person, desk) }
    })

    expect mail_to("ann", since) == ["Move from A to F, which is empty now", "Your new desk is F"]
    for name in ["bo", "cy", "di"] {
      expect inbox(name, since) == ["{left_out_mail}.\n\nhttps://app.example\n"]
    }

    expect inbox("xi", since) == []
  })
}

test "someone who has their desk back isn't left out, and someone who is disabled isn't told" {
  play(() => {
    ((cast, id), since) = (thinned_cast(), checkpoint())
    if each(false, true) { wait(1h) } else { cast.admin.send(Server.closing.close_now(id)) }
    for name in ["ann", "bo"] { expect mail_to(name, since) == ["You keep your desk"] }
    expect mail_to("cy", since) == [left_out_mail] and mail_to("di", since) == []
  })
}

test "nobody is left out of a reshuffle that's canceled" {
  play(() => {
    ((cast, id), since) = (thinned_cast(), checkpoint())
    cast.admin.send(Server.reshuffles.cancel(id))
    expect mail_to("ann", since).size == 1 and mail_to("cy", since) == []
  })
}

// ## Changes

test "everyone with a desk is told of an earlier closing, and not of a later one or a new title" {
  play(() => {
    (admin, since) = (open_until_friday().0.admin, checkpoint())
    shift_closing(admin, -48h)
    expect_only_the_seated_got([earlier_mail], since)
    expect inbox("ann", since)[0].ends_with("at the top of the page.\n\nhttps://app.example\n")

    later = checkpoint()
    shift_closing(admin, 24h)
    reschedule(admin, it => it.title = "Summer swap")
    expect_only_the_seated_got([], later)
  })
}

test "someone who is reseated gets the same mail, whether or not they've ranked" {
  play(() => {
    ((Cast { admin, ann, bo, .. }, _), since) = (open_until_friday(), checkpoint())
    seat(admin, ann, "E")
    seat(admin, bo, "F")
    expect mail_to("cy", since) == []
    for (name, desk) in [("ann", "E"), ("bo", "F")] {
      expect inbox(name, since) == [
        "Your desk is now {desk}. Ranking is open in “Spring swap”. If you made a ranking at another desk, you may need to confirm it before it counts. The closing time is at the top of the page.\n\nhttps://app.example\n",
      ]
    }

    expect ann.send(Server.rankings.mine())?.own_desk_id == desk_id(ann, "A")
  })
}

test "a newcomer is told their desk, and only those with a desk are told of a cancellation" {
  play(() => {
    ((Cast { admin, xi, yu, .. }, id), since) = (open_until_friday(), checkpoint())
    seat(admin, xi, "E")
    expect mail_to("xi", since) == ["Your desk is now E"]

    later = checkpoint()
    free_desk_of(admin, xi)
    admin.send(Server.reshuffles.cancel(id))
    seat(admin, yu, "E")
    expect_only_the_seated_got([canceled_mail], later)
    expect inbox("ann", later)[0].contains("Rankings made in it won't count.")
  })
}

test "someone who is invited again at the right address gets the invitation, and their desk" {
  play(() => {
    (admin, since) = (open_until_friday().0.admin, checkpoint())
    admin.send(Server.people.withdraw(invite_to(admin, "zp", "E")))
    _ = invite_to(admin, "zo", "E")
    expect mail_to("zo", since) == ["Your desk is now E", "https://app"]
  })
}

// ## Standings

// Her turn is sent ahead of the mail to the whole office.
test "the first mover isn't told to wait once it's their turn" {
  play(() => {
    since = checkpoint()
    _ = two_loops()
    wait(1m)
    mails = inbox("ann", since)
    turn = mails.find_where(it => it.starts_with("Move from A to S")) else panic("it wasn't sent")
    expect not mails[turn..].any(it => it.contains("wait"))
  })
}

// Ann was last told that her second move had to wait, and that we'd write again.
test "someone is told when an undo makes it their turn again" {
  play(() => {
    (Cast { admin, .. }, id) = two_loops()
    tick_through(admin, id, 2)
    admin.send(Server.moving.undo(id, 2))
    wait(1m)
    since = checkpoint()
    admin.send(Server.moving.undo(id, 1))
    expect mail_to("ann", since) == ["Move from A to S, which is empty now"]
  })
}

test "a mail that says to move doesn't arrive after the one that takes it back" {
  play(() => {
    (Cast { ann, .. }, id) = two_loops()
    wait(1m)
    since = checkpoint()
    simulate(only: [:slow], () => {
      _ = ann.post_call(Server.moving.tick(id, Seen.of(1)))
      _ = ann.post_call(Server.moving.undo(id, 1))
      wait(10s)
    })

    ann.send(Server.moving.undo(id, 1))
    wait(5m)
    expect not (inbox("bo", since).last() else "").starts_with("Move from")
  })
}

// Cy has been sent to the spare, which a manager may now give to someone else.
test "those whose loop is called off are told not to move" {
  play(() => {
    (Cast { admin, .. }, id) = two_loops()
    tick_through(admin, id, 3)
    wait(1m)
    since = checkpoint()
    admin.send(Server.moving.wrap_up(id, Seen.of(3)))
    expect mail_to(each("cy", "di"), since) == [called_off_mail]
    expect mail_to("ann", since) == [] and mail_to("bo", since) == []
  })
}

// ## Notices that wait

test "ticking and undoing while the relay is down doesn't pile up mail" {
  play(() => {
    (Cast { ann, .. }, id) = two_loops()
    wait(1m)
    since = checkpoint()
    set_peer("smtp", :down)
    for _ in 0..20 {
      ann.send(Server.moving.tick(id, Seen.of(1)))
      ann.send(Server.moving.undo(id, 1))
    }

    ann.send(Server.moving.tick(id, Seen.of(1)))
    set_peer("smtp", :ok)
    wait(10m)
    expect mail_to("bo", since) == ["Move from B to A, which is empty now"]
  })
}

test "repeating a change while the relay is down leaves one mail about it, which is the latest" {
  play(() => {
    (Cast { admin, ann, .. }, _) = open_until_friday()
    since = in_an_outage(() => {
      for _ in 0..5 { shift_closing(admin, -1h) }
      for desk in ["E", "F"] { seat(admin, ann, desk) }
    })

    expect mail_to("ann", since) == [earlier_mail, "Your desk is now F"]
    expect mail_to("bo", since) == [earlier_mail] and mail_to("cy", since) == [earlier_mail]
  })
}

test "cancellations while the relay is down leave one mail for each title" {
  play(() => {
    admin = seated_cast().admin
    since = in_an_outage(() => {
      for title in ["One", "Two", "One"] {
        admin.send(
          Server.reshuffles.open(Schedule { ..closing_in(1h), title }, desk_id(admin, "S"))
        )
        admin.send(Server.reshuffles.cancel(latest_of(admin).id))
      }
    })

    expect_only_the_seated_got(
      ["“One” was canceled, so you keep your desk", "“Two” was canceled, so you keep your desk"],
      since,
    )
  })
}

test "each kind of notice is saved and read as the release that added it did" {
  (news, saved) = each(
    (News.opened, `"opened"`),
    (News.earlier(Moment.epoch()), `{"earlier":"1970-01-01T00:00:00.000Z"}`),
    (News.seated, `"seated"`),
    (News.cancellation("b"), `{"canceled_at":"b"}`),
    (News.closed, `"closed"`),
    (News.left_out, `"left_out"`),
    (News.standing, `"standing"`),
    (News.retired_turn(2), `{"turn":2}`),
    (News.retired_not_yet(2), `{"not_yet":2}`),
    (News.retired_canceled, `"canceled"`),
  )
  notice = Notice { reshuffle_id: "r", person_id: "bo", news }
  text = `{"reshuffle_id":"r","person_id":"bo","news":` + saved + "}"
  expect json.encode(notice) == text and json.decode<Notice>(text) == notice
}
