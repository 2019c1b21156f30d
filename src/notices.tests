import calls { Seen }
import server/scenarios { checkpoint, set_peer, wait }
import ./closing
import ./helpers/casts { Cast, ranked_cast, seated_cast, two_loops }
import ./helpers/inboxes { called_off_mail, inbox, mail_to, opened_mail }
import ./helpers/reshuffle { open_one, tick_through }
import ./main { play }
import ./moving

with scenarios

test "everyone with a desk is told that ranking is open" {
  play(() => {
    (admin, since) = (seated_cast().admin, checkpoint())
    _ = open_one(admin)
    expect mail_to(each("ann", "di"), since) == [opened_mail]
    expect mail_to("admin", since) == []
  })
}

test "people are told how it went, and each mover when it's their turn" {
  play(() => {
    (Cast { admin, ann, .. }, id) = ranked_cast()
    wait(1m)
    since = checkpoint()
    admin.send(Server.closing.close_now(id))
    expect mail_to("ann", since) == ["Move from A to S, which is empty now", "Your new desk is B"]
    expect mail_to("cy", since) == ["Your new desk is A"]
    expect mail_to("di", since) == ["You keep your desk"]

    later = checkpoint()
    ann.send(Server.moving.tick(id, Seen.of(1)))
    expect mail_to("cy", later) == ["Move from C to A, which is empty now"]
      and mail_to("bo", later) == []

    last = checkpoint()
    ann.send(Server.moving.undo(id, 1))
    expect mail_to("cy", last) == ["It isn't your turn now, whatever we wrote before"]
  })
}

// Her turn is sent ahead of the mail to the whole office.
test "the first mover isn't told to wait once it's their turn" {
  play(() => {
    since = checkpoint()
    _ = two_loops()
    wait(1m)
    mails = inbox("ann", since)
    turn = mails.find_where(it => it.starts_with("Move from A to S")) else panic("it wasn't sent")
    expect not mails[turn..].any(it => it.contains("wait"))
  })
}

// Ann was last told that her second move had to wait, and that we'd write again.
test "someone is told when an undo makes it their turn again" {
  play(() => {
    (Cast { admin, .. }, id) = two_loops()
    tick_through(admin, id, 2)
    admin.send(Server.moving.undo(id, 2))
    wait(1m)
    since = checkpoint()
    admin.send(Server.moving.undo(id, 1))
    expect mail_to("ann", since) == ["Move from A to S, which is empty now"]
  })
}

test "a mail that says to move doesn't arrive after the one that takes it back" {
  play(() => {
    (Cast { ann, .. }, id) = two_loops()
    wait(1m)
    since = checkpoint()
    simulate(only: [:slow], () => {
      _ = ann.post_call(Server.moving.tick(id, Seen.of(1)))
      _ = ann.post_call(Server.moving.undo(id, 1))
      wait(10s)
    })

    ann.send(Server.moving.undo(id, 1))
    wait(5m)
    expect not (inbox("bo", since).last() else "").starts_with("Move from")
  })
}

test "ticking and undoing while the relay is down doesn't pile up mail" {
  play(() => {
    (Cast { ann, .. }, id) = two_loops()
    wait(1m)
    since = checkpoint()
    set_peer("smtp", :down)
    for _ in 0..20 {
      ann.send(Server.moving.tick(id, Seen.of(1)))
      ann.send(Server.moving.undo(id, 1))
    }

    ann.send(Server.moving.tick(id, Seen.of(1)))
    set_peer("smtp", :ok)
    wait(10m)
    expect mail_to("bo", since) == ["Move from B to A, which is empty now"]
  })
}

// Cy has been sent to the spare, which a manager may now give to someone else.
test "those whose loop is called off are told not to move" {
  play(() => {
    (Cast { admin, .. }, id) = two_loops()
    tick_through(admin, id, 3)
    wait(1m)
    since = checkpoint()
    admin.send(Server.moving.wrap_up(id, Seen.of(3)))
    expect mail_to(each("cy", "di"), since) == [called_off_mail]
    expect mail_to("ann", since) == [] and mail_to("bo", since) == []
  })
}

test "each kind of notice is saved and read as the release that added it did" {
  (news, saved) = each(
    (News.opened, `"opened"`),
    (News.earlier(Moment.epoch()), `{"earlier":"1970-01-01T00:00:00.000Z"}`),
    (News.seated, `"seated"`),
    (News.cancellation("b"), `{"canceled_at":"b"}`),
    (News.closed, `"closed"`),
    (News.left_out, `"left_out"`),
    (News.standing, `"standing"`),
    (News.retired_turn(2), `{"turn":2}`),
    (News.retired_not_yet(2), `{"not_yet":2}`),
    (News.retired_canceled, `"canceled"`),
  )
  notice = Notice { reshuffle_id: "r", person_id: "bo", news }
  text = `{"reshuffle_id":"r","person_id":"bo","news":` + saved + "}"
  expect json.encode(notice) == text and json.decode<Notice>(text) == notice
}
