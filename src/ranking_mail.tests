// The mail that people get when a manager changes things while ranking is open.
import server/scenarios { Checkpoint, checkpoint }
import ../share/schedule { Schedule }
import ./closing
import ./helpers/casts { Cast, open_until_friday, seated_cast }
import ./helpers/inboxes { canceled_mail, earlier_mail, in_an_outage, inbox, mail_to, opened_mail }
import ./helpers/office { desk_id, free_desk_of, invite_to, seat }
import ./helpers/reshuffle { closing_in, latest_of, open_one, rank, reschedule, shift_closing }
import ./main { play }
import ./people
import ./rankings
import ./reshuffles

with scenarios

fn expect_only_the_seated_got(mails: List<Text>, since: Checkpoint) {
  for name in ["ann", "bo", "cy", "di"] { expect mail_to(name, since) == mails }
  for name in ["xi", "yu", "admin"] { expect mail_to(name, since) == [] }
}

test "everyone with a desk is told of an earlier closing, and not of a later one or a new title" {
  play(() => {
    (admin, since) = (open_until_friday().0.admin, checkpoint())
    shift_closing(admin, -48h)
    expect_only_the_seated_got([earlier_mail], since)
    expect inbox("ann", since)[0].ends_with("at the top of the page.\n\nhttps://app.example\n")

    later = checkpoint()
    shift_closing(admin, 24h)
    reschedule(admin, it => it.title = "Summer swap")
    expect_only_the_seated_got([], later)
  })
}

test "someone who is reseated gets the same mail, whether or not they've ranked" {
  play(() => {
    ((Cast { admin, ann, bo, .. }, _), since) = (open_until_friday(), checkpoint())
    seat(admin, ann, "E")
    seat(admin, bo, "F")
    expect mail_to("cy", since) == []
    for (name, desk) in [("ann", "E"), ("bo", "F")] {
      expect inbox(name, since) == [
        "Your desk is now {desk}. Ranking is open in “Spring swap”. If you made a ranking at another desk, you may need to confirm it before it counts. The closing time is at the top of the page.\n\nhttps://app.example\n",
      ]
    }

    expect ann.send(Server.rankings.mine())?.own_desk_id == desk_id(ann, "A")
  })
}

test "a newcomer is told their desk, and only those with a desk are told of a cancellation" {
  play(() => {
    ((Cast { admin, xi, yu, .. }, id), since) = (open_until_friday(), checkpoint())
    seat(admin, xi, "E")
    expect mail_to("xi", since) == ["Your desk is now E"]

    later = checkpoint()
    free_desk_of(admin, xi)
    admin.send(Server.reshuffles.cancel(id))
    seat(admin, yu, "E")
    expect_only_the_seated_got([canceled_mail], later)
    expect inbox("ann", later)[0].contains("Rankings made in it won't count.")
  })
}

test "someone who is invited again at the right address gets the invitation, and their desk" {
  play(() => {
    (admin, since) = (open_until_friday().0.admin, checkpoint())
    admin.send(Server.people.withdraw(invite_to(admin, "zp", "E")))
    _ = invite_to(admin, "zo", "E")
    expect mail_to("zo", since) == ["Your desk is now E", "https://app"]
  })
}

test "repeating a change while the relay is down leaves one mail about it, which is the latest" {
  play(() => {
    (Cast { admin, ann, .. }, _) = open_until_friday()
    since = in_an_outage(() => {
      for _ in 0..5 { shift_closing(admin, -1h) }
      for desk in ["E", "F"] { seat(admin, ann, desk) }
    })

    expect mail_to("ann", since) == [earlier_mail, "Your desk is now F"]
    expect mail_to("bo", since) == [earlier_mail] and mail_to("cy", since) == [earlier_mail]
  })
}

test "a cancellation ends the mail that's waiting, and is sent even once the next one is open" {
  play(() => {
    (Cast { admin, ann, .. }, id) = open_until_friday()
    since = in_an_outage(() => {
      shift_closing(admin, -48h)
      seat(admin, ann, "E")
      admin.send(Server.reshuffles.cancel(id))
      _ = open_one(admin)
    })

    expect_only_the_seated_got([opened_mail, canceled_mail], since)
  })
}

test "a late mail about a cancellation doesn't tell the next one's movers to keep their desks" {
  play(() => {
    (Cast { admin, ann, bo, .. }, id) = open_until_friday()
    since = in_an_outage(() => {
      admin.send(Server.reshuffles.cancel(id))
      next = open_one(admin)
      rank(ann, "B")
      rank(bo, "A")
      admin.send(Server.closing.close_now(next))
    })

    expect mail_to("bo", since) == ["Your new desk is A"]
    expect mail_to("cy", since) == ["You keep your desk", canceled_mail]
  })
}

test "cancellations while the relay is down leave one mail for each title" {
  play(() => {
    admin = seated_cast().admin
    since = in_an_outage(() => {
      for title in ["One", "Two", "One"] {
        admin.send(
          Server.reshuffles.open(Schedule { ..closing_in(1h), title }, desk_id(admin, "S"))
        )
        admin.send(Server.reshuffles.cancel(latest_of(admin).id))
      }
    })

    expect_only_the_seated_got(
      ["“One” was canceled, so you keep your desk", "“Two” was canceled, so you keep your desk"],
      since,
    )
  })
}
