// The mail that people get when a manager changes things while ranking is open.
import calls { Edit }
import server/scenarios { Checkpoint, TestClient, checkpoint, set_peer, wait }
import ../share/schedule { Schedule }
import ./closing
import ./kept_desks { OpenOffice, free_desk_of, give_desk, open_office }
import ./main { play }
import ./notices { inbox, mail_to }
import ./people
import ./rankings { rank, reseat }
import ./reshuffles { latest_of, open_one }
import ./seating { desk_id, invite_to }

with scenarios

pub fn shift_closing(admin: TestClient, shift: Duration) {
  reschedule(admin, it => it.closes_at += shift)
}

pub fn reschedule(admin: TestClient, make_edit: fn(edit Schedule)) {
  latest = latest_of(admin)
  var changed = copy latest.schedule
  make_edit(edit changed)
  _ = admin.send(Server.reshuffles.reschedule(latest.id, Edit.of(latest.schedule, changed)))
}

const earlier = "The closing time of “Spring swap” is now earlier"
const canceled = "“Spring swap” was canceled, so you keep your desk"

fn expect_only_the_seated_got(mails: List<Text>, since: Checkpoint) {
  for name in ["ann", "bo", "cy"] { expect mail_to(name, since) == mails }
  for name in ["xi", "yu", "admin"] { expect mail_to(name, since) == [] }
}

test "everyone with a desk is told of an earlier closing, and not of a later one or a new title" {
  play(() => {
    (admin, since) = (open_office().admin, checkpoint())
    shift_closing(admin, -48h)
    expect_only_the_seated_got([earlier], since)
    expect inbox("ann", since)[0].ends_with("at the top of the page.\n\nhttps://app.example\n")

    later = checkpoint()
    shift_closing(admin, 24h)
    reschedule(admin, it => it.title = "Summer swap")
    expect_only_the_seated_got([], later)
  })
}

test "someone who is reseated gets the same mail, whether or not they've ranked" {
  play(() => {
    (OpenOffice { admin, ann, bo, .. }, since) = (open_office(), checkpoint())
    reseat(admin, ann, "D")
    reseat(admin, bo, "E")
    expect mail_to("cy", since) == []
    for (name, desk) in [("ann", "D"), ("bo", "E")] {
      expect inbox(name, since) == [
        "Your desk is now {desk}. Ranking is open in “Spring swap”. If you made a ranking at another desk, you may need to confirm it before it counts. The closing time is at the top of the page.\n\nhttps://app.example\n",
      ]
    }

    expect ann.send(Server.rankings.mine())?.own_desk_id == desk_id(ann, "A")
  })
}

test "a newcomer is told their desk, and only those with a desk are told of a cancellation" {
  play(() => {
    (OpenOffice { id, admin, xi, yu, .. }, since) = (open_office(), checkpoint())
    give_desk(admin, xi, "D")
    expect mail_to("xi", since) == ["Your desk is now D"]

    later = checkpoint()
    free_desk_of(admin, xi)
    admin.send(Server.reshuffles.cancel(id))
    give_desk(admin, yu, "D")
    expect_only_the_seated_got([canceled], later)
    expect inbox("ann", later)[0].contains("Rankings made in it won't count.")
  })
}

test "someone who is invited again at the right address gets the invitation, and their desk" {
  play(() => {
    (admin, since) = (open_office().admin, checkpoint())
    admin.send(Server.people.withdraw(invite_to(admin, "dj", "D")))
    _ = invite_to(admin, "di", "D")
    expect mail_to("di", since) == ["Your desk is now D", "https://app"]
  })
}

// Makes changes while the relay is down, and returns the point at which it came back.
pub fn in_an_outage(make_changes: fn()) -> Checkpoint {
  set_peer("smtp", :down)
  make_changes()
  since = checkpoint()
  set_peer("smtp", :ok)
  wait(10m)
  since
}

test "repeating a change while the relay is down leaves one mail about it, which is the latest" {
  play(() => {
    OpenOffice { admin, ann, .. } = open_office()
    since = in_an_outage(() => {
      for _ in 0..5 { shift_closing(admin, -1h) }
      for desk in ["D", "E"] { reseat(admin, ann, desk) }
    })

    expect mail_to("ann", since) == [earlier, "Your desk is now E"]
    expect mail_to("bo", since) == [earlier] and mail_to("cy", since) == [earlier]
  })
}

test "a cancellation ends the mail that's waiting, and is sent even once the next one is open" {
  play(() => {
    OpenOffice { id, admin, ann, .. } = open_office()
    since = in_an_outage(() => {
      shift_closing(admin, -48h)
      reseat(admin, ann, "D")
      admin.send(Server.reshuffles.cancel(id))
      _ = open_one(admin)
    })

    opened = "Rank the desks that you'd rather have in “Spring swap”"
    expect_only_the_seated_got([opened, canceled], since)
  })
}

test "a late mail about a cancellation doesn't tell the next one's movers to keep their desks" {
  play(() => {
    OpenOffice { id, admin, ann, bo, .. } = open_office()
    since = in_an_outage(() => {
      admin.send(Server.reshuffles.cancel(id))
      next = open_one(admin)
      rank(ann, "B")
      rank(bo, "A")
      admin.send(Server.closing.close_now(next))
    })

    expect mail_to("bo", since) == ["Your new desk is A"]
    expect mail_to("cy", since) == ["You keep your desk", canceled]
  })
}
