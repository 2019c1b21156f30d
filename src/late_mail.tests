// Mail that's sent late, once the office has moved on.
import calls { Seen }
import server/scenarios { checkpoint, wait }
import ./closing { move_list }
import ./main { play }
import ./moving { tick_through, two_loops }
import ./notices { mail_to }
import ./ranking_mail { in_an_outage }
import ./rankings { rank }
import ./reshuffles { Cast, open_one }

with scenarios

const called_off = "“Spring swap” was wrapped up before your loop began, so you keep your desk"

// Calls off both loops, and closes another reshuffle with the same title. Returns its id.
fn replace_with_a_chain(cast: Cast, id: Str) -> Text {
  cast.admin.send(Server.moving.wrap_up(id, Seen.of(0)))
  next = open_one(cast.admin, "E")
  rank(cast.bo, "E")
  rank(cast.ann, "B")
  cast.admin.send(Server.closing.close_now(next))
  expect move_list(cast.admin) == "bo B>E, ann A>B"
  next
}

test "someone on a later move list is told where they stand on that, and not of a call-off" {
  play(() => {
    (cast, id) = two_loops()
    wait(1m)
    since = in_an_outage(() => { _ = replace_with_a_chain(cast, id) })
    expect mail_to("bo", since) == ["Move from B to E, which is empty now", "Your new desk is E"]
    expect mail_to("ann", since)
      == ["It isn't your turn now, whatever we wrote before", "Your new desk is B"]
    for name in ["cy", "di"] {
      expect mail_to(name, since) == ["You keep your desk", called_off]
    }
  })
}

// Ann was last told to move from A to S.
test "an old turn isn't the last word for someone whose later move was made during the outage" {
  play(() => {
    (cast, id) = two_loops()
    wait(1m)
    since = in_an_outage(() => {
      next = replace_with_a_chain(cast, id)
      tick_through(cast.admin, next, 2)
      cast.admin.send(Server.moving.wrap_up(next, Seen.of(2)))
    })

    expect mail_to("ann", since)
      == ["You have no move left to make in “Spring swap”, whatever we wrote before"]
  })
}
