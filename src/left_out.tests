// The mail for those whose desk was freed while ranking was open.
import server/scenarios { checkpoint, wait }
import ./closing
import ./helpers/accounts { id_of }
import ./helpers/casts { Cast, seated_cast }
import ./helpers/inboxes { in_an_outage, inbox, left_out_mail, mail_to }
import ./helpers/office { free_desk_of, seat }
import ./helpers/reshuffle { open_one, rank }
import ./main { play }
import ./people
import ./reshuffles

with scenarios

test "those who are left out are told in the same words, even once they're seated again" {
  play(() => {
    Cast { admin, ann, bo, cy, di, .. } = seated_cast()
    id = open_one(admin, "F")
    for person in [ann, bo, cy] { rank(person, "F") }
    wait(1m)
    since = checkpoint()
    for person in [bo, cy, di] { free_desk_of(admin, person) }
    wait(1m)
    expect since.outgoing_calls("MAIL") == []

    _ = in_an_outage(() => {
      admin.send(Server.closing.close_now(id))
      for (person, desk) in [(bo, "B"), (cy, "C"), (di, "D")] { seat(admin, person, desk) }
    })

    expect mail_to("ann", since) == ["Move from A to F, which is empty now", "Your new desk is F"]
    for name in ["bo", "cy", "di"] {
      expect inbox(name, since) == ["{left_out_mail}.\n\nhttps://app.example\n"]
    }

    expect inbox("xi", since) == []
  })
}

// Bo's desk is freed and given back, Cy's is freed, and Di is disabled.
fn thinned_office() -> (Cast, Text) {
  cast = seated_cast()
  id = open_one(cast.admin)
  free_desk_of(cast.admin, cast.bo)
  seat(cast.admin, cast.bo, "B")
  free_desk_of(cast.admin, cast.cy)
  cast.admin.send(Server.people.set_disabled(id_of(cast.di), true))
  wait(1m)
  (cast, id)
}

test "someone who has their desk back isn't left out, and someone who is disabled isn't told" {
  play(() => {
    ((cast, id), since) = (thinned_office(), checkpoint())
    if each(false, true) { wait(1h) } else { cast.admin.send(Server.closing.close_now(id)) }
    for name in ["ann", "bo"] { expect mail_to(name, since) == ["You keep your desk"] }
    expect mail_to("cy", since) == [left_out_mail] and mail_to("di", since) == []
  })
}

test "nobody is left out of a reshuffle that's canceled" {
  play(() => {
    ((cast, id), since) = (thinned_office(), checkpoint())
    cast.admin.send(Server.reshuffles.cancel(id))
    expect mail_to("ann", since).size == 1 and mail_to("cy", since) == []
  })
}

test "the mail is dropped once a later reshuffle has opened, whose closing doesn't send it again" {
  play(() => {
    (Cast { admin, .. }, id) = thinned_office()
    since = in_an_outage(() => {
      admin.send(Server.closing.close_now(id))
      admin.send(Server.closing.close_now(open_one(admin)))
    })

    expect mail_to("ann", since) == ["You keep your desk"] and mail_to("cy", since) == []
  })
}
