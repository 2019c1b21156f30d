// A reshuffle's mail outlasts a relay that's down for weeks, or a mailbox that's full.
import calls { Seen }
import server/scenarios {
  Behavior, PeerResponse, checkpoint, kill, set_peer, set_peer_behavior, start, wait,
}
import ./main { play }
import ./moving { two_loops }
import ./notices { mail_to }
import ./reshuffles { Cast }

with scenarios

const mailbox_full = PeerResponse.status(552)
const bos_turn = "Move from B to A, which is empty now"
const called_off = "“Spring swap” was wrapped up before your loop began, so you keep your desk"

fn set_mailbox(name: Str, response: PeerResponse) {
  set_peer_behavior("smtp", Behavior { response, path: "{name}@example.com" }, optional: true)
}

test "a turn or a call-off is told once, within an hour of a long outage's end" {
  play(() => {
    (Cast { admin, ann, .. }, id) = two_loops()
    wait(1m)
    (since, wraps_up) = (checkpoint(), each(false, true))
    set_peer("smtp", :down)
    if wraps_up {
      admin.send(Server.moving.wrap_up(id, Seen.of(0)))
    } else {
      ann.send(Server.moving.tick(id, Seen.of(1)))
    }

    kill()
    start([])
    wait(each(80h, 24h * 29))
    set_peer("smtp", :ok)
    wait(55m)
    mails = ["ann", "bo", "cy", "di"].map(name => mail_to(name, since).join(" / "))
    expect mails == if wraps_up { [called_off; 4] } else { ["", bos_turn, "", ""] }
  })
}

test "a mover whose mailbox was full is told their turn afterward, unless it has passed" {
  play(() => {
    (Cast { admin, ann, .. }, id) = two_loops()
    wait(1m)
    (since, it_passes) = (checkpoint(), each(false, true))
    set_mailbox("bo", mailbox_full)
    ann.send(Server.moving.tick(id, Seen.of(1)))
    wait(1h)
    if it_passes {
      admin.send(Server.moving.tick(id, Seen.of(2)))
      expect mail_to("ann", since) == ["Move from S to B, which is empty now"]
    }

    wait(1h)
    set_mailbox("bo", :ok)
    wait(55m)
    expect mail_to("bo", since) == if it_passes { [] } else { [bos_turn] }
  })
}
