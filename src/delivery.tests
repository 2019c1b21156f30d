// A reshuffle's mail outlasts a relay that's down for weeks, or a mailbox that's full.
import calls { Seen }
import server/scenarios { Behavior, PeerResponse, checkpoint, set_peer, set_peer_behavior, wait }
import ./closing
import ./helpers/casts { Cast, seated_cast, two_loops }
import ./helpers/inboxes { called_off_mail, mail_to }
import ./helpers/office { admin_with_desks, desk_id, free_desk_of, invite_to, seat }
import ./helpers/reshuffle { closing_in, latest_of, open_one, rank, shift_closing }
import ./main { play, restart }
import ./moving
import ./reshuffles

with scenarios

const mailbox_full = PeerResponse.status(552)
const bos_turn = "Move from B to A, which is empty now"

fn set_mailbox(name: Str, response: PeerResponse) {
  set_peer_behavior("smtp", Behavior { response, path: "{name}@example.com" }, optional: true)
}

test "a turn or a call-off is told once, within an hour of a long outage's end" {
  play(() => {
    (Cast { admin, ann, .. }, id) = two_loops()
    wait(1m)
    (since, wraps_up) = (checkpoint(), each(false, true))
    set_peer("smtp", :down)
    if wraps_up {
      admin.send(Server.moving.wrap_up(id, Seen.of(0)))
    } else {
      ann.send(Server.moving.tick(id, Seen.of(1)))
    }

    restart()
    wait(each(80h, 24h * 29))
    set_peer("smtp", :ok)
    wait(55m)
    mails = ["ann", "bo", "cy", "di"].map(name => mail_to(name, since).join(" / "))
    expect mails == if wraps_up { [called_off_mail; 4] } else { ["", bos_turn, "", ""] }
  })
}

test "a mover whose mailbox was full is told their turn afterward, unless it has passed" {
  play(() => {
    (Cast { admin, ann, .. }, id) = two_loops()
    wait(1m)
    (since, it_passes) = (checkpoint(), each(false, true))
    set_mailbox("bo", mailbox_full)
    ann.send(Server.moving.tick(id, Seen.of(1)))
    wait(1h)
    if it_passes {
      admin.send(Server.moving.tick(id, Seen.of(2)))
      expect mail_to("ann", since) == ["Move from S to B, which is empty now"]
    }

    wait(1h)
    set_mailbox("bo", :ok)
    wait(55m)
    expect mail_to("bo", since) == if it_passes { [] } else { [bos_turn] }
  })
}

type Topic = opening | earlier | new_seat | cancellation | no_move | left_out | turn | call_off

// Has the manager do something that Bo is to be told of, just after `trouble` starts.
fn give_bo_news(topic: Topic, trouble: fn()) {
  Cast { admin, ann, bo, .. } = seated_cast()
  if topic is :opening { trouble() }
  admin.send(Server.reshuffles.open(closing_in(24h * 90), desk_id(admin, "S")))
  id = latest_of(admin).id
  if topic is :turn | :call_off {
    rank(ann, "B")
    rank(bo, "A")
    admin.send(Server.closing.close_now(id))
  }

  if topic is not :opening {
    wait(1m)
    trouble()
  }

  match topic {
    :opening => {}
    :earlier => shift_closing(admin, -1h)
    :new_seat => seat(admin, bo, "E")
    :cancellation => admin.send(Server.reshuffles.cancel(id))
    :no_move | :left_out => {
      if topic is :left_out { free_desk_of(admin, bo) }
      admin.send(Server.closing.close_now(id))
    }
    :turn => admin.send(Server.moving.tick(id, Seen.of(1)))
    :call_off => admin.send(Server.moving.wrap_up(id, Seen.of(0)))
  }
}

table Topic.first_words(self) -> Str {
  :opening      => "Rank the desks"
  :earlier      => "The closing time"
  :new_seat     => "Your desk is now E"
  :cancellation => "“Spring swap” was canceled"
  :no_move      => "You keep your desk"
  :left_out     => "You were left out"
  :turn         => bos_turn
  :call_off     => called_off_mail
}

// Besides a full mailbox, the refusals are for a relay that's closing, out of room or over a limit.
test "every kind of mail arrives once, after up to 30 days of any trouble that can pass" {
  set_time_limit(5m)
  topic = Topic.all[each(0..Topic.all.size)]
  trouble = each(PeerResponse.down, :status(421), :status(452), :status(554), mailbox_full)
  play(() => {
    give_bo_news(topic, () => set_peer("smtp", trouble))
    wait(each(1m, 24h * 30))
    since = checkpoint()
    set_peer("smtp", :ok)
    wait(55m)
    mails = mail_to("bo", since)
    expect mails.size == 1 and mails[0].starts_with(topic.first_words())
  })
}

test "full mailboxes hold up nobody else's mail, however many there are" {
  play(() => {
    admin = admin_with_desks("A1 to A30, S")
    for number in 1..=30 { _ = invite_to(admin, "p{number}", "A{number}") }
    wait(1m)
    (since, full) = (checkpoint(), List.filled_by(24, index => Text("p{index + 1}")))
    for name in full { set_mailbox(name, mailbox_full) }
    id = open_one(admin)
    wait(10s)
    expect since.outgoing_calls("MAIL").size == 6
    wait(30m)
    admin.send(Server.closing.close_now(id))
    wait(10s)
    expect since.outgoing_calls("MAIL").size == 12

    for name in full { set_mailbox(name, :ok) }
    wait(55m)
    for name in full { expect mail_to(name, since) == ["You keep your desk"] }
  })
}

test "a mail is given up after 30 days, or at once if there's no such mailbox" {
  (trouble, time) =
    each((PeerResponse.down, 24h * 31), (mailbox_full, 24h * 31), (PeerResponse.status(550), 1m))
  play(() => {
    give_bo_news(:turn, () => set_peer("smtp", trouble))
    since = checkpoint()
    wait(time)
    set_peer("smtp", :ok)
    wait(1h)
    expect mail_to("bo", since) == []
  })
}

test says_mailbox_is_full {
  552, "5.2.2 Mailbox full"          => true
  552, "Exceeded storage allocation" => true
  554, "5.2.2 No room"               => true
  550, "Mailbox is FULL"             => true
  550, "5.2.0 User is over quota"    => true
  550, "5.1.1 No such user"          => false
  550, "5.2.1 Mailbox disabled"      => false
}
