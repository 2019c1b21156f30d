// Runs generated weeks of ranking, and compares everyone's mail with a model of what they're owed.
import server/scenarios { TestClient, checkpoint, set_peer }
import ./helpers/casts { open_until_friday }
import ./helpers/inboxes { inbox }
import ./helpers/reshuffle { latest_of }
import ./helpers/weeks { Event, Name, Week, attempt }
import ./main { play }
import ./people { Person }
import ./reshuffles { Summary }

with scenarios

// All that the mail may depend on. It has nothing of who ranked what, though Ann has a ranking.
data Snapshot {
  reshuffle: Summary,
  people: List<Person>,
  have_had_a_desk: Set<Text>,  // The ids of those who have been seen at one since the opening.
}

fn snapshot(admin: TestClient, before: Snapshot? = none) -> Snapshot {
  (reshuffle, everyone) = (latest_of(admin), admin.send(Server.people.list()))
  var ids = everyone.filter(it => it.desk_id is not none).map(it => copy it.id)
  if before is some(last) and last.reshuffle.id == reshuffle.id {
    ids += last.have_had_a_desk.keys()
  }

  Snapshot { reshuffle, people: everyone, have_had_a_desk: Set.of(ids) }
}

// What someone has yet to be told. If it was untrue for a while, a try may have dropped it then.
type Change = opened | seated | earlier(than: Moment) | canceled(title: Text) | closed | left_out

// `person` is as they were just after the change.
data Owed { person: Person, reshuffle_id: Text, change: Change, was_untrue: Bool = false }

// This goes only by what's different, so it doesn't matter which event did it.
fn owed_for(before: Snapshot, after: Snapshot) -> List<Owed> {
  (was, now) = (before.reshuffle, after.reshuffle)
  if was.phase != :open and was.id == now.id { return [] }

  var owed = List<Owed>()
  for person in after.people {
    change: Change = if person.desk_id is none {
      if now.phase is :open | :canceled or not after.have_had_a_desk.has(person.id) { continue }
      :left_out
    } else if now.id != was.id {
      :opened
    } else if now.phase is :canceled {
      :canceled(was.schedule.title)
    } else if now.phase != :open {
      :closed
    } else if now.schedule.closes_at < was.schedule.closes_at {
      :earlier(was.schedule.closes_at)
    } else if not before.people.any(it => it.id == person.id and it.desk_id == person.desk_id) {
      :seated
    } else {
      continue
    }

    owed.push(Owed { person, reshuffle_id: now.id, change })
  }

  owed
}

// Gives the mail's first sentence, or none if it isn't true.
fn Owed.mail(self, office: Snapshot) -> Text? {
  person = try office.people.first_where(it => it.id == @person.id and not it.is_disabled)
  now = office.reshuffle
  is_open = now.id == @reshuffle_id and now.phase is :open
  has_same_desk = person.desk_id == @person.desk_id
  match @change {
    :left_out if now.id == @reshuffle_id =>
      "You were left out of “{now.schedule.title}”, because you had no desk when ranking closed"
    _ if person.desk_id is none => none
    :opened if is_open => "Rank the desks that you'd rather have in “{now.schedule.title}”"
    :seated if is_open and has_same_desk => "Your desk is now {person.desk}"
    :earlier(than) if is_open and now.schedule.closes_at < than =>
      "The closing time of “{now.schedule.title}” is now earlier"
    :canceled(title) if has_same_desk => "“{title}” was canceled, so you keep your desk"
    :canceled(title) => "“{title}” was canceled"
    :closed if now.id == @reshuffle_id and has_same_desk => "You keep your desk"
    else => none
  }
}

// Invitations have their own tests.
fn is_about_a_change(mail: Str) -> Bool { not mail.starts_with("https://") }

// The relay is down except at each `deliver`.
fn check_the_mail(events: [Event]) {
  admin = open_until_friday().0.admin
  set_peer("smtp", :down, optional: true)
  var owed = List<Owed>(), office = snapshot(admin)
  for event in events {
    since = checkpoint()
    _ = attempt(admin, event)
    before = replace(edit office, snapshot(admin, copy office))
    for item in owed_for(before, office) {
      // A cancellation takes the place of one with the same title.
      if item.change is :canceled(_) {
        owed.retain(it => it.person.id != item.person.id or it.change != item.change)
      }

      owed.push(item)
    }

    for edit item in owed {
      if item.mail(office) is none { item.was_untrue = true }
    }

    if event is not :deliver { continue }
    for name in Name.all {
      got = inbox(name.name, since).filter(is_about_a_change).map(it => Text(it.cut('.').0))
      due = owed.filter(it => it.person.name == name.name).filter_map(item => {
        mail = try item.mail(office)
        if item.was_untrue and not got.has(mail) { none } else { some(mail) }
      })

      expect got.sorted() == Set.of(due).into_list().sorted()
    }

    owed.clear()
  }
}

test "people are told once of each change that still affects them, and of no other" (week: Week) {
  set_time_limit(5m)
  play(() => check_the_mail(week.events + [:deliver]))
}

const main_events: List<Event> = [
  :bring_forward, :put_back, :seat(:ann, :e), :free(:ann), :cancel, :close, :open,
]

test "the mail is right after any three of the main events in one outage" {
  set_time_limit(5m)
  first = main_events[each(0..main_events.size)]
  var events = List<Event>()
  for second in main_events {
    for third in main_events {
      events += [first, second, third, :deliver]
      events += [:close, :seat(:ann, :a), :open]  // This starts afresh.
    }
  }

  play(() => check_the_mail(events))
}
