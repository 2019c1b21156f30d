// People may go by their mail, and not look at the page. This runs generated moving days, and
// checks what each mover's inbox leaves them believing once the mail has caught up.
import calls { Seen }
import server/scenarios { TestClient, checkpoint, set_peer, wait }
import ./helpers/casts { loop_and_chain, two_loops }
import ./helpers/inboxes { inbox }
import ./helpers/reshuffle { open_one, results_for, steps_of }
import ./main { play, restart }
import ./moving
import ./results { Results, Step }

with scenarios

type Count = Int where 1 <= it <= 3
type Relay = working | down
type Event = tick(Count) | undo(Count) | pause | relay(Relay) | crash
type Ending = still_moving | wrapped_up | next_one_opened

data Day { has_a_chain: Bool, events: List<Event>, ending: Ending } where events.size <= 12

// Returns the results as they were when the day ended.
fn run_day(admin: TestClient, id: Str, day: Day) -> Results {
  steps = steps_of(results_for(admin))
  var made = 0
  for event in day.events {
    match event {
      :tick(count) => for _ in 0..min(count, steps.size - made) {
        made += 1
        admin.send(Server.moving.tick(id, Seen.of(made)))
      }
      :undo(count) => for _ in 0..min(count, made) {
        admin.send(Server.moving.undo(id, made))
        made -= 1
      }
      :pause => wait(1m)
      :relay(:working) => set_peer("smtp", :ok, optional: true)
      :relay(:down) => set_peer("smtp", :down, optional: true)
      :crash => restart()
    }
  }

  if day.ending is not :still_moving {
    // Each loop has three moves. To give up on one, a manager undoes it. A chain can just stop.
    while made % 3 != 0 and not (day.has_a_chain and made > 3) {
      admin.send(Server.moving.undo(id, made))
      made -= 1
    }

    admin.send(Server.moving.wrap_up(id, Seen.of(made)))
  }

  if day.ending is :next_one_opened { _ = open_one(admin) }
  admin.send(Server.results.of(id))
}

type Belief = nothing_yet | go(Step) | stay | called_off

// The latest mail that says what to do is the one that counts.
fn belief_from(mails: [Text], own_steps: [Step]) -> Belief {
  for text in reverse mails {
    for step in own_steps {
      if text.starts_with("Move from {step.from} to {step.to}") { return :go(step) }
    }

    if text.contains("isn't your turn") or text.contains("wait") { return :stay }
    if text.contains("wrapped up") { return :called_off }
  }

  :nothing_yet
}

test "each mover's mail leaves them knowing where they stand" (day: Day) {
  set_time_limit(5m)
  play(() => {
    since = checkpoint()
    (cast, id) = if day.has_a_chain { loop_and_chain() } else { two_loops() }
    results = run_day(cast.admin, id, day)
    evening = checkpoint()
    set_peer("smtp", :ok, optional: true)
    for _ in 0..2 { wait(10m) }

    is_moving = results.phase is :moving
    for name in ["ann", "bo", "cy", "di"] {
      own_steps = steps_of(results).filter(it => it.person == name)
      next = own_steps.first_where(it => it.number > results.moves_made)
      is_their_turn = is_moving and next?.number == results.moves_made + 1
      belief = belief_from(inbox(name, since), own_steps)

      // Nobody is left with a move to make that isn't the next on the list.
      if belief is :go(step) {
        expect step.number <= results.moves_made or (is_their_turn and next == step)
      }

      // Whoever the office is waiting for knows it.
      if is_their_turn { expect belief is :go(step) and next == step }
      expect (belief is :called_off) == (not is_moving and next is not none)

      // However busy the day was, there's the latest word to come, and one that was on its way.
      late =
        inbox(name, evening).filter(it => belief_from([copy it], own_steps) is not :nothing_yet)
      expect late.size <= 2
    }
  })
}
