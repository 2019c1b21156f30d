// How a manager ends a reshuffle, which unlocks the desks and the seating.
import calls
import widgets/dialog
import ../../src/moving
import ../../src/results { Results }
import ./progress { Progress }

pub view WrapUpButton(results: Results, progress: Progress) {
  live loops = results.loops.map(it => progress.status(it.steps))
  live is_mid_loop = @loops.has(:under_way)
  live total = results.loops.sum(it => it.steps.size) + results.chains.sum(it => it.steps.size)
  live moves_left = @total - progress.moves_made

  fn wrap_up() {
    // allow(unchecked-edit): Moves are made as the manager watches. One during the question counts.
    seen = calls.Seen.of(progress.moves_made)
    if @moves_left > 0 {
      what = if results.chains.is_empty() {
        @loops.count(it => it != :done).with_noun("loop", "loops")
      } else {
        @moves_left.with_noun("move", "moves")
      }

      is_sure = await dialog.confirm(
        "Call off {what}?",
        detail: "The people who haven't moved will keep their desks. This can't be undone.",
        accept: "Call off and wrap up",
        decline: "Keep going",
        is_destructive: true,
      )
      if not is_sure { return }
    }

    await Server.moving.wrap_up(results.id, seen)
  }

  if @is_mid_loop {
    <small class="muted wrap-up-hint">"Finish this loop first"</small>
  }
  <button class.primary={@moves_left == 0} disabled={@is_mid_loop} on.click={await wrap_up()}>
    if @moves_left == 0 { "Wrap up" } else { "Wrap up early…" }
  </button>
}
