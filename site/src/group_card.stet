// One loop's or chain's moves, in the order that they have to be made.
import ../../src/results { Step }
import ./chain_diagram { ChainDiagram }
import ./loop_diagram { LoopDiagram }
import ./move_list { MoveList }
import ./progress { Progress }

pub view GroupCard(is_loop: Bool, number: Int, steps: List<Step>, progress: Progress) {
  live status = progress.status(steps)

  <article class="card move-group" class.called-off={@status is :called_off}>
    <div class="move-group-heading">
      <h2>
        if is_loop { "Loop {number}" } else { "Chain {number}" }
      </h2>
      match @status {
        :waiting | :under_way => {}
        :done => <span class="badge success">"Done"</span>
        :called_off => <span class="badge">"Called off"</span>
        :stopped_partway => <span class="badge">"Stopped partway"</span>
      }
    </div>
    if is_loop {
      <LoopDiagram steps={steps} progress={progress}/>
    } else {
      <ChainDiagram steps={steps} progress={progress}/>
    }
    <MoveList is_loop={is_loop} steps={steps} progress={progress}/>
  </article>
}
