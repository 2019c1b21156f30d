// Where someone ranks desks: they pick them on the floor, and put them in order beside it.
import ../../share/ranking { Change }
import ../../src/account { Me }
import ../../src/desks { ListedDesk }
import ../../src/rankings { MyRanking }
import ../../src/reshuffles { Summary }
import ./floor { DeskFace, Floor, describe }
import ./ranking_list { RankingList }

pub view RankingBoard(me: Me, reshuffle: Summary, desks: List<ListedDesk>, saved: MyRanking?) {
  live own = desks.first_where(it => it.owner?.id == me.id)
  live is_on_hold = saved is some(mine) and mine.own_desk_id != @own?.id
  live on_offer = desks.count(it => it.is_on_offer)
  live pending = Server.rankings.change.pending.map(call => call.args.step)
  live choices = with_changes(saved?.choices else [], @pending)

  // This isn't awaited, so the change shows at once. It goes back by itself if it's refused.
  action change(step: Change) {
    if @own is some(own) { Server.rankings.change(reshuffle.id, own.id, step) }
  }

  if @on_offer > 0 {
    <p class="alert">
      <span>
        <strong>"{@on_offer.with_noun("empty desk is", "empty desks are")} on offer. "</strong>
        "At closing, a random draw that nobody sees puts everyone with a desk in order, for picking among the desks that are free. If you'd rather have a colleague's desk, they pick just ahead of you, which may free it."
      </span>
    </p>
  }
  <div class="ranking-board">
    <aside class="card ranking">
      if @own is some(own) {
        <RankingList
          reshuffle_id={reshuffle.id}
          own={own}
          ranked={@choices.filter_map(id => desks.first_where(it => it.id == id))}
          is_on_hold={@is_on_hold}
          is_saving={not @pending.is_empty()}
          on.change={change(value)}
        />
      } else {
        <h2>"You aren't taking part"</h2>
        <p class="muted">
          "Only people with a desk can trade. You can't see anyone else's ranking."
        </p>
      }
    </aside>
    <Floor desks={desks}>
      view tile(listed) {
        if @own is some(own)
            and listed.id != own.id
            and (listed.owner is not none or listed.is_on_offer) {
          <ChoiceTile
            listed={listed}
            position={@choices.find(listed.id)}
            may_add={not @is_on_hold}
            on.change={change(value)}
          />
        } else {
          <div class="desk">
            <DeskFace listed={listed} my_id={me.id} spare_id={reshuffle.spare_id}/>
          </div>
        }
      }
    </Floor>
  </div>
}

fn with_changes(saved: [Text], changes: [Change]) -> List<Text> {
  var choices = saved.list()
  for step in changes { ranking.apply(edit choices, step) }
  choices
}

view ChoiceTile(listed: ListedDesk, position: Int?, may_add: Bool, on.change: Change) {
  <button
    class="desk plain"
    aria-label="Rank {listed.details.name}"
    aria-description={describe(listed)}
    disabled={position is none and not may_add}
    aria-pressed={position is not none}
    on.click={on.change(if position is none { :add(listed.id) } else { :remove(listed.id) })}
  >
    <DeskFace listed={listed}/>
    if position is some(at) { <span class="desk-tag rank">"{at + 1}"</span> }
  </button>
}
