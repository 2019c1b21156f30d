// Someone's ranking, best first, with the desk that they have now as its floor.
import icons { Icon }
import extra/sortable { Sortable }
import ../../share/ranking { Change }
import ../../src/desks { ListedDesk }
import ../../src/rankings

pub view RankingList(
  reshuffle_id: Str,
  own: ListedDesk,
  ranked: List<ListedDesk>,
  is_on_hold: Bool,
  is_saving: Bool,
  on.change: Change,
) {
  <div class="ranking-heading">
    <h2>"Your ranking"</h2>
    <span class="badge"><Icon name={icons.lock}/>"Only you see this"</span>
  </div>
  if is_on_hold {
    <div class="alert warning on-hold">
      <p>
        "You've been moved to {own.details.name} since you ranked these. You'll stay there unless you confirm them."
      </p>
      <button on.click={await Server.rankings.confirm(reshuffle_id, own.id)}>
        "I'd still rather have these"
      </button>
    </div>
  }
  if ranked.is_empty() {
    <p class="empty">
      "Pick every desk that you'd rather have than yours. If you're happy where you are, there's nothing to do."
    </p>
  } else {
    <Sortable
      items={ranked}
      id={it => it.id}
      name={it => Text(it.details.name)}
      label="Your ranking"
      on.move={on.change(:move(value.id, value.before))}
    >
      view row(listed) {
        <Choice
          listed={listed}
          place={(ranked.find_where(it => it.id == listed.id) else 0) + 1}
          on.remove={on.change(:remove(listed.id))}
        />
      }
    </Sortable>
  }
  <div class="ranking-floor">
    <Icon name={icons.shield_check}/>
    <div>
      <strong>"Otherwise you keep {own.details.name}"</strong>
      <small>"You can't end up anywhere else."</small>
    </div>
  </div>
  if not ranked.is_empty() and not is_on_hold {
    <small class="muted" role="status">
      if is_saving {
        "Saving…"
      } else {
        "Saved. Drag to reorder: a long shot at the top never costs you the ones below it."
      }
    </small>
  }
}

view Choice(listed: ListedDesk, place: Int, on.remove) {
  <div class="choice">
    <span class="rank">"{place}"</span>
    <div>
      <strong>{listed.details.name}</strong>
      if listed.is_on_offer {
        <small class="muted">"{listed.details.area}, on offer"</small>
      } else if listed.owner is none {
        <small class="warning">"Empty now, so it will be skipped"</small>
      } else {
        <small class="muted">{listed.details.area}</small>
      }
    </div>
    <button
      class="ghost icon small"
      aria-label="Remove {listed.details.name}"
      on.click={on.remove()}
    >
      <Icon name={icons.x}/>
    </button>
  </div>
}
