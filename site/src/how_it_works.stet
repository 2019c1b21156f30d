// The method, in three sentences.
import icons { Icon }

pub view HowItWorks() {
  <ol class="how-it-works" aria-label="How it works">
    <li>
      <Icon name={icons.list_ordered}/>
      <h2>"Rank in private"</h2>
      <p>
        "List the desks that you'd rather have. Nobody else sees your list, not even facilities."
      </p>
    </li>
    <li>
      <Icon name={icons.refresh_ccw}/>
      <h2>"Loops swap"</h2>
      <p>
        "At closing, everyone points at their favorite remaining desk. Those who form a loop swap, and the rest point again."
      </p>
    </li>
    <li>
      <Icon name={icons.shield_check}/>
      <h2>"Nobody loses"</h2>
      <p>
        "You get a desk from your list or keep your own. Then people move one at a time, always to an empty desk."
      </p>
    </li>
  </ol>
}
