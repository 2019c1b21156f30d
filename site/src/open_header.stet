// The heading of a reshuffle that's open for ranking, with a manager's controls.
import icons { Icon }
import locale
import widgets/dialog
import widgets/menus
import widgets/relative_time { RelativeTime }
import ../../src/closing
import ../../src/reshuffles { Summary }
import ./schedule_dialogs { RescheduleDialog }

pub view OpenHeader(reshuffle: Summary, is_manager: Bool) {
  live closes_at = reshuffle.schedule.closes_at

  <header>
    <hgroup>
      <h1>{reshuffle.schedule.title}</h1>
      <p>
        "Ranking closes "
        <strong><RelativeTime at={@closes_at}/></strong>
        ", on {locale.date_time(@closes_at)}. "
        "{reshuffle.entered.with_noun("person has", "people have")} entered so far."
      </p>
    </hgroup>
    if is_manager { <ManageMenu key={reshuffle.id} reshuffle={reshuffle}/> }
  </header>
}

view ManageMenu(reshuffle: Summary) {
  var is_rescheduling = false

  fn close_now() {
    is_sure = await dialog.confirm(
      "Close ranking now?",
      detail: "Everyone will see the moves at once, and ranking can't be opened again.",
      accept: "Close and swap",
      decline: "Keep it open",
    )
    if is_sure { await Server.closing.close_now(reshuffle.id) }
  }

  fn cancel() {
    is_sure = await dialog.confirm(
      "Cancel this reshuffle?",
      detail: "Nobody will move, and the next one will start with empty rankings.",
      accept: "Cancel it",
      decline: "Keep it open",
      is_destructive: true,
    )
    if is_sure { await Server.reshuffles.cancel(reshuffle.id) }
  }

  <menus.Menu>
    view label() { "Manage" <Icon name={icons.chevron_down}/> }
    <menus.MenuItem on.click={@is_rescheduling = true}>"Change the schedule…"</menus.MenuItem>
    <menus.MenuItem on.click={await close_now()}>"Close ranking now…"</menus.MenuItem>
    <menus.MenuItem on.click={await cancel()}>"Cancel the reshuffle…"</menus.MenuItem>
  </menus.Menu>
  if @is_rescheduling {
    <RescheduleDialog reshuffle={reshuffle} on.close={@is_rescheduling = false}/>
  }
}
