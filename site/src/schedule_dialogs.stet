// Where a manager opens a reshuffle, or changes its title and closing time.
import editing { Draft }
import locale
import time
import widgets/dialog
import ../../src/desks { ListedDesk }
import ../../src/reshuffles { Summary }
import ./layout { Field }
import ./offer_picker { OfferPicker }

pub view OpenButton(desks: List<ListedDesk>) {
  var is_asking = false

  <button class="primary" on.click={@is_asking = true}>"Open a reshuffle"</button>
  if @is_asking {
    <OpenDialog desks={desks} on.close={@is_asking = false}/>
  }
}

view OpenDialog(desks: List<ListedDesk>, on.close) {
  var today = locale.local_date(Clock.now()) else time.date(Clock.now())
  var spare_id = desks.first_where(it => it.owner is none)?.id else ""
  live empty_desks = desks.filter(it => it.owner is none)

  <dialog.Dialog aria-label="Open a reshuffle" class="form-dialog" on.close={on.close()}>
    <h2>"Open a reshuffle"</h2>
    // allow(unchecked-edit): This only adds a reshuffle. Its fields start from suggestions.
    <form
      on.submit={
        await Server.reshuffles.open(form)
        on.close()
      }
    >
      <Field label="Title" name="title" value="{@today.year} desk reshuffle" required/>
      <div class="field-pair">
        <Field
          label="Ranking closes"
          name="closes_at"
          type="datetime-local"
          value="{@today.plus_days(7) else @today}T17:00"
          required
        />
        <label>
          "Spare desk"
          <select name="spare_id" required value={edit @spare_id}>
            for listed in @empty_desks {
              <option value={listed.id}>"{listed.details.name}, {listed.details.area}"</option>
            }
          </select>
        </label>
      </div>
      if @empty_desks.size > 1 {
        <OfferPicker desks={@empty_desks.filter(it => it.id != @spare_id)}/>
      }
      if @empty_desks.is_empty() {
        <p class="alert warning">
          "Every desk is taken. Add one more in the office to be the spare. A meeting room's table will do."
        </p>
      }
      <small class="muted">
        "One person in each loop waits at the spare while the others move. Desks can't be edited until the reshuffle is over."
      </small>
      <footer>
        <button type="button" on.click={on.close()}>"Not now"</button>
        <button class="primary" disabled={@empty_desks.is_empty()}>"Open ranking"</button>
      </footer>
    </form>
  </dialog.Dialog>
}

pub view RescheduleDialog(reshuffle: Summary, on.close) {
  var draft = Draft.of(reshuffle.schedule)

  <dialog.Dialog aria-label="Change the schedule" class="form-dialog" on.close={on.close()}>
    <h2>"Change the schedule"</h2>
    <form
      edits={edit @draft}
      key={reshuffle.id}
      on.submit={
        await Server.reshuffles.reschedule(reshuffle.id, form)
        on.close()
      }
    >
      <Field label="Title" value={edit @draft.title} required/>
      <Field label="Ranking closes" type="datetime-local" value={edit @draft.closes_at} required/>
      <footer>
        <button type="button" on.click={on.close()}>"Cancel"</button>
        <button class="primary">"Save"</button>
      </footer>
    </form>
  </dialog.Dialog>
}
