// Where a manager adds desks, and edits or removes one.
import calls
import editing { Draft }
import text_search
import widgets/combobox
import widgets/dialog
import ../../share/desk { Feature }
import ../../share/desk_names
import ../../share/schedule { Phase }
import ../../src/desks { ListedDesk }
import ./floor { FeatureIcon }
import ./layout { Field }
import ./seat_form { SeatForm }

pub view AddDesksDialog(areas: List<Text>, on.close) {
  var names = ""
  var area = ""

  <dialog.Dialog aria-label="Add desks" class="form-dialog" on.close={on.close()}>
    <h2>"Add desks"</h2>
    // allow(unchecked-edit): This only adds desks. The saved areas are just suggestions.
    <form
      on.submit={
        await Server.desks.add(form)
        on.close()
      }
    >
      <div>
        <label>
          "Desk names"
          <textarea
            name="names"
            placeholder="A1 to A8, Corner"
            required
            autofocus
            on.input={@names = value}
          ></textarea>
        </label>
        <small class="muted" role="status">{preview(@names)}</small>
      </div>
      <label>
        "Area"
        <combobox.Combobox
          name="area"
          placeholder="Second floor, east"
          required
          text={@area}
          no_options=""
          options={areas.filter(it => text_search.contains(it, @area))}
          on.input={@area = value}
          on.pick={@area = value}
        >
          view row(known) { {known} }
        </combobox.Combobox>
      </label>
      <fieldset class="feature-boxes">
        <legend>"What they all have"</legend>
        for feature in Feature.all {
          <label>
            <input type="checkbox" name="features" value={feature.name}/>
            <FeatureIcon feature={feature}/>
            {feature.label}
          </label>
        }
      </fieldset>
      <footer>
        <button type="button" on.click={on.close()}>"Cancel"</button>
        <button class="primary">"Add"</button>
      </footer>
    </form>
  </dialog.Dialog>
}

fn preview(typed: Str) -> Text {
  names = desk_names.read(typed) catch _ {
    return "Separate them with commas, or give a range such as A1 to A8."
  }

  shown = if names.size > 8 {
    "{names[0]}, {names[1]} … {names[names.size - 1]}"
  } else {
    names.map(it => Text(it)).join(", ")
  }

  "{names.size.with_noun("desk", "desks")}: {shown}"
}

// `phase` is that of the latest reshuffle. This leaves out what the server would refuse during it.
pub view DeskDialog(listed: ListedDesk, phase: Phase?, is_spare: Bool, on.close) {
  <dialog.Dialog aria-label="Desk {listed.details.name}" class="form-dialog" on.close={on.close()}>
    <h2>"Desk {listed.details.name}"</h2>
    if listed.is_locked and listed.owner is some(owner) {
      <p class="alert">
        "People are moving, and {owner.name} had a desk when ranking closed, so their seat is locked until you wrap up."
      </p>
    } else if is_spare {
      <p class="alert">"This is the spare, so it has to stay empty."</p>
    } else if listed.is_locked {
      <p class="alert">
        "This desk is on the move list, so it can't be given out until you wrap up."
      </p>
    } else if listed.is_on_offer and phase is some(:open) {
      <p class="alert">"This desk is on offer, so it has to stay empty while ranking is open."</p>
    } else {
      <SeatForm listed={listed} on.done={on.close()}/>
    }
    if phase is some(:open) {
      <p class="muted">"People are ranking the desks, so none can be edited or removed for now."</p>
    } else if phase is some(:moving) {
      <p class="muted">
        "Until you wrap up, only those who had no desk when ranking closed can be seated, and no desk can be edited or removed."
      </p>
    }
    if phase is some(:open | :moving) {
      <footer><button on.click={on.close()}>"Close"</button></footer>
    } else {
      <DetailsForm listed={listed} on.close={on.close()}/>
    }
  </dialog.Dialog>
}

view DetailsForm(listed: ListedDesk, on.close) {
  var draft = Draft.of(listed.details)
  live decision = calls.deciding_on(listed)

  fn remove() {
    if await dialog.confirm(
      "Remove {listed.details.name}?",
      accept: "Remove",
      is_destructive: true,
    ) {
      await Server.desks.remove(@decision.seen)
    }
  }

  <form
    edits={edit @draft}
    key={listed.id}
    on.submit={
      await Server.desks.update(listed.id, form)
      on.close()
    }
  >
    <div class="field-pair">
      <Field label="Name" value={edit @draft.name} required/>
      <Field label="Area" value={edit @draft.area} required/>
    </div>
    <Field label="Note" value={edit @draft.note} placeholder="Gets the afternoon sun"/>
    <fieldset class="feature-boxes">
      <legend>"What it has"</legend>
      for feature in Feature.all {
        <label>
          <input type="checkbox" value={feature.name} checked={edit @draft.features}/>
          <FeatureIcon feature={feature}/>
          {feature.label}
        </label>
      }
    </fieldset>
    <footer>
      if listed.owner is none {
        <button type="button" class="ghost danger start" on.click={await remove()}>
          "Remove desk"
        </button>
      }
      <button type="button" on.click={on.close()}>"Cancel"</button>
      <button class="primary">"Save"</button>
    </footer>
  </form>
}
