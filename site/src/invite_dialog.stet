// Where a manager invites people. It stays open, since there's usually a whole team to add.
import widgets/dialog
import widgets/toasts
import ../../src/account { UserName }
import ../../src/desks
import ../../src/people
import ../../src/roles { Role }
import ./layout { Field }

pub table role_title(role: Role) -> Str {
  :employee => "Employee"
  :manager  => "Facilities manager"
  :admin    => "Admin"
}

pub view InviteDialog(is_admin: Bool, on.close) {
  live all_desks = Server.desks.list()

  fn invite(name: UserName, email: Text, role: Role, desk_id: Text?) {
    await Server.people.invite(name, email, role, desk_id)
    toasts.show("We've emailed {name} a link to choose a password.", kind: :success)
  }

  <dialog.Dialog aria-label="Invite someone" class="form-dialog" on.close={on.close()}>
    <h2>"Invite someone"</h2>
    <form
      on.submit={
        await invite(form)
        form.reset()
        Window.focus("invitee")
      }
    >
      <Field id="invitee" label="Their name" name="name" required autocomplete="off" autofocus/>
      <Field label="Their email" name="email" type="email" required autocomplete="off"/>
      <div class="field-pair">
        <label>
          "Their desk"
          <select name="desk_id">
            <option value="">"None yet"</option>
            for listed in @all_desks else [] if listed.owner is none and not listed.is_locked {
              kept = if listed.kept_for is some(person) { " (kept for {person.name})" } else { "" }
              offered = if listed.is_on_offer { " (on offer)" } else { "" }
              <option value={listed.id}>
                "{listed.details.name}, {listed.details.area}{kept}{offered}"
              </option>
            }
          </select>
        </label>
        <label>
          "Their role"
          <select name="role">
            for role in Role.all.filter(it => is_admin or it is :employee) key role {
              <option value={role}>{role_title(role)}</option>
            }
          </select>
        </label>
      </div>
      if is_admin {
        <small class="muted">
          "An admin can demote or disable any other admin, including you."
        </small>
      }
      <footer>
        <button type="button" on.click={on.close()}>"Done"</button>
        <button class="primary">"Invite"</button>
      </footer>
    </form>
  </dialog.Dialog>
}
