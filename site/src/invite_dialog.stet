// The dialog in which an officer invites someone to the firm.
import widgets/dialog { Dialog }
import widgets/toasts
import ../../src/people
import ../../src/roles { Role }
import ./layout { Field, PrivateForm }
import ./wording

pub view InviteDialog(is_admin: Bool, on.close) {
  <Dialog aria-label="Invite a colleague" on.close={on.close()}>
    <PrivateForm
      id="invitation"
      on.submit={
        await Server.people.invite(form)
        toasts.show("The invitation is on its way.", kind: :success)
        on.close()
      }
    >
      <h2>"Invite a colleague"</h2>
      <p class="muted">
        "If they've worked here before, enable their old account instead, so that their walls still stand."
      </p>
      <Field label="Their name" name="name" required autofocus/>
      <Field label="Their email" name="email" type="email" required/>
      <label>
        "Their role"
        <select name="role">
          for role in Role.all.filter(it => is_admin or it is :lawyer) key role {
            <option value={role}>{wording.role(role)}</option>
          }
        </select>
      </label>
      if is_admin { <small class="muted">{wording.powers(:admin)}</small> }
      <footer>
        <button type="button" on.click={on.close()}>"Cancel"</button>
        <button class="primary">"Invite"</button>
      </footer>
    </PrivateForm>
  </Dialog>
}
