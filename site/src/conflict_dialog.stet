// The dialog in which an officer records that another matter opposes this one.
import widgets/dialog { Dialog }
import widgets/toasts
import ../../src/conflicts { Impact }
import ../../src/labels { MatterLabel, PersonLabel }
import ./layout { Field, PrivateForm }
import ./pickers { MatterPicker }
import ./wording

pub view ConflictDialog(matter: MatterLabel, on.close) {
  var other: MatterLabel? = none

  <Dialog aria-label="Record a conflict" class="stack" on.close={on.close()}>
    <h2>"Record a conflict"</h2>
    if @other is some(other) {
      <ConflictForm matter={matter} other={other} on.back={@other = none} on.close={on.close()}/>
    } else {
      <p>"Which matter opposes “{matter.title}”?"</p>
      <OpponentPicker id={matter.id} on.pick={@other = value} on.close={on.close()}/>
      <div class="row"><button class="end" on.click={on.close()}>"Cancel"</button></div>
    }
  </Dialog>
}

view OpponentPicker(id: Int, on.pick: MatterLabel, on.close) {
  live candidates = Server.conflicts.candidates(id)

  <MatterPicker
    label="Opposing matter"
    matters={@candidates else []}
    on.pick={on.pick(value)}
    on.close={on.close()}
  />
}

view ConflictForm(matter: MatterLabel, other: MatterLabel, on.back, on.close) {
  live impact = Server.conflicts.impact_of(matter.id, other.id)

  <PrivateForm
    id="conflict"
    on.submit={
      blocked = await Server.conflicts.record(matter.id, other.id, form)
      announce(blocked)
      on.close()
    }
  >
    <p>
      <strong>{matter.title}</strong>
      " ({matter.client}) opposes "
      <strong>{other.title}</strong>
      " ({other.client})."
    </p>
    if @impact is some(impact) {
      <Consequences impact={impact} near={matter} far={other}/>
    } else {
      <p class="muted" role="status">"Waiting for the server to say whom this would affect…"</p>
    }
    <Field label="Reason, which only officers see" name="reason" required autofocus/>
    <footer>
      <button type="button" on.click={on.back()}>"Back"</button>
      <button class="primary" disabled={@impact is none}>"Record conflict"</button>
    </footer>
  </PrivateForm>
}

view Consequences(impact: Impact, near: MatterLabel, far: MatterLabel) {
  if not impact.know_both.is_empty() {
    (why, when) = if impact.blocks_by_reading {
      ("having read", "after opening")
    } else {
      ("knowing", "once they knew")
    }
    <p class="alert danger">
      "{wording.names(impact.know_both)} will be blocked from both matters, {why} both."
    </p>
    <p class="alert danger">
      "Any note that {wording.names(impact.know_both)} wrote or edited in either matter {when} the other will be withheld from its team."
    </p>
  }
  if not impact.know_near.is_empty() {
    <p class="alert warning">"“{far.title}” will close to {wording.names(impact.know_near)}."</p>
  }
  if not impact.know_far.is_empty() {
    <p class="alert warning">"“{near.title}” will close to {wording.names(impact.know_far)}."</p>
  }
  if (impact.know_both + impact.know_near + impact.know_far).is_empty() {
    <p class="muted">
      "Nobody has read either side. You can retract this until someone does, or outside knowledge of one is recorded."
    </p>
  } else {
    <p><strong>"This can't be undone."</strong></p>
  }
}

fn announce(blocked: [PersonLabel]) {
  if blocked.is_empty() {
    toasts.show("The conflict has been recorded.", kind: :success)
  } else {
    toasts.show(
      "The conflict has been recorded. It blocks {wording.names(blocked)}.",
      kind: :warning,
      duration: 0s,
    )
  }
}
