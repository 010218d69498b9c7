// The dialog in which an officer records that another matter opposes this one.
import text_search
import widgets/combobox { Combobox }
import widgets/dialog { Dialog }
import widgets/toasts
import ../../src/conflicts
import ../../src/labels { MatterLabel }
import ./layout { Field }
import ./wording

const max_suggestions = 50

pub view ConflictDialog(matter: MatterLabel, on.close) {
  var other: MatterLabel? = none

  <Dialog aria-label="Record a conflict" class="stack" on.close={on.close()}>
    <h2>"Record a conflict"</h2>
    if @other is some(other) {
      <ConflictForm matter={matter} other={other} on.back={@other = none} on.close={on.close()}/>
    } else {
      <p>"Which matter opposes “{matter.title}”?"</p>
      <MatterPicker id={matter.id} on.pick={@other = value}/>
      <div class="row"><button class="end" on.click={on.close()}>"Cancel"</button></div>
    }
  </Dialog>
}

view MatterPicker(id: Int, on.pick: MatterLabel) {
  var search = ""
  live candidates = Server.conflicts.candidates(id)
  live matches = (@candidates else []).filter(
    it => text_search.contains("{it.title} {it.client} {it.id}", @search)
  )

  <Combobox
    aria-label="Opposing matter"
    placeholder="Search by title, client or number"
    autofocus
    mode={:always_open}
    text={@search}
    options={@matches[..min(@matches.size, max_suggestions)]}
    on.input={@search = value}
    on.pick={on.pick(value)}
  >
    view row(candidate) {
      <span class="two-lines">{candidate.title} <small>{wording.reference(candidate)}</small></span>
    }
  </Combobox>
}

view ConflictForm(matter: MatterLabel, other: MatterLabel, on.back, on.close) {
  <form
    on.submit={
      await Server.conflicts.record(matter.id, other.id, form)
      toasts.show("The conflict has been recorded.", kind: :success)
      on.close()
    }
  >
    <p>
      <strong>{matter.title}</strong>
      " ({matter.client}) opposes "
      <strong>{other.title}</strong>
      " ({other.client})."
    </p>
    <Field label="Reason, which only officers see" name="reason" required autofocus/>
    <footer>
      <button type="button" on.click={on.back()}>"Back"</button>
      <button class="primary">"Record conflict"</button>
    </footer>
  </form>
}
