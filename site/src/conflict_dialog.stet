// The dialog in which an officer records that another matter opposes this one.
import text_search
import widgets/combobox { Listbox }
import widgets/dialog { Dialog }
import widgets/toasts
import ../../src/conflicts { Impact }
import ../../src/labels { Lawyer, MatterLabel }
import ./layout { AskBeforeLosing, Field }
import ./wording

const max_suggestions = 50

pub view ConflictDialog(matter: MatterLabel, on.close) {
  var other: MatterLabel? = none

  <Dialog aria-label="Record a conflict" class="stack" on.close={on.close()}>
    <h2>"Record a conflict"</h2>
    if @other is some(other) {
      <ConflictForm matter={matter} other={other} on.back={@other = none} on.close={on.close()}/>
    } else {
      <p>"Which matter opposes “{matter.title}”?"</p>
      <MatterPicker id={matter.id} on.pick={@other = value} on.close={on.close()}/>
      <div class="row"><button class="end" on.click={on.close()}>"Cancel"</button></div>
    }
  </Dialog>
}

view MatterPicker(id: Int, on.pick: MatterLabel, on.close) {
  var search = ""
  live candidates = Server.conflicts.candidates(id)
  live matches = (@candidates else []).filter(
    it => text_search.contains("{it.title} {it.client} {it.id}", @search)
  )
  live hidden = @matches.size - max_suggestions
  live list = combobox.choices(
    @matches[..min(@matches.size, max_suggestions)],
    mode: :always_open,
    on.pick: on.pick(value),
  )

  // Stet warns of lost typing when a field goes, unless its type is "search". Combobox can't be
  // given that type, so this field takes its place.
  <input
    type="search"
    role="combobox"
    aria-label="Opposing matter"
    placeholder="Search by title, client or number"
    autocomplete="off"
    autofocus
    aria-autocomplete="list"
    aria-expanded={@list.is_showing}
    aria-controls={@list.id}
    aria-activedescendant={@list.active_id}
    value={edit @search}
    on.input={@list.start_over()}
    on.keydown={_ = @list.press(event)}
    // The browser would only clear the search.
    on.keydown.escape={on.close()}
  />
  <Listbox list={@list} no_options={if @search.is_empty() { "" } else { "No matches" }}>
    view row(candidate) {
      <span class="two-lines">{candidate.title} <small>{wording.reference(candidate)}</small></span>
    }
  </Listbox>
  if @hidden > 0 {
    <p id="more-matches" class="muted" role="status">
      <span>"{@hidden.with_noun("more matches", "more match")}."</span>
      " Keep typing to narrow the list."
    </p>
  }
}

view ConflictForm(matter: MatterLabel, other: MatterLabel, on.back, on.close) {
  live impact = Server.conflicts.impact_of(matter.id, other.id)

  <form
    id="conflict"
    on.submit={
      blocked = await Server.conflicts.record(matter.id, other.id, form)
      announce(blocked)
      on.close()
    }
  >
    <p>
      <strong>{matter.title}</strong>
      " ({matter.client}) opposes "
      <strong>{other.title}</strong>
      " ({other.client})."
    </p>
    if @impact is some(impact) {
      <Consequences impact={impact} near={matter} far={other}/>
    }
    <Field label="Reason, which only officers see" name="reason" required autofocus/>
    <AskBeforeLosing form_id="conflict"/>
    <footer>
      <button type="button" on.click={on.back()}>"Back"</button>
      <button class="primary">"Record conflict"</button>
    </footer>
  </form>
}

view Consequences(impact: Impact, near: MatterLabel, far: MatterLabel) {
  if not impact.know_both.is_empty() {
    (why, when) = if impact.blocks_by_reading { ("having read", "after opening") } else { ("knowing", "once they knew") }
    <p class="alert danger">
      "{wording.names(impact.know_both)} will be blocked from both matters, {why} both."
    </p>
    <p class="alert danger">
      "Any note that {wording.names(impact.know_both)} wrote or edited in either matter {when} the other will be withheld from its team."
    </p>
  }
  if not impact.know_near.is_empty() {
    <p class="alert warning">"“{far.title}” will close to {wording.names(impact.know_near)}."</p>
  }
  if not impact.know_far.is_empty() {
    <p class="alert warning">"“{near.title}” will close to {wording.names(impact.know_far)}."</p>
  }
  if (impact.know_both + impact.know_near + impact.know_far).is_empty() {
    <p class="muted">"Nobody has read either side. You can retract this until someone does."</p>
  } else {
    <p><strong>"This can't be undone."</strong></p>
  }
}

fn announce(blocked: [Lawyer]) {
  if blocked.is_empty() {
    toasts.show("The conflict has been recorded.", kind: :success)
  } else {
    toasts.show(
      "The conflict has been recorded. It blocks {wording.names(blocked)}.",
      kind: :warning,
      duration: 0s,
    )
  }
}
