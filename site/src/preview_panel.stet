// What an assignment would close and who would remain, with the button that makes it.
import calls
import router
import widgets/toasts
import ../../src/preview { Closure, Preview }
import ../../src/staffing { Receipt }
import ./parts { MatterName, NameGroup }
import ./wording

pub view PreviewPanel(preview: Preview, receipt: Receipt) {
  live decision = calls.deciding_on(receipt)
  live name = preview.lawyer.name

  <div class="card stack" id="preview">
    <h2>"If {@name} opens these notes"</h2>
    <Closures
      preview={preview}
      if_assigned="{@name} is assigned here too, and will keep only the side that they open first."
    />
    <button class="primary" on.click={await assign(@name, @decision.seen)}>"Assign {@name}"</button>
    <small class="muted">
      if preview.has_read {
        "They've read these notes before, and will have them again at once."
      } else {
        "Until they open the notes, you can withdraw them and leave no mark."
      }
    </small>
  </div>
}

fn assign(name: Text, seen: calls.Seen<Receipt>) {
  await Server.staffing.assign(seen)
  toasts.show("{name} has been assigned.", kind: :success)
  router.push("/matters/{seen.value.matter_id}")
}

// `if_assigned` is the warning for a matter that they're assigned to.
pub view Closures(preview: Preview, if_assigned: Str) {
  if preview.closures.is_empty() {
    <p>"No more matters would close to them."</p>
  } else {
    <p>
      <strong>{preview.closures.size.with_noun("matter", "matters")}</strong>
      " would close to them, permanently."
    </p>
  }
  for closure in preview.closures key closure.matter.id {
    if closure.is_archived {
      <ArchivedClosure closure={closure}/>
    } else {
      <ClosureCard closure={closure} if_assigned={if_assigned}/>
    }
  }
  if not preview.already_closed.is_empty() {
    <p class="muted">"Already closed to them: {wording.titles(preview.already_closed)}."</p>
  }
}

// Nobody needs to remain for a matter that's finished.
view ArchivedClosure(closure: Closure) {
  <div class="closure">
    <div class="row">
      <MatterName matter={closure.matter}/><span class="badge end">"Archived"</span>
    </div>
  </div>
}

view ClosureCard(closure: Closure, if_assigned: Str) {
  live remaining = closure.on_team.size + closure.free.size
  live is_short = @remaining < closure.lawyers_needed

  <div class="closure">
    <div class="row">
      <MatterName matter={closure.matter}/>
      <span class="badge end" class.danger={@is_short} class.success={not @is_short}>
        "{@remaining} would remain · needs {closure.lawyers_needed}"
      </span>
    </div>
    <dl class="name-groups">
      <NameGroup label="On its team" people={closure.on_team}/>
      <NameGroup label="Could join" people={closure.free}/>
      <NameGroup label="At risk" people={closure.at_risk}/>
    </dl>
    if not closure.at_risk.is_empty() {
      <small class="muted">
        "Those at risk aren't counted. They're assigned to an opposing matter, and could open it at any time."
      </small>
    }
    if closure.loses_place {
      <p class="alert warning">{if_assigned}</p>
    }
    if @is_short {
      <p class="alert danger">"Too few lawyers would remain to staff it."</p>
    }
  </div>
}
