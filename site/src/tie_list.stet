// People and where they stand with matters, with a button to withdraw each assignment.
import calls
import widgets/dialog
import widgets/toasts
import ../../src/staffing { Place }
import ../../src/ties { Tie }
import ./parts { StandingBadge, Subject, SubjectRow }
import ./wording

pub view TieList(subject: Subject, ties: [Tie], empty: Str, ...ul) {
  if ties.is_empty() { <p class="empty">{empty}</p> }
  <ul class="list ties" ...>
    for tie in ties key (tie.lawyer.id, tie.matter.id) {
      <SubjectRow subject={subject} person={tie.lawyer} matter={tie.matter}>
        view details() { <small>{explanation(tie)}</small> }
        <span class="row">
          if not tie.is_practicing {
            // Outside knowledge can tie someone to a matter who has never been a lawyer here.
            has_practiced =
              tie.place is not none or tie.read_at is not none or not tie.read_against.is_empty()
            <span class="badge">
              if has_practiced { "No longer practicing" } else { "Not practicing" }
            </span>
          }
          <StandingBadge standing={tie.standing}/>
          if tie.place is some(place) { <WithdrawButton tie={tie} place={place}/> }
        </span>
      </SubjectRow>
    }
  </ul>
}

fn explanation(tie: Tie) -> Text {
  if tie.standing is :walled | :blocked { return why_closed(tie) }
  if tie.read_at is some(at) { return "Opened {wording.day(at)}" }
  if tie.place is some(place) { "Assigned {wording.day(place.assigned_at)}" } else { "" }
}

fn why_closed(tie: Tie) -> Text {
  Tie { standing, read_at, read_against, outside_against, .. } = tie
  if wording.cause_of(standing, read_at, read_against, outside_against).is_all_reading {
    opposing = wording.titles(read_against)
    return if standing is :blocked { "Read both this and {opposing}" } else { "Read {opposing}" }
  }

  grounds = wording.grounds(read_against, outside_against)
  if standing is :walled { return "Has {grounds}" }
  "Has {if read_at is none { "had outside knowledge of" } else { "read" }} this, and {grounds}"
}

pub view WithdrawButton(tie: Tie, place: Place) {
  live decision = calls.deciding_on(place)

  action withdraw() {
    skip if running

    (name, title) = (copy tie.lawyer.name, copy tie.matter.title)
    detail = if place.is_read {
      "They've read its notes, so any matter that opposes it stays closed to them."
    } else {
      "They haven't opened its notes, so this assignment will leave no mark."
    }

    if await dialog.confirm("Withdraw {name} from “{title}”?", detail, accept: "Withdraw") {
      await Server.staffing.withdraw(@decision.seen)
      toasts.show("{name} has been withdrawn.")
    }
  }

  <button
    class="small"
    aria-label="Withdraw {tie.lawyer.name} from {tie.matter.title}"
    on.click={withdraw()}
  >
    "Withdraw"
  </button>
}
