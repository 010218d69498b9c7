// The dialog in which an officer records outside knowledge, from a person's page or a matter's.
import calls
import icons { Icon }
import locale
import time
import widgets/dialog { Dialog }
import widgets/toasts
import ../../src/labels { MatterLabel, PersonLabel }
import ../../src/matters
import ../../src/outside { Forecast, Since }
import ../../src/people { Person }
import ../../src/rows { Reason }
import ./layout { Field, PrivateForm }
import ./pickers { MatterPicker, PersonPicker }
import ./preview_panel { Closures }
import ./wording

// The page gives one of the two, and the officer picks the other.
pub view RecordOutsideButton(person: PersonLabel? = none, matter: MatterLabel? = none) {
  var is_recording = false

  <button on.click={@is_recording = true}>
    <Icon name={icons.ear}/>"Record outside knowledge"
  </button>
  if @is_recording {
    <OutsideDialog person={person} matter={matter} on.close={@is_recording = false}/>
  }
}

view OutsideDialog(person: PersonLabel?, matter: MatterLabel?, on.close) {
  var picked: (PersonLabel, MatterLabel)? = none

  <Dialog aria-label="Record outside knowledge" class="stack" on.close={on.close()}>
    <h2>"Record outside knowledge"</h2>
    if @picked is some((who, what)) {
      <OutsideForm person={who} matter={what} on.back={@picked = none} on.close={on.close()}/>
    } else {
      if person is some(who) {
        <p>"Which matter's secrets does {who.name} know?"</p>
        <AnyMatter on.pick={@picked = (who, value)} on.close={on.close()}/>
      } else if matter is some(what) {
        <p>"Who knows the secrets of “{what.title}”?"</p>
        <Anyone on.pick={@picked = (value, what)} on.close={on.close()}/>
      }
      <div class="row"><button class="end" on.click={on.close()}>"Cancel"</button></div>
    }
  </Dialog>
}

view AnyMatter(on.pick: MatterLabel, on.close) {
  live listed = Server.matters.list()

  <MatterPicker
    label="Matter"
    matters={(@listed else []).map(it => it.matter)}
    on.pick={on.pick(value)}
    on.close={on.close()}
  />
}

view Anyone(on.pick: PersonLabel, on.close) {
  live everyone = Server.people.list()

  <PersonPicker
    people={by_name(@everyone else [])}
    on.pick={on.pick(PersonLabel { id: value.id, name: value.name })}
    on.close={on.close()}
  />
}

fn by_name(take people: List<Person>) -> List<Person> {
  locale.sort_by(edit people, it => it.name)
  people
}

view OutsideForm(person: PersonLabel, matter: MatterLabel, on.back, on.close) {
  live forecast = Server.outside.forecast(person.id, matter.id)

  // allow(unchecked-edit): the fields start blank, and a record replaces nothing.
  <PrivateForm
    id="outside-knowledge"
    on.submit={
      await record(person, matter.id, form)
      on.close()
    }
  >
    <p>
      <strong>{person.name}</strong>
      " knows the secrets of "
      <strong>{matter.title}</strong>
      " ({matter.client})."
    </p>
    if @forecast?.known_since is some(day) {
      <p class="alert">
        "That's already on record since {locale.date(day)}. You can add an earlier day."
      </p>
    }
    <Field label="Known since" name="day" type="date" required autofocus/>
    <Field label="Reason, which only officers see" name="reason" required/>
    if @forecast is some(forecast) { <Consequences forecast={forecast}/> }
    <footer>
      <button type="button" on.click={on.back()}>"Back"</button>
      <button class="primary" disabled={@forecast is none}>"Record for good"</button>
    </footer>
  </PrivateForm>
}

view Consequences(forecast: Forecast) {
  live name = forecast.preview.lawyer.name
  live title = forecast.preview.matter.title

  // The gravest come first, since the list of what closes can run off the screen.
  if not forecast.blocks.is_empty() {
    <p class="alert danger">
      "{@name} will be blocked from “{@title}” and from {wording.titles(forecast.blocks)}, knowing both sides."
    </p>
  } else if not forecast.already_blocked.is_empty() {
    <p class="alert warning">
      "{@name} is already blocked from “{@title}” and from {wording.titles(forecast.already_blocked)}."
    </p>
  } else {
    <p class="muted">"It doesn't block them."</p>
  }
  if not (forecast.blocks + forecast.already_blocked).is_empty() {
    <p class="alert danger">
      "Any note that {@name} wrote or edited on either side once they knew the other will be withheld from its team."
    </p>
  }
  <p><strong>"This can't be undone."</strong></p>
  <Closures preview={forecast.preview} if_assigned="{@name}'s assignment to it will stop."/>
  if not forecast.preview.closures.any(it => it.loses_place) {
    <p class="muted">"This stops none of their assignments."</p>
  }
}

fn record(person: PersonLabel, id: Int, day: time.Date, reason: Reason) {
  starts_at = locale.moment_at(day, time.TimeOfDay.from_ms_since_midnight(0))
    else fail calls.invalid("This browser doesn't know your time zone.", field: "day")
  blocks = await Server.outside.record(person.id, id, Since { day, starts_at }, reason)
  if blocks.is_empty() {
    toasts.show("The outside knowledge has been recorded.", kind: :success)
  } else {
    toasts.show(
      "The outside knowledge has been recorded. It blocks {person.name}, who also knows {wording.titles(blocks)}.",
      kind: :warning,
      duration: 0s,
    )
  }
}
