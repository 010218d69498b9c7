// Plays random histories on the server and on a plain model of the brief, and compares them.
import calls { Edit, Seen }
import random
import time
import extra/data_table { Query }
import server/scenarios { TestClient, kill, move_clock, start }
import ./account { signed_in }
import ./archive { Filing }
import ./conflicts
import ./desk
import ./firm { Colleague, Firm, bid }
import ./labels { PersonLabel }
import ./latest
import ./main { play }
import ./matters
import ./notes
import ./overview
import ./outside
import ./people
import ./preview { Preview }
import ./roles { Role }
import ./rows { NoteText, UserName }
import ./staffing { Receipt }
import ./state { Standing }
import ./ties
import ./trail

// Di has been invited, and never signs in.
type Who = ann | bo | cy | di

table Case | title: Str {
  first    | "Takeover bid"
  second   | "Bid defense"
  third    | "Dock lease"
}

table Since | days_ago: Int {
  tomorrow  | -1
  today     | 0
  yesterday | 1
  last_week | 7
}

type Step =
  | assign(Who, Case)
  | open(Who, Case)
  | assign_and_open(Who, Case)  // Without this, few histories would get as far as a wall.
  | withdraw(Who, Case)
  | oppose(Case, Case)
  | retract(Case, Case)
  | preview(Who, Case)  // The officer leaves this on a second screen.
  | assign_as_previewed
  | archive(Case)
  | press_archive(Case)  // The officer leaves its question on a second screen.
  | confirm_archive
  | restore(Case)
  | set_disabled(Who, Bool)
  | set_officer(Who, Bool)
  | invite_anew(Who)  // Cancels their invitation, and invites someone else in their place.
  | invite_again(Who, is_same_name: Bool, is_officer: Bool)
  | add_note(Who, Case)
  | edit_note(Who, Case)  // These two go for the matter's oldest note, whoever wrote it.
  | delete_note(Who, Case)
  | record(Who, Case, Since)  // Outside knowledge.
  | acknowledge(Who, Case)
  | next_day
  | restart

// ## The model

// `knew` is what its author had opened when they last wrote or edited it, which was on `day`.
data ModelNote {
  case: Case,
  author: Who,
  text: Text,
  knew: List<Case>,
  day: Int,
  is_edited: Bool = false,
}

data Shown { who: Who, case: Case, lines: List<Text> }

// Each lawyer on a matter's team, and whether they had opened it.
data Pressed { case: Case, is_archived: Bool, team: List<(Text, Bool)> }

type Model {
  assigned: Set<(Who, Case)> = Set(),
  opened: Set<(Who, Case)> = Set(),
  outside: Map<(Who, Case), Int> = Map(),  // The earliest day, in the order first recorded.
  acknowledged: Set<(Who, Case)> = Set(),
  today: Int = 0,
  opposed: List<(Case, Case)> = [],
  archived: Set<Case> = Set(),
  disabled: Set<Who> = Set(),
  officers: Set<Who> = Set(),
  invitations: Int = 1,
  notes: List<ModelNote> = [],  // oldest first
  drafts: Int = 0,              // This makes each note's text different.
  previewed: Shown? = none,
  pressed: Pressed? = none,
  trail: List<Text> = first_entries(),
}

fn first_entries() -> List<Text> {
  var entries: List<Text> = ["Admin: Invited Olga (olga@example.com) as a conflicts officer"]
  for name in ["Ann", "Bo", "Cy"] { entries.push("Admin: Invited {addressee(name)} as a lawyer") }
  for case in Case.all { entries.push("Olga: Listed {cite(case)}") }
  entries + ["Olga: Invited Di1 (di1@example.com) as a lawyer"]
}

fn addressee(name: Str) -> Text { "{name} ({name.lower_ascii()}@example.com)" }

fn number(case: Case) -> Int { bid + Int(case) }

fn cite(case: Case) -> Text { "“{case.title}” ({number(case)})" }

fn date(day: Int) -> time.Date {
  time.Date.of(2027, 3, 1)?.plus_days(day) else panic("that's near")
}

fn Model.name(self, who: Who) -> Text {
  match who {
    :ann => "Ann"
    :bo => "Bo"
    :cy => "Cy"
    :di => "Di{@invitations}"
  }
}

fn Model.draft(self) -> Text { "Draft {@drafts}" }

fn Model.are_opposed(self, one: Case, other: Case) -> Bool {
  @opposed.has((one, other)) or @opposed.has((other, one))
}

fn Model.knows(self, who: Who, case: Case) -> Bool {
  @opened.has((who, case)) or @outside.has((who, case))
}

// Each conflict whose two sides someone knows.
fn Model.blocks(self, who: Who) -> List<(Case, Case)> {
  @opposed
    .filter(it => @knows(who, it.0) and @knows(who, it.1))
    .sorted_by(it => (number(it.0), number(it.1)))
}

fn Model.log_block(edit self, who: Who, one: Case, other: Case) {
  opened = [one, other].filter(it => @opened.has((who, it)))
  how = match opened {
    [] => "outside knowledge of both {cite(one)} and {cite(other)}"
    [only] =>
      "read {cite(only)} and had outside knowledge of {cite(if only == one { other } else { one })}"
    else => "read both {cite(one)} and {cite(other)}"
  }

  @trail.push("Olga: Blocked {@name(who)}, who had {how}")
}

fn Model.is_closed(self, who: Who, case: Case) -> Bool {
  Case.all.any(other => @knows(who, other) and @are_opposed(case, other))
}

fn Model.is_practicing(self, who: Who) -> Bool { not @disabled.has(who) and not @officers.has(who) }

fn Model.may_assign(self, who: Who, case: Case) -> Bool {
  @is_practicing(who)
    and not @archived.has(case)
    and not @is_closed(who, case)
    and not @assigned.has((who, case))
}

fn Model.may_open(self, who: Who, case: Case) -> Bool {
  who is not :di
    and @is_practicing(who)
    and @assigned.has((who, case))
    and not @is_closed(who, case)
}

fn Model.shows_notes(self, who: Who, case: Case) -> Bool {
  @may_open(who, case) and @opened.has((who, case))
}

fn Model.known_to(self, who: Who) -> List<Case> { Case.all.filter(it => @opened.has((who, it))) }

fn Model.shown_text(self, note: ModelNote) -> Text {
  knew = note.knew
    + Case.all.filter(it => @outside.get((note.author, it)) is some(day) and day <= note.day)
  if knew.any(other => @are_opposed(note.case, other)) { "withheld" } else { note.text }
}

// Every draft is short, and on one line.
fn Model.latest_note(self, case: Case) -> (Text, Text, Bool)? {
  note = try @notes.last_where(it => it.case == case)
  text = @shown_text(note)
  (@name(note.author), text, note.is_edited and text != "withheld")
}

fn Model.standing(self, who: Who, case: Case) -> Standing {
  (is_assigned, has_read) = (@assigned.has((who, case)), @opened.has((who, case)))
  if @is_closed(who, case) {
    return if @knows(who, case) { :blocked } else { :walled }
  }

  if has_read {
    return if is_assigned { :working } else { :left }
  }

  if is_assigned { :assigned } else if @knows(who, case) { :outside } else { :free }
}

// This finds out what opening a matter would do by doing it.
fn Model.after_opening(self, who: Who, case: Case) -> Model {
  var later = copy self
  later.opened.add((who, case))
  later
}

fn Model.preview(self, who: Who, case: Case) -> List<Text> {
  later = @after_opening(who, case)
  var lines: List<Text> = ["{@name(who)} for {case.title}, returning: {@opened.has((who, case))}"]
  for other in Case.all.filter(it => later.is_closed(who, it) and not @is_closed(who, it)) {
    var on_team = List<Text>(), free = List<Text>(), at_risk = List<Text>()
    for colleague in Who.all.filter(it => @is_practicing(it) and not later.is_closed(it, other)) {
      could_lose_it = Case.all.any(waiting => {
        @standing(colleague, waiting) is :assigned
          and @after_opening(colleague, waiting).is_closed(colleague, other)
      })

      if could_lose_it {
        at_risk.push(@name(colleague))
      } else if @assigned.has((colleague, other)) {
        on_team.push(@name(colleague))
      } else {
        free.push(@name(colleague))
      }
    }

    lines.push(
      "{other.title} closes, archived: {@archived.has(other)}, theirs: {@assigned.has((who, other))}"
    )
    lines.push("team {on_team.join(" ")}, free {free.join(" ")}, at risk {at_risk.join(" ")}")
  }

  for other in Case.all.filter(it => @are_opposed(case, it) and @is_closed(who, it)) {
    lines.push("{other.title} is already closed")
  }

  lines
}

fn Model.press(self, case: Case) -> Pressed {
  team = Who.all.filter(it => @assigned.has((it, case)))
  Pressed {
    case,
    is_archived: @archived.has(case),
    team: team.map(it => (@name(it), @opened.has((it, case)))),
  }
}

// Returns false if the step is refused.
fn Model.apply(edit self, step: Step) -> Bool {
  match step {
    :assign(who, case) => {
      if not @may_assign(who, case) { return false }
      @assigned.add((who, case))
      if @opened.has((who, case)) { @trail.push("Olga: Put {@name(who)} back on {cite(case)}") }
    }
    :open(who, case) => {
      if not @may_open(who, case) { return false }
      if not @opened.has((who, case)) {
        @trail.push("{@name(who)}: Opened {cite(case)}, as assigned by Olga")
      }

      @opened.add((who, case))
    }
    :assign_and_open(who, case) => return @apply(:assign(who, case)) and @apply(:open(who, case))
    :withdraw(who, case) => {
      if not @assigned.has((who, case)) { return false }
      @assigned.retain(it => it != (who, case))
      if @opened.has((who, case)) { @trail.push("Olga: Withdrew {@name(who)} from {cite(case)}") }
    }
    :oppose(one, other) => {
      if one == other or @are_opposed(one, other) { return false }
      @opposed.push((one, other))
      @trail.push(
        "Olga: Recorded that {cite(one)} opposes {cite(other)}: They're on opposite sides."
      )
      for who in Who.all.filter(it => @knows(it, one) and @knows(it, other)) {
        @log_block(who, one, other)
      }
    }
    :retract(one, other) => {
      if not @are_opposed(one, other) or Who.all.any(it => @knows(it, one) or @knows(it, other)) {
        return false
      }

      sides = if @opposed.has((one, other)) { (one, other) } else { (other, one) }
      @opposed.retain(it => it != sides)
      @trail.push("Olga: Retracted the conflict between {cite(sides.0)} and {cite(sides.1)}")
    }
    :preview(who, case) => {
      if not @may_assign(who, case) { return false }
      @previewed = Shown { who, case, lines: @preview(who, case) }
    }
    :assign_as_previewed => {
      Shown { who, case, lines } = copy @previewed else return false
      return lines == @preview(who, case) and @apply(:assign(who, case))
    }
    :archive(case) => if not @archived.has(case) {
      for who in Who.all { _ = @apply(:withdraw(who, case)) }
      @archived.add(case)
      @trail.push("Olga: Archived {cite(case)}")
    }
    :press_archive(case) => @pressed = @press(case)
    :confirm_archive => {
      pressed = copy @pressed else return false
      return pressed == @press(pressed.case) and @apply(:archive(pressed.case))
    }
    :restore(case) => if @archived.has(case) {
      @archived.retain(it => it != case)
      @trail.push("Olga: Restored {cite(case)}")
    }
    :set_disabled(who, is_disabled) => if is_disabled and not @disabled.has(who) {
      @disabled.add(who)
      @trail.push("Admin: Disabled {@name(who)}")
    } else if not is_disabled and @disabled.has(who) {
      @disabled.retain(it => it != who)
      @trail.push("Admin: Enabled {@name(who)}")
    }
    :set_officer(who, is_officer) => if is_officer and not @officers.has(who) {
      @officers.add(who)
      @trail.push("Admin: Changed {@name(who)}'s role from lawyer to conflicts officer")
    } else if not is_officer and @officers.has(who) {
      @officers.retain(it => it != who)
      @trail.push("Admin: Changed {@name(who)}'s role from conflicts officer to lawyer")
    }
    :invite_anew(who) => {
      if who is not :di or Case.all.any(it => @knows(who, it)) { return false }
      @assigned.retain(it => it.0 != who)
      @disabled.retain(it => it != who)
      @officers.retain(it => it != who)
      @trail.push("Admin: Canceled the invitation of {addressee(@name(who))}")
      @invitations += 1
      @trail.push("Olga: Invited {addressee(@name(who))} as a lawyer")
    }
    :invite_again(who, is_same_name, is_officer) => {
      if who is not :di or @disabled.has(who) or not is_same_name { return false }
      return @apply(:set_officer(who, is_officer))
    }
    :add_note(who, case) => {
      if not @shows_notes(who, case) { return false }
      @drafts += 1
      @notes.push(ModelNote {
        case,
        author: who,
        text: @draft(),
        knew: @known_to(who),
        day: @today,
      })
    }
    :edit_note(who, case) => {
      at = @oldest_note_if_theirs(who, case) else return false
      @drafts += 1
      @notes[at].text = @draft()
      @notes[at].knew = @known_to(who)
      @notes[at].day = @today
      @notes[at].is_edited = true
    }
    :delete_note(who, case) => @notes.remove(@oldest_note_if_theirs(who, case) else return false)
    :record(who, case, since) => {
      day = @today - since.days_ago
      if day > @today or (@outside.get((who, case)) is some(earliest) and earliest <= day) {
        return false
      }

      earlier_blocks = @blocks(who)
      @outside[(who, case)] = day
      time.Date { year, month, day: of_month } = date(day)
      @trail.push(
        "Olga: Recorded that {@name(who)} has had outside knowledge of {cite(case)} since {time.month_names[month - 1]} {of_month}, {year}: Old firm"
      )
      for (one, other) in @blocks(who).filter(it => not earlier_blocks.has(it)) {
        @log_block(who, one, other)
      }
    }
    :acknowledge(who, case) => {
      if who is :di or @disabled.has(who) or not @outside.has((who, case)) { return false }
      if not @acknowledged.has((who, case)) {
        @trail.push(
          "{@name(who)}: Acknowledged that they won't share what they know of {cite(case)}"
        )
      }

      @acknowledged.add((who, case))
    }
    :next_day => @today += 1
    :restart => {}
  }

  true
}

fn Model.oldest_note_if_theirs(self, who: Who, case: Case) -> Int? {
  at = try @notes.find_where(it => it.case == case)
  if @shows_notes(who, case) and @notes[at].author == who { at } else { none }
}

// ## The server

type Office {
  firm: Firm,
  admin: TestClient,
  lawyers: List<Colleague>,
  receipt: Receipt? = none,
  filing: Filing? = none,
}

fn Office.new() -> Office {
  firm = Firm()
  lawyers: List<Colleague> = [copy firm.ann, copy firm.bo, copy firm.cy, firm.invite("Di1")]
  Office { firm, admin: signed_in("admin"), lawyers }
}

fn Office.lawyer(self, who: Who) -> Colleague { @lawyers[Int(who)] }

// `model` has already taken the step, and supplies the new names and texts.
fn Office.send(edit self, step: Step, model: Model) {
  text = NoteText.of(model.draft()) else panic("that's short enough")
  match step {
    :assign(who, case) => @firm.assign(@lawyer(who), number(case))
    :open(who, case) => @lawyer(who).open(number(case))
    :assign_and_open(who, case) => @firm.put_to_work(@lawyer(who), number(case))
    :withdraw(who, case) => @firm.withdraw(@lawyer(who), number(case))
    :oppose(one, other) => @firm.oppose(number(one), number(other))
    :retract(one, other) => {
      walls = @firm.olga.send(Server.conflicts.around(number(one)))
      wall = walls.first_where(it => it.far.matter.id == number(other)) else fail calls.not_found()
      @firm.olga.send(Server.conflicts.retract(Seen.of(wall.conflict)))
    }
    :preview(who, case) => @receipt = @firm.receipt(@lawyer(who), number(case))
    :assign_as_previewed =>
      @firm.olga.send(Server.staffing.assign(Seen.of(@receipt else fail calls.not_found())))
    :archive(case) => @firm.archive(number(case))
    :press_archive(case) => @filing = @firm.olga.send(Server.matters.one(number(case))).filing
    :confirm_archive =>
      @firm.olga.send(Server.archive.put_away(Seen.of(@filing else fail calls.not_found())))
    :restore(case) => @firm.olga.send(Server.archive.restore(number(case)))
    :set_disabled(who, is_disabled) => {
      @admin.send(Server.people.set_disabled(@lawyer(who).id, is_disabled))
      if not is_disabled and who is not :di { @lawyers[Int(who)].client = signed_in(who.name) }
    }
    :set_officer(who, is_officer) => @admin.send(
      Server.people.set_role(@lawyer(who).id, if is_officer { :officer } else { :lawyer })
    )
    :invite_anew(who) => {
      @admin.send(Server.people.withdraw(@lawyer(who).id))
      @lawyers[Int(who)] =
        @firm.invite(UserName.of(model.name(who)) else panic("that's short enough"))
    }
    :invite_again(who, is_same_name, is_officer) => {
      login = model.name(who).lower_ascii()
      name = UserName.of(if is_same_name { " {login}." } else { "Eve" })
        else panic("that's short enough")
      role: Role = if is_officer { :officer } else { :lawyer }
      @admin.send(Server.people.invite(name, "{login}@example.com", role))
    }
    :add_note(who, case) => @lawyer(who).client.send(Server.notes.add(number(case), text))
    :edit_note(who, case) => {
      note = @oldest_note(case, model)
      _ = @lawyer(who).client
        .send(Server.notes.update(number(case), note.id, Edit.of(note.text, text)))
    }
    :delete_note(who, case) =>
      @lawyer(who).client.send(Server.notes.delete(Seen.of(@oldest_note(case, model))))
    :record(who, case, since) => {
      foretold = @firm.olga.send(Server.outside.forecast(@lawyer(who).id, number(case))).blocks
      day = "{date(model.today - since.days_ago)}"
      blocks = @firm.record(@lawyer(who), number(case), day: day)
      expect blocks == foretold.map(it => it.id)
      scenarios.wait(1s)  // so that no two records are made at the same moment
    }
    :acknowledge(who, case) => @lawyer(who).client.send(Server.desk.acknowledge(number(case)))
    :next_day => {
      move_clock(24h)

      // A session only lasts 30 days, so everyone who can signs in each morning.
      (@admin, @firm.olga) = (signed_in("admin"), signed_in("olga"))
      for who in [Who.ann, :bo, :cy] {
        if not model.disabled.has(who) { @lawyers[Int(who)].client = signed_in(who.name) }
      }
    }
    :restart => {
      kill()
      start([])
    }
  }
}

// Any reader will do, so that someone who has no access still gets to try the edit.
fn Office.oldest_note(self, case: Case, model: Model) -> notes.Written {
  reader = Who.all.first_where(who => model.shows_notes(who, case)) else fail calls.not_found()
  listed = @lawyer(reader).client.send(Server.notes.list(number(case)))
  oldest = listed.last() else fail calls.not_found()
  copy oldest.note else notes.Written { matter_id: number(case), id: oldest.id, text: "A guess" }
}

// ## Comparing them

fn names(lawyers: [PersonLabel]) -> Text { lawyers.map(it => it.name).join(" ") }

fn lines_of(shown: Preview) -> List<Text> {
  var lines: List<Text> = [
    "{shown.lawyer.name} for {shown.matter.title}, returning: {shown.has_read}",
  ]
  for it in shown.closures.sorted_by(closure => closure.matter.id) {
    lines.push("{it.matter.title} closes, archived: {it.is_archived}, theirs: {it.loses_place}")
    lines.push("team {names(it.on_team)}, free {names(it.free)}, at risk {names(it.at_risk)}")
  }

  lines + shown.already_closed.sorted_by(it => it.id).map(it => "{it.title} is already closed")
}

fn is_refusal(error: calls.CallError) -> Bool { error.kind is :forbidden | :invalid | :not_found }

fn Office.compare_notes(self, model: Model) {
  for who in [Who.ann, :bo, :cy] {
    for case in Case.all {
      listing = Server.notes.list(number(case))
      if model.shows_notes(who, case) {
        expect @lawyer(who).client
            .send(listing)
            .map(it => "{it.author}: {it.note?.text else "withheld"}")
            .reversed()
          == model.notes
            .filter(it => it.case == case)
            .map(it => "{model.name(it.author)}: {model.shown_text(it)}")
      } else {
        expect @lawyer(who).client.send(listing) fails e
          and if model.disabled.has(who) { e.kind is :signed_out } else { is_refusal(e) }
      }
    }
  }
}

fn Office.compare_tiles(self, model: Model) {
  for who in [Who.ann, :bo, :cy] {
    if model.disabled.has(who) {
      expect @lawyer(who).client.send(Server.latest.mine()) fails e and e.kind is :signed_out
      continue
    }

    expect @lawyer(who).client.send(Server.latest.mine()).map(tile => {
      (
        tile.matter_id,
        tile.note.map(it => (it.author, Text(it.excerpt else "withheld"), it.is_edited)),
      )
    })
      == Case.all
        .filter(it => model.shows_notes(who, it))
        .map(it => (number(it), model.latest_note(it)))
  }
}

fn Office.compare_officers_screens(self, model: Model) {
  for case in Case.all {
    tied = @firm.olga.send(Server.ties.of_matter(number(case)))
    expect tied.map(it => (it.lawyer.name, it.standing, it.is_practicing, it.place is not none))
      == Who.all.filter(who => model.standing(who, case) is not :free).map(who => {
        (
          model.name(who),
          model.standing(who, case),
          model.is_practicing(who),
          model.assigned.has((who, case)),
        )
      })

    for who in Who.all {
      if model.may_assign(who, case) {
        expect lines_of(@firm.propose(@lawyer(who), number(case)).0) == model.preview(who, case)
      } else {
        expect @firm.propose(@lawyer(who), number(case)) fails e and e.kind is :invalid
      }

      forecast = @firm.olga.send(Server.outside.forecast(@lawyer(who).id, number(case)))
      expect lines_of(forecast.preview) == model.preview(who, case)
      (was, will_be) = (model.blocks(who), model.after_opening(who, case).blocks(who))
      expect forecast.blocks.size == will_be.size - was.size
      expect forecast.already_blocked.size == was.count(it => it.0 == case or it.1 == case)
    }
  }

  expect @firm.olga.send(Server.overview.get()).awaited.map(it => (it.lawyer.name, it.matter.id))
    == model.outside.keys()
      .filter(it => model.is_practicing(it.0) and not model.acknowledged.has(it))
      .map(it => (model.name(it.0), number(it.1)))

  page = @firm.olga.send(Server.trail.page(Query {}))
  expect page.total == model.trail.size
  expect page.rows.map(it => "{it.actor}: {it.text}")
    == model.trail.reversed()[..min(page.total, 25)]
}

fn cannot_sign_in(model: Model, step: Step) -> Bool {
  match step {
    :open(who, _)
      | :assign_and_open(who, _)
      | :add_note(who, _)
      | :edit_note(who, _)
      | :acknowledge(who, _)
      | :delete_note(who, _) => who is :di or model.disabled.has(who)
    else => false
  }
}

fn compare(steps: [Step]) {
  play(() => {
    var office = Office(), model = Model {}
    for done, step in steps {
      if model.apply(step) {
        office.send(step, model)
      } else {
        expect office.send(step, model) fails e
          and (is_refusal(e) or (e.kind is :signed_out and cannot_sign_in(model, step)))
      }

      office.compare_notes(model)
      office.compare_tiles(model)
      if done % 5 == 4 { office.compare_officers_screens(model) }
    }

    office.compare_officers_screens(model)
  })
}

test "the server accepts, shows and previews what the model does" (steps: List<Step>)
    with scenarios {
  set_time_limit(5m)
  compare(steps)
}

test "it still does after more days than a session lasts" with scenarios {
  set_time_limit(2m)
  compare([Step.assign_and_open(:ann, :first)] + List.filled(31, Step.next_day))
}

// Most generated steps are refused, so those histories seldom get far. These ones leave out most of
// the steps that would be.
test "it still does after a long, busy history" (seed: u64) with scenarios {
  set_time_limit(5m)
  var rng = random.new(seed), model = Model {}, steps = List<Step>()
  while steps.size < 50 {
    step = draw(edit rng)
    var later = copy model
    is_accepted = later.apply(step)
    if is_accepted or rng.below(8) == 0 {
      steps.push(step)
      model = later
    }
  }

  compare(steps)
}

// Few of those histories block an author whose team is still reading. In these, Ann works her way
// through the matters, Bo and Cy stay on one each, and the conflicts come last.
test "it withholds the notes that the model does, in whatever order they were written" (seed: u64)
    with scenarios {
  set_time_limit(5m)
  var rng = random.new(seed)
  var steps: List<Step> = [:assign_and_open(:bo, :first), :assign_and_open(:cy, :second)]
  var cases: List<Case> = [:first, :second, :third]
  rng.shuffle(edit cases)
  for done, opened in cases {
    steps.push(:assign_and_open(:ann, opened))
    for _ in 1..=3 {
      (who, case) = (if rng.below(5) == 0 { Who.bo } else { :ann }, cases[rng.below(done + 1)])
      steps.push(if rng.below(3) == 0 { :edit_note(who, case) } else { :add_note(who, case) })
    }
  }

  var conflicts: List<Step> = [
    :oppose(:first, :second), :oppose(:second, :third), :oppose(:third, :first),
  ]
  rng.shuffle(edit conflicts)
  compare(steps + conflicts + [:restart])
}

// In these, Ann and Bo write in the first matter for some days, and what they knew comes out later.
test "it withholds the notes that the model does, whenever outside knowledge is recorded" (
  seed: u64,
) with scenarios {
  set_time_limit(5m)
  var rng = random.new(seed), steps = List<Step>()
  for who in [Who.ann, :bo, :cy] { steps.push(:assign_and_open(who, :first)) }
  for _ in 1..=12 {
    (who, case, since) = (Who.all[rng.below(2)], Case.all[rng.below(3)], Since.all[rng.below(3)])
    steps.push(match rng.below(8) {
      0..=2 => :add_note(who, :first)
      3 => :edit_note(who, :first)
      4..=5 => :next_day
      else => :record(who, case, since)
    })
  }

  var facts: List<Step> = [
    :oppose(:first, :second), :oppose(:third, :first), :record(:ann, :second, :today),
    :record(:ann, :second, :yesterday),
  ]
  rng.shuffle(edit facts)
  compare(steps + facts + [:restart])
}

// In these, the lawyers work on the matters while the officer is asked about archiving the first.
test "it stops the archivings that the model does" (seed: u64) with scenarios {
  set_time_limit(5m)
  var rng = random.new(seed), steps: List<Step> = [:assign(:ann, :first), :assign(:bo, :first)]
  for _ in 1..=4 {
    (who, case) = (Who.all[rng.below(2)], Case.all[rng.below(2)])
    steps.push(match rng.below(4) {
      0 => :open(who, :first)
      1 => :add_note(who, :first)
      2 => :assign_and_open(who, case)
      else => :record(who, case, :today)
    })
  }

  steps.insert(2 + rng.below(4), :press_archive(:first))
  compare(steps + [:confirm_archive, :press_archive(:first), :confirm_archive])
}

fn draw(edit rng: random.Rng) -> Step {
  (who, case, other) = (Who.all[rng.below(4)], Case.all[rng.below(3)], Case.all[rng.below(3)])
  match rng.below(63) {
    0..=4 => :assign(who, case)
    5..=7 => :open(who, case)
    8..=12 => :assign_and_open(who, case)
    13..=15 => :withdraw(who, case)
    16..=17 => :oppose(case, other)
    18..=19 => :retract(case, other)
    20..=22 => :preview(who, case)
    23..=26 => :assign_as_previewed
    27 => :archive(case)
    28..=29 => :restore(case)
    30..=31 => :set_disabled(who, rng.below(3) == 0)
    32..=33 => :set_officer(who, rng.below(3) == 0)
    34 => :invite_anew(who)
    35..=39 => :add_note(who, case)
    40..=44 => :edit_note(who, case)
    45..=48 => :delete_note(who, case)
    49..=51 => :invite_again(who, rng.below(3) > 0, rng.below(3) == 0)
    52..=54 => :record(who, case, Since.all[rng.below(4)])
    55..=56 => :acknowledge(who, case)
    57 => :next_day
    58..=59 => :press_archive(case)
    60..=61 => :confirm_archive
    else => :restart
  }
}
