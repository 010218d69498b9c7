// These tests break each rule in `State.rules` and `State.invariants` on purpose. The mutations
// never do, so nothing else would notice if a rule were weakened or removed.
import time
import ./rows { OutsideRecord }

const matter = Matter { title: "Merger", client: "Acme", lawyers_needed: 1 }
const archived = Matter { ..matter, is_archived: true }
const conflict = Conflict { reason: "A suit", officer_id: "olga", at: Moment.epoch() }
const assignment = Assignment("olga", Moment.epoch())
const reading = Reading { at: Moment.epoch() }
const entry = Entry { at: Moment.epoch(), actor_id: "olga", event: :listed(1) }

const record = OutsideRecord {
  day: time.date(Moment.epoch()),
  starts_at: Moment.epoch(),
  reason: "Old firm",
  officer_id: "olga",
  at: Moment.epoch(),
}

const known = OutsideKnowledge { earliest: record }

// Matters 2 and 3 each oppose 1, and 4 opposes 5. Ann is assigned to them all, and has read 1.
// Matter 6 has no team, 7 is archived, and Ann has read and left 8. Bo and Cy are lawyers too, and
// Cy is assigned to 4. Ed knows 11 and 13 from outside the app, has acknowledged 13, and is
// assigned to 11, which opposes 12.
fn example() -> State {
  var db = State {}
  for id in ["ann", "bo", "cy", "ed"] {
    db.profiles.insert(id, Profile { name: "Al", is_practicing: true })
  }

  db.profiles.insert("olga", Profile { name: "Olga" })
  db.matters.insert(6, matter)
  db.matters.insert(7, archived)
  db.matters.insert(8, matter)
  db.readings.insert(("ann", 8), reading)
  db.assignments.insert(("cy", 4), assignment)
  for id in 1..=5 {
    db.matters.insert(id, matter)
    db.assignments.insert(("ann", id), assignment)
  }

  for sides in [(1, 2), (3, 1), (4, 5)] { db.conflicts.insert(sides, conflict) }
  db.readings.insert(("ann", 1), reading)
  for id in [11, 12, 13] { db.matters.insert(id, matter) }
  db.conflicts.insert((11, 12), conflict)
  for id in [11, 13] { db.outside.insert(("ed", id), known) }
  db.acknowledgments.insert(("ed", 13), Acknowledgment { at: Moment.epoch() - 1h })
  db.assignments.insert(("ed", 11), assignment)
  db.trail.insert(1, entry)
  db
}

// Returns the name of the rule that this change to the example breaks, or none if it's allowed.
// `logs` is what the change adds to the trail.
fn broken_by(user_id: Str, role: Role, change: fn(edit State), logs: [Event] = []) -> Text? {
  before = example()
  var after = copy before, tx = saved_state.fake_tx(user_id, Moment.epoch(), role.rank())
  change(edit after)
  for event in logs { after.log(tx, event) }
  saved_state.run_rules(before, after, edit tx)
  tx.broken_rule.map(rule => "{rule.text()}")
}

test "only an officer sets someone else's profile" {
  expect broken_by("di", :lawyer, db => db.profiles.put("di", Profile { name: "Di" })) is none
  expect broken_by("olga", :officer, db => db.profiles.put("bo", Profile { name: "Al" })) is none
  expect broken_by("bo", :lawyer, db => db.profiles.put("di", Profile { name: "Di" }))
    == "only an officer sets someone else's profile"
}

test "nobody is given a name that someone else has" {
  (rule, namesake) = ("nobody is given a name that someone else has", Profile { name: "OLGA" })
  expect broken_by("olga", :admin, db => db.profiles.put(each("bo", "di"), namesake)) == rule

  // Bo already shares his name, and can still be disabled.
  expect broken_by("olga", :admin, db => db.profiles.put("bo", Profile { name: "Al" })) is none
}

test "only an officer changes matters, conflicts and assignments" {
  role = each(Role.lawyer, Role.officer)
  rule: Text? = if role is :lawyer {
    "only an officer changes matters, conflicts and assignments"
  } else {
    none
  }

  expect broken_by("bo", role, db => db.matters.put(9, matter), logs: [:listed(9)]) == rule
  expect broken_by("bo", role, db => db.conflicts.put((2, 3), conflict), logs: [
    :recorded((2, 3), "A suit"),
  ]) == rule
  expect broken_by("bo", role, db => db.conflicts.remove((4, 5)), logs: [:retracted((4, 5))])
    == rule
  expect broken_by(
    "bo",
    role,
    db => db.assignments.put(("bo", 1), Assignment("bo", Moment.epoch())),
  ) == rule
  expect broken_by("bo", role, db => db.assignments.remove(("ann", 1)), logs: [:withdrew("ann", 1)])
    == rule
}

test "a reading is never erased or redated, even by an admin" {
  (role, rule) = (each(Role.lawyer, Role.admin), "a reading is never erased")
  later = Reading { at: Moment.epoch() + 1h }
  expect broken_by("ann", role, db => db.readings.remove(("ann", 1))) == rule
  expect broken_by("ann", role, db => db.readings.put(("ann", 1), later)) == rule
}

test "lawyers only open their own matters" {
  rule = "lawyers only open their own matters"
  expect broken_by("ann", :lawyer, db => db.readings.put(("ann", 4), reading), logs: [
    :opened(4, "olga"),
  ]) is none
  expect broken_by("ann", :officer, db => db.readings.put(("ann", 4), reading)) == rule
  expect broken_by("bo", :lawyer, db => db.readings.put(("ann", 4), reading)) == rule
  expect broken_by("bo", :lawyer, db => db.readings.put(("bo", 4), reading)) == rule
}

test "nobody opens both sides, in two changes or in one" {
  rule = "nobody opens both sides"
  expect broken_by("ann", :lawyer, db => db.readings.put(("ann", each(2, 3)), reading)) == rule
  at_once = broken_by("ann", :lawyer, db => {
    db.readings.put(("ann", 4), reading)
    db.readings.put(("ann", 5), reading)
  })

  expect at_once == rule
}

test "nobody is given a matter that's closed to them" {
  anew = Assignment("oscar", Moment.epoch())
  expect broken_by("oscar", :officer, db => db.assignments.put(("ann", each(2, 3)), anew))
    == "nobody is given a matter that's closed to them"
}

test "a conflict stays once someone knows a side" {
  expect broken_by("olga", :admin, db => db.conflicts.remove(each((1, 2), (3, 1), (11, 12))))
    == "a conflict stays once someone knows a side"
}

test "a conflict doesn't spread to an opponent's opponent" {
  var db = example()
  db.readings.insert(("bo", 2), reading)
  expect [1, 2, 3].map(id => db.standing("bo", id)) == [:walled, :left, :free]
}

test "a conflict between two matters that someone has read blocks them from just those" {
  var db = example()
  db.conflicts.remove((4, 5))
  db.readings.insert(("ann", 4), reading)
  expect [1, 4, 5].map(id => db.standing("ann", id)) == [:working, :working, :assigned]
  db.conflicts.insert((1, 4), conflict)
  expect [1, 4, 5].map(id => db.standing("ann", id)) == [:blocked, :blocked, :assigned]
}

test "a note is only written by its author, in a matter that's open to them" {
  rule = "a note is only written by its author, in a matter that's open to them"
  note = Private("1", Note { text: "Settle.", at: Moment.epoch() })
  expect broken_by("ann", :lawyer, db => db.notes.put((1, "n", "ann"), note)) is none
  expect broken_by("ann", :lawyer, db => db.notes.put((1, "n", "bo"), note)) == rule
  expect broken_by("ann", :officer, db => db.notes.put((1, "n", "ann"), note)) == rule
  expect broken_by("ann", :lawyer, db => db.notes.put((each(2, 4), "n", "ann"), note)) == rule
}

test "the audit trail is only added to" {
  rule = "the audit trail is only added to"
  expect broken_by("olga", :admin, db => db.matters.put(9, matter), logs: [:listed(9)]) is none
  expect broken_by("olga", :admin, db => db.trail.put(1, Entry { ..entry, actor_id: "bo" })) == rule
  expect broken_by("olga", :admin, db => db.trail.remove(1)) == rule
}

test "nobody's name ever changes" {
  (rule, renamed) = ("nobody's name ever changes", Profile { name: "Amy" })
  expect broken_by("olga", :admin, db => db.profiles.put("ann", Profile { name: "Al" })) is none
  expect broken_by("olga", :admin, db => db.profiles.put(each("ann", "bo", "olga"), renamed))
    == rule
  expect broken_by("ann", :lawyer, db => db.profiles.put("ann", renamed)) == rule
  expect broken_by("olga", :admin, db => db.profiles.put("olga", Profile { name: "OLGA" })) == rule
}

test "whoever knows a matter keeps their profile" {
  expect broken_by("olga", :admin, db => db.profiles.remove("bo"), logs: [
    :canceled("bo", "Al", "bo@example.com"),
  ]) is none
  expect broken_by("olga", :admin, db => db.profiles.remove(each("ann", "ed")))
    == "whoever knows a matter keeps their profile"
}

test "a profile only goes when its account does" {
  var tx = saved_state.fake_tx("olga", Moment.epoch(), Role.admin.rank()), before = example()
  id = members.add_account(edit tx, "di@example.com", members.no_password(), database).id
  before.profiles.put(id, Profile { name: "Di", is_practicing: true })
  saved_state.run_rules(before, example(), edit tx)
  expect tx.broken_rule.map(it => "{it.text()}") == "a profile only goes when its account does"
}

test "a profile agrees with its account" {
  rule = "a profile agrees with its account"
  with_no_account = Profile { name: "Di", is_practicing: true }
  expect broken_by("olga", :admin, db => db.profiles.put("di", with_no_account)) == rule

  var tx = saved_state.fake_tx("olga", Moment.epoch(), Role.admin.rank())
  id = members.add_account(edit tx, "di@example.com", members.no_password(), database).id
  (role, is_disabled) = (each(Role.lawyer, Role.officer), each(false, true))
  members.set_role(edit tx, id, role.rank(), members.allowed_by_app(), database)
  if is_disabled {
    members.disable(edit tx, id, members.allowed_by_app(), database)
  }

  (before, is_practicing) = (example(), each(false, true))
  var after = copy before
  after.profiles.put(id, Profile { name: "Di", is_practicing })
  after.log(tx, :invited(id, "Di", "di@example.com", role.rank()))
  saved_state.run_rules(before, after, edit tx)
  is_right = is_practicing == (role is :lawyer and not is_disabled)
  expect tx.broken_rule.map(it => "{it.text()}") == if is_right { none } else { some(rule) }
}

test "only a practicing lawyer is assigned" {
  expect broken_by("olga", :admin, db => db.assignments.put((each("olga", "di"), 6), assignment))
    == "only a practicing lawyer is assigned"
}

test "an assignment is made by the change that saves it" {
  copied = each(Assignment("oscar", Moment.epoch()), Assignment("olga", Moment.epoch() - 1h))
  expect broken_by("olga", :admin, db => db.assignments.put(("bo", 6), assignment)) is none
  expect broken_by("olga", :admin, db => db.assignments.put(("bo", 6), copied))
    == "an assignment is made by the change that saves it"
}

test "a matter is never removed" {
  expect broken_by("olga", :admin, db => db.matters.remove(each(1, 6, 7)))
    == "a matter is never removed"
}

test "a conflict is between two matters, and is recorded once" {
  sides = each((6, 6), (6, 9), (9, 6), (5, 4))
  expect broken_by("olga", :admin, db => db.conflicts.put(sides, conflict), logs: [
    :recorded(sides, "A suit"),
  ]) == "a conflict is between two matters, and is recorded once"
}

test "an assignment has its person and its matter" {
  rule = "an assignment or a reading has its person and its matter"
  expect broken_by("olga", :admin, db => db.assignments.put(("bo", 9), assignment)) == rule
  expect broken_by("olga", :admin, db => db.profiles.remove("cy"), logs: [
    :canceled("cy", "Al", "cy@example.com"),
  ]) == rule
}

test "an archived matter has no team" {
  rule = "an archived matter has no team"
  expect broken_by("olga", :admin, db => db.matters.put(6, archived), logs: [:archived(6)]) is none
  expect broken_by("olga", :admin, db => db.matters.put(5, archived), logs: [:archived(5)]) == rule
  expect broken_by("olga", :admin, db => db.assignments.put(("bo", 7), assignment)) == rule
}

test "a note can't be sealed for another matter" {
  note = Private("2", Note { text: "Settle.", at: Moment.epoch() })
  expect broken_by("ann", :lawyer, db => db.notes.put((1, "n", "ann"), note))
    == "a note is sealed for its matter, which its author has read"
}

// ## Outside knowledge

fn knew(person_id: Str, id: MatterId) -> Event {
  :knew_outside(person_id, id, record.day, "Old firm")
}

test "outside knowledge is never erased, and only gains a record that starts earlier" {
  earlier = OutsideRecord { ..record, starts_at: record.starts_at - 1h }
  added = OutsideKnowledge { earliest: earlier, superseded: [record] }
  expect broken_by("olga", :admin, db => db.outside.put(("ed", 11), added), logs: [knew("ed", 11)])
    is none

  rule = "outside knowledge is never erased"
  expect broken_by("olga", :admin, db => db.outside.remove(("ed", 11))) == rule
  expect broken_by("olga", :admin, db => db.outside.put(("bo", 11), added)) == rule
  altered = each(
    OutsideKnowledge { earliest: earlier },
    OutsideKnowledge { earliest: record, superseded: [record] },
    OutsideKnowledge { ..added, superseded: [OutsideRecord { ..record, reason: "None" }] },
  )
  expect broken_by("olga", :admin, db => db.outside.put(("ed", 11), altered)) == rule
}

test "an officer records outside knowledge in their own name, once it has begun" {
  rule = "an officer records outside knowledge in their own name, once it has begun"
  expect broken_by("olga", :lawyer, db => db.outside.put(("bo", 6), known)) == rule
  earliest = each(
    OutsideRecord { ..record, officer_id: "oscar" },
    OutsideRecord { ..record, starts_at: record.at + 1ms },
    OutsideRecord { ..record, at: record.at + 1ms },
  )
  expect broken_by("olga", :admin, db => db.outside.put(("bo", 6), OutsideKnowledge { earliest }))
    == rule
}

test "outside knowledge closes the other side, and doesn't open its own" {
  expect broken_by("olga", :officer, db => db.assignments.put(("ed", 12), assignment))
    == "nobody is given a matter that's closed to them"
  note = Private("11", Note { text: "Settle.", at: Moment.epoch() })
  expect broken_by("ed", :lawyer, db => db.notes.put((11, "n", "ed"), note))
    == "a note is only written by its author, in a matter that's open to them"
  expect broken_by("olga", :admin, db => db.assignments.remove(("ed", 11)), logs: [
    :withdrew("ed", 11),
  ]) == untrue
}

test "outside knowledge has its person and its matter" {
  seat = each(("di", 6), ("bo", 9))
  expect broken_by("olga", :admin, db => db.outside.put((seat.0, seat.1), known), logs: [
    knew(seat.0, seat.1),
  ]) == "outside knowledge has its person and its matter"
}

test "each record is in the trail as it was made, with each block that it brings" {
  expect broken_by("olga", :admin, db => db.outside.put(("bo", 6), known))
    == "each record of outside knowledge is in the trail"
  for wrong in [
    Event.knew_outside("bo", 6, record.day, "None"),
    :knew_outside("bo", 6, time.date(record.at + 24h), "Old firm"),
  ] {
    expect broken_by("olga", :admin, db => db.outside.put(("bo", 6), known), logs: [wrong])
      == untrue
  }

  rule = "each block is in the trail"
  expect broken_by("olga", :admin, db => db.conflicts.put((11, 13), conflict), logs: [
    :recorded((11, 13), "A suit"),
  ]) == rule
  (id, other, sides) = each(("ann", 2, (1, 2)), ("ann", 3, (3, 1)), ("ed", 12, (11, 12)))
  expect broken_by("olga", :admin, db => db.outside.put((id, other), known), logs: [
    knew(id, other),
  ]) == rule
  expect broken_by("olga", :admin, db => db.outside.put((id, other), known), logs: [
    knew(id, other),
    :blocked(id, sides),
  ]) is none
}

test "people only acknowledge their own outside knowledge, once and for good" {
  (rule, done) = (
    "people only acknowledge their own outside knowledge, once and for good",
    Acknowledgment { at: Moment.epoch() },
  )
  expect broken_by("ed", :lawyer, db => db.acknowledgments.put(("ed", 11), done), logs: [
    :acknowledged(11),
  ]) is none
  expect broken_by("ed", :lawyer, db => db.acknowledgments.put(("ed", 11), done))
    == "each acknowledgment is in the trail"
  expect broken_by("olga", :admin, db => db.acknowledgments.put(("ed", 11), done)) == rule
  expect broken_by("ed", :lawyer, db => db.acknowledgments.put(("ed", 12), done)) == rule
  expect broken_by("ed", :lawyer, db => db.acknowledgments.put(("ed", 11), Acknowledgment {
    at: done.at - 1h,
  })) == rule

  expect broken_by("ed", :lawyer, db => db.acknowledgments.put(("ed", 13), done)) == rule
  expect broken_by("ed", :lawyer, db => db.acknowledgments.remove(("ed", 13))) == rule
  expect broken_by("ed", :lawyer, _ => {}, logs: [:acknowledged(each(11, 13))]) == untrue
}

// ## What goes into the trail

test "the audit trail has no gaps" {
  skipping = broken_by("olga", :admin, db => {
    db.matters.put(9, matter)
    db.trail.put(each(0, 3), Entry { ..entry, event: :listed(9) })
  })

  expect skipping == "the audit trail has no gaps"
}

const untrue = "an entry says what happened, when and by whom"

test "an entry can't be backdated, or put down to someone else" {
  listing = Entry { ..entry, event: :listed(9) }
  forged = each(Entry { ..listing, actor_id: "bo" }, Entry { ..listing, at: entry.at + 1h })
  forging = broken_by("olga", :admin, db => {
    db.matters.put(9, matter)
    db.trail.put(2, forged)
  })

  expect forging == untrue
}

test "nothing is logged that didn't happen" {
  events: List<Event> = [
    :listed(1),
    :listed(9),
    :renamed(1, "Merger", "Acme"),
    :archived(6),
    :archived(7),
    :restored(6),
    :restored(7),
    :recorded((1, 2), "A suit"),
    :recorded((2, 3), "A suit"),
    :retracted((4, 5)),
    :retracted((2, 3)),
    :blocked("ann", (1, 8)),
    :blocked("ed", (11, 12)),
    knew("ed", 11),
    knew("ed", 12),
    :opened(1, "olga"),
    :opened(4, "olga"),
    :withdrew("ann", 1),
    :withdrew("ann", 8),
    :reassigned("ann", 1),
    :reassigned("ann", 8),
    :invited("bo", "Al", "bo@example.com", 0),
    :canceled("bo", "Al", "bo@example.com"),
  ]
  for event in events {
    expect broken_by("ann", :officer, _ => {}, logs: [event]) == untrue
  }
}

test "an entry can't get its details wrong" {
  expect broken_by("ann", :lawyer, db => db.readings.put(("ann", 4), reading), logs: [
    :opened(4, "oscar"),
  ]) == untrue
  expect broken_by("olga", :admin, db => db.conflicts.put((2, 3), conflict), logs: [
    :recorded((2, 3), "None"),
  ]) == untrue
  expect broken_by(
    "olga",
    :admin,
    db => db.matters.put(6, Matter { ..matter, title: "Sale" }),
    logs: [:renamed(6, "Sale", "Acme")],
  ) == untrue
  sides = each((1, 6), (6, 1))
  expect broken_by("olga", :admin, db => db.conflicts.put(sides, conflict), logs: [
    :recorded(sides, "A suit"),
    :blocked("ann", sides),
  ]) == untrue
}

test "an unread assignment can't be logged" {
  expect broken_by("olga", :admin, db => db.assignments.put(("bo", 6), assignment), logs: [
    :reassigned("bo", 6),
  ]) == untrue
  expect broken_by("olga", :admin, db => db.assignments.remove(("cy", 4)), logs: [
    :withdrew("cy", 4),
  ]) == untrue
}

test "each first opening is in the trail" {
  expect broken_by("ann", :lawyer, db => db.readings.put(("ann", 4), reading))
    == "each first opening is in the trail"
}

test "each conflict, retraction and block is in the trail" {
  rule = "each conflict and retraction is in the trail"
  expect broken_by("olga", :admin, db => db.conflicts.put((2, 3), conflict)) == rule
  expect broken_by("olga", :admin, db => db.conflicts.remove((4, 5))) == rule

  (recorded, blocked) = (Event.recorded((1, 8), "A suit"), Event.blocked("ann", (1, 8)))
  expect broken_by("olga", :admin, db => db.conflicts.put((1, 8), conflict), logs: [recorded])
    == "each block is in the trail"
  expect broken_by("olga", :admin, db => db.conflicts.put((1, 8), conflict), logs: [
    recorded,
    blocked,
  ]) is none
}

test "each time that a reader leaves or returns is in the trail" {
  rule = "each time that a reader leaves or returns is in the trail"
  expect broken_by("olga", :admin, db => db.assignments.remove(("ann", 1))) == rule
  expect broken_by("olga", :admin, db => db.assignments.put(("ann", 8), assignment)) == rule
}

test "what's done to a matter is in the trail" {
  (id, edited) = each(
    (9, matter),
    (6, archived),
    (7, matter),
    (6, Matter { ..matter, title: "Sale" }),
    (6, Matter { ..matter, client: "Birch" }),
  )
  expect broken_by("olga", :admin, db => db.matters.put(id, edited))
    == "what's done to a matter is in the trail"
  expect broken_by("olga", :admin, db => db.matters.put(6, Matter { ..matter, lawyers_needed: 2 }))
    is none
}

test "each invitation and cancellation is in the trail" {
  rule = "each invitation and cancellation is in the trail"
  expect broken_by("olga", :officer, db => db.profiles.put("di", Profile { name: "Di" })) == rule
  expect broken_by("olga", :officer, db => db.profiles.remove("bo")) == rule
}

test "an entry about an account has to agree with it" {
  var tx = saved_state.fake_tx("olga", Moment.epoch(), Role.admin.rank())
  id = members.add_account(edit tx, "di@example.com", members.no_password(), database).id
  (event, is_true) = each(
    (Event.invited(id, "Di", "di@example.com", 0), true),
    (Event.invited(id, "Eve", "di@example.com", 0), false),
    (Event.invited(id, "Di", "eve@example.com", 0), false),
    (Event.invited(id, "Di", "di@example.com", 1), false),
    (Event.canceled(id, "Di", "di@example.com"), false),
    (Event.changed_role(id, "Di", 0, 0), false),
    (Event.changed_role(id, "Di", 0, 1), false),
    (Event.changed_role(id, "Eve", 1, 0), false),
    (Event.disabled(id, "Di"), false),
    (Event.enabled(id, "Eve"), false),
  )

  var after = example()
  after.profiles.put(id, Profile { name: "Di", is_practicing: true })
  after.log(tx, event)
  saved_state.run_rules(example(), after, edit tx)
  expect tx.broken_rule.map(it => "{it.text()}") == if is_true { none } else { some(untrue) }
}
