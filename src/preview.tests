import ./roster
import ./rows { Assignment, Conflict, Matter, Profile, Reading }

// Matters 2 and 3 oppose 1, and 3 opposes 4 too.
fn example(assigned: [(Text, Int)], opened: [(Text, Int)]) -> State {
  at = Moment.epoch()
  var db = State {}
  for name in ["ann", "bo", "cy", "di", "ed", "flo"] {
    db.profiles.insert(name, Profile { name, is_practicing: true })
  }

  for id in 1..=4 {
    db.matters.insert(id, Matter { title: "A suit", client: "Acme", lawyers_needed: id })
  }

  for sides in [(1, 2), (3, 1), (3, 4)] {
    db.conflicts.insert(sides, Conflict { reason: "A suit", officer_id: "olga", at })
  }

  for seat in assigned { db.assignments.insert(seat, Assignment("olga", at)) }

  for seat in opened { db.readings.insert(seat, Reading { at }) }
  db
}

fn for_ann(db: State) -> Preview {
  lawyers = roster.practicing(db)
  of(db, lawyers, lawyers[0], 1)
}

fn names(lawyers: [PersonLabel]) -> Text { lawyers.map(it => it.name).join(" ") }

test "those who would remain are on the team, free or at risk" {
  db = example(assigned: [("bo", 2), ("cy", 1), ("ed", 1), ("ed", 2)], opened: [
    ("bo", 2), ("di", 1),
  ])
  [second, third] = for_ann(db).closures else panic("two matters oppose the first")
  expect (second.matter.id, second.lawyers_needed, second.loses_place) == (2, 2, false)
  expect (names(second.on_team), names(second.free), names(second.at_risk))
    == ("bo", "flo", "cy ed")
  expect (names(third.on_team), names(third.free), names(third.at_risk)) == ("", "bo flo", "cy ed")
}

test "a matter that's already closed to the lawyer isn't counted as a new cost" {
  shown = for_ann(example(assigned: [("ann", 2)], opened: [("ann", 4)]))
  expect shown.closures.map(it => (it.matter.id, it.loses_place)) == [(2, true)]
  expect shown.already_closed.map(it => it.id) == [3]
}

test "an opposing assignment that can never be opened puts nobody at risk" {
  shown = for_ann(example(assigned: [("bo", 1), ("bo", 2)], opened: [("bo", 2)]))
  expect names(shown.closures[0].on_team) == "bo" and shown.closures[0].at_risk.is_empty()
}
