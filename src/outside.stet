// What people know of a matter from outside the app, as an officer records it.
import calls
import time
import server/backend { Staff, Tx }
import ./account
import ./labels { MatterLabel, PersonLabel }
import ./matters
import ./preview { Preview }
import ./roster
import ./rows { MatterId, OutsideKnowledge, OutsideRecord, Reason, Sides }
import ./state { State }

// No time zone has ever been further than this from UTC.
const max_offset = 16h

// A day, and when it began for the officer. Their browser works that out, since it knows their
// zone.
pub data Since { day: time.Date, starts_at: Moment }

pub data ListedRecord { day: time.Date, reason: Text, officer: Text, at: Moment }

// What one person knows of one matter. The record that counts comes first.
pub data Listed {
  person: PersonLabel,
  matter: MatterLabel,
  records: List<ListedRecord>,
  acknowledged_at: Moment?,
}

export query of_matter(_: Staff, db: State, id: MatterId) -> List<Listed> {
  roster.knowers(db, id).filter_map(person => listed(db, person.id, id))
}

// The newest matter comes first.
export query of_person(_: Staff, db: State, id: Text) -> List<Listed> {
  db.outside.all().under(id).reversed().keys().filter_map(seat => listed(db, id, seat.1))
}

fn listed(db: State, person_id: Text, id: MatterId) -> Listed? {
  known = try db.outside.get((person_id, id))
  Listed {
    person: labels.person(db, person_id),
    matter: labels.matter(db, id),
    records: known.records().reversed().map(it => ListedRecord {
      day: it.day,
      reason: it.reason,
      officer: account.name_of(db, it.officer_id),
      at: it.at,
    }),
    acknowledged_at: db.acknowledgments.get((person_id, id))?.at,
  }
}

// What a record would do. It closes just what opening the matter would. `blocks` has the opposing
// matters over which it would block the person, and `already_blocked` those that already have.
pub data Forecast {
  preview: Preview,
  blocks: List<MatterLabel>,
  already_blocked: List<MatterLabel>,
  known_since: time.Date?,
}

export query forecast(_: Staff, db: State, person_id: Text, id: MatterId) -> Forecast {
  claim if succeeds { result.preview.is_right(db, person_id, id) }

  check_both_exist(db, person_id, id)
  knows_it = db.knows(person_id, id)
  Forecast {
    preview: preview.of(db, roster.practicing(db), labels.person(db, person_id), id),
    blocks: if knows_it { [] } else { known_against(db, person_id, id) },
    already_blocked: if knows_it { known_against(db, person_id, id) } else { [] },
    known_since: db.outside.get((person_id, id))?.earliest.day,
  }
}

// Like a conflict, this is a fact whatever it closes, so an outdated screen doesn't hold it up. It
// returns the opposing matters over which it has just blocked the person.
export mutation record(
  _: Staff,
  edit db: State,
  edit tx: Tx,
  person_id: Text,
  id: MatterId,
  since: Since,
  reason: Reason,
) -> List<MatterLabel> {
  // The rules would all hold if every record were refused, so this claims exactly which are saved.
  claim succeeds
    == (db.profiles.has(person_id)
      and db.matters.has(id)
      and -16h <= since.starts_at - since.day.start_of_day() <= 16h
      and since.starts_at <= tx.now
      and if (old db).outside.row((person_id, id)) is some(was) {
        since.starts_at < was.earliest.starts_at
      })

  claim if succeeds {
    db.outside.row((person_id, id))?.earliest == OutsideRecord {
      day: since.day,
      starts_at: since.starts_at,
      reason,
      officer_id: tx.user_id,
      at: tx.now,
    }
  }

  check_both_exist(db, person_id, id)
  Since { day, starts_at } = since
  if not (-max_offset <= starts_at - day.start_of_day() <= max_offset) {
    fail calls.invalid("That day doesn't start then in any time zone.", field: "day")
  }

  if starts_at > tx.now {
    fail calls.invalid("The day can't be in the future.", field: "day")
  }

  saved = db.outside.get((person_id, id))
  if saved is some(known) and known.earliest.starts_at <= starts_at {
    fail calls.invalid(
      "That's already on record from then or before. Only an earlier day can be added.",
      field: "day",
    )
  }

  blocks = new_blocks(db, person_id, id)
  db.outside.put((person_id, id), OutsideKnowledge {
    earliest: OutsideRecord { day, starts_at, reason, officer_id: tx.user_id, at: tx.now },
    superseded: saved?.records() else [],
  })

  // The reply to an edit has the note's text, and would be sent again if the edit were repeated.
  if not blocks.is_empty() { tx.withhold_stored_responses(person_id) }
  blocked = blocks.map(sides => (person_id, sides))
  prove every sides: Sides { blocked.has((person_id, sides)) == blocks.has(sides) }
  db.log_with_blocks(tx, :knew_outside(person_id, id, day, reason), blocked)
  if blocks.is_empty() { [] } else { known_against(db, person_id, id) }
}

fn check_both_exist(db: State, person_id: Text, id: MatterId) {
  if not db.profiles.has(person_id) { fail calls.not_found("There's no such person.") }
  _ = matters.find(db, id)
}

// The conflicts whose two sides someone would newly know, if they knew this matter.
fn new_blocks(db: State, person_id: Text, id: MatterId) -> List<Sides> {
  claim every sides: Sides {
    result.has(sides)
      == (db.conflicts.has(sides)
        and not db.knows_both(person_id, sides)
        and (sides.0 == id or db.knows(person_id, sides.0))
        and (sides.1 == id or db.knows(person_id, sides.1)))
  }

  if db.knows(person_id, id) { return [] }
  db.conflicts.all_with_key(it => it.side, id).keys().filter(sides => {
    (sides.0 == id or db.knows(person_id, sides.0))
      and (sides.1 == id or db.knows(person_id, sides.1))
  })
}

fn known_against(db: State, person_id: Text, id: MatterId) -> List<MatterLabel> {
  claim every other: MatterId {
    result.any(it => it.id == other) == (db.opposes(id, other) and db.knows(person_id, other))
  }

  labels.matters(db, db.opponents(id).filter(other => db.knows(person_id, other)))
}
