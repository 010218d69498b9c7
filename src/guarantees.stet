// The brief's promises, proved of the exports that the page calls, and for any saved data at all.
// Nothing calls these. Each plays out a story and claims that it ends well. They read the tables
// themselves where they can, so that a mistake in walls.stet wouldn't change them too.
import calls { Seen }
import server/backend { Staff, Tx, User }
import ./conflicts
import ./desk { Warning }
import ./notes
import ./preview
import ./roles { Role }
import ./rows { MatterId, Reason }
import ./staffing { Place, Receipt }
import ./state { State }

fn is_shown_notes(user: User, db: State, id: MatterId) -> Bool {
  _ = notes.list(user, db, id) catch _ { return false }
  true
}

pub fn notes_are_only_shown_to_a_recorded_reader(user: User, db: State, id: MatterId) -> Bool
    fails nothing {
  claim result

  if not is_shown_notes(user, db, id) { return true }
  user.role < Role.officer.rank()
    and db.assignments.has((user.id, id))
    and db.readings.has((user.id, id))
}

pub fn nobody_is_shown_both_sides(user: User, db: State, one: MatterId, other: MatterId) -> Bool
    fails nothing {
  claim result

  if one == other or not db.conflicts.has((one, other)) { return true }
  not (is_shown_notes(user, db, one) and is_shown_notes(user, db, other))
}

pub fn a_new_conflict_blocks_a_reader_of_both_sides(
  officer: Staff,
  edit db: State,
  edit tx: Tx,
  user: User,
  one: MatterId,
  other: MatterId,
  reason: Reason,
) -> Bool fails nothing {
  claim result

  if not (db.readings.has((user.id, one)) and db.readings.has((user.id, other))) { return true }
  _ = conflicts.record(officer, edit db, edit tx, one, other, reason) catch _ { return true }
  not is_shown_notes(user, db, one) and not is_shown_notes(user, db, other)
}

pub fn an_unread_assignment_leaves_no_mark(
  officer: Staff,
  edit db: State,
  edit tx: Tx,
  previewed: Seen<Receipt>,
  place: Seen<Place>,
) -> ProofOnly<Bool> fails nothing {
  claim result

  seat = (previewed.value.lawyer_id, previewed.value.matter_id)
  if db.readings.has(seat) or seat != (place.value.lawyer_id, place.value.matter_id) {
    return proof_only(true)
  }

  before = copy db
  staffing.assign(officer, edit db, edit tx, previewed) catch _ { return proof_only(true) }
  staffing.withdraw(officer, edit db, edit tx, place) catch _ { return proof_only(true) }
  proof_only(
    identical(db, State { ..before, assignments: db.assignments })
      and db.assignments.differs_only_at(before.assignments, seat)
      and not db.assignments.has(seat),
  )
}

pub fn opening_closes_just_what_was_foretold(
  edit db: State,
  edit tx: Tx,
  seen: Seen<Warning>,
  other: MatterId,
) -> Bool fails nothing {
  claim result

  foretold =
    db.is_walled(tx.user_id, other) or preview.would_close(db, tx.user_id, seen.value.id).has(other)
  desk.open(edit db, edit tx, seen) catch _ { return true }
  db.is_walled(tx.user_id, other) == foretold
}
