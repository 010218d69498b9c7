// The brief's promises, proved of the exports that the page calls, and for any saved data at all.
// Nothing calls these. Each plays out a story and claims that it ends well. They read the tables
// themselves where they can, so that a mistake in walls.stet wouldn't change them too.
import calls { Edit, Seen }
import server/backend { Staff, Tx, User }
import ./access { Caller }
import ./archive
import ./conflicts
import ./desk { Warning }
import ./latest
import ./notes
import ./outside { Since }
import ./preview
import ./roles { Role }
import ./rows { MatterId, NoteKey, NoteText, Reason }
import ./sealed_notes
import ./staffing { Receipt }
import ./state { State }

fn is_shown_notes(user: User, db: State, id: MatterId) -> Bool {
  _ = notes.list(user, db, id) catch _ { return false }
  true
}

fn knows(db: State, person_id: Text, id: MatterId) -> Bool {
  db.readings.has((person_id, id)) or db.outside.has((person_id, id))
}

fn are_opposed(db: State, one: MatterId, other: MatterId) -> Bool {
  one != other and (db.conflicts.has((one, other)) or db.conflicts.has((other, one)))
}

// ## Who is shown notes

pub fn notes_are_only_shown_to_a_recorded_reader(user: User, db: State, id: MatterId) -> Bool
    fails nothing {
  claim result

  if not is_shown_notes(user, db, id) { return true }
  user.role < Role.officer.rank()
    and db.assignments.has((user.id, id))
    and db.readings.has((user.id, id))
}

pub fn nobody_is_shown_both_sides(user: User, db: State, one: MatterId, other: MatterId) -> Bool
    fails nothing {
  claim result

  if one == other or not db.conflicts.has((one, other)) { return true }
  not (is_shown_notes(user, db, one) and is_shown_notes(user, db, other))
}

// A tile is no way around the seal or a wall.
pub fn a_tile_only_tells_a_recorded_reader_of_one_side(
  user: User,
  db: State,
  id: MatterId,
  other: MatterId,
) -> Bool fails nothing {
  claim result

  tiles = latest.mine(user, db) catch _ { return true }
  if not tiles.any(it => it.matter_id == id) { return true }
  user.role < Role.officer.rank()
    and db.assignments.has((user.id, id))
    and db.readings.has((user.id, id))
    and not (are_opposed(db, id, other) and knows(db, user.id, other))
}

pub fn a_record_shows_nobody_more_notes(
  officer: Staff,
  edit db: State,
  edit tx: Tx,
  person_id: Text,
  known: MatterId,
  since: Since,
  reason: Reason,
  user: User,
  id: MatterId,
) -> Bool fails nothing {
  claim result

  was_shown = is_shown_notes(user, db, id)
  _ = outside.record(officer, edit db, edit tx, person_id, known, since, reason) catch _ {
    return true
  }

  was_shown or not is_shown_notes(user, db, id)
}

// ## Which notes are withheld

pub type Writing = add(NoteText) | update(note_id: Text, Edit<NoteText>)

// What someone writes once they know another matter may hold that one's secrets, whatever the
// clock says. So if it opposes the note's matter, nobody is shown the text.
pub fn a_note_carries_no_secret_across_a_wall(
  officer: Staff,
  edit db: State,
  edit authors_tx: Tx,
  edit officers_tx: Tx,
  reader: User,
  id: MatterId,
  other: MatterId,
  writing: Writing,
  reason: Reason,
  key: NoteKey,
) -> ProofOnly<Bool> fails nothing {
  claim result

  spec author_id = authors_tx.user_id
  if not knows(db, authors_tx.user_id, other) { return proof_only(true) }
  before = copy db
  match writing {
    :add(text) => notes.add(edit db, edit authors_tx, id, text)
    :update(note_id, change) => _ = notes.update(edit db, edit authors_tx, id, note_id, change)
  } catch _ {
    return proof_only(true)
  }

  spec is_written = not identical(db.notes.row(key), before.notes.row(key))
  prove if is_written { key.0 == id and key.2 == author_id }
  prove if is_written {
    sealed_notes.saved_note(db, key)?.saved_at is some(saved_at)
      and ((db.readings.row((author_id, other)) is some(opening) and opening.at <= saved_at)
        or (db.outside.row((author_id, other)) is some(known)
          and known.earliest.starts_at <= saved_at))
  }

  _ = conflicts.record(officer, edit db, edit officers_tx, id, other, reason) catch _ {
    return proof_only(true)
  }

  prove if is_written {
    sealed_notes.saved_note(db, key) is some(note) and sealed_notes.must_be_withheld(db, key, note)
  }

  listed = sealed_notes.fetch(db, Caller.of_query(reader), id) catch _ { return proof_only(true) }
  proof_only(if is_written { not listed.any(it => it.0 == key and it.1 is :readable(_)) })
}

// The notes were there first, and the record reaches back to them.
pub fn a_record_withholds_what_was_written_since_its_start(
  officer: Staff,
  edit db: State,
  edit tx: Tx,
  key: NoteKey,
  known: MatterId,
  since: Since,
  reason: Reason,
  reader: User,
) -> ProofOnly<Bool> fails nothing {
  claim result

  if not are_opposed(db, key.0, known) { return proof_only(true) }
  spec is_late = sealed_notes.saved_note(db, key) is some(note)
    and (note.at >= since.starts_at or (note.saved_at is some(at) and at >= since.starts_at))
  _ = outside.record(officer, edit db, edit tx, key.2, known, since, reason) catch _ {
    return proof_only(true)
  }

  listed = sealed_notes.fetch(db, Caller.of_query(reader), key.0) catch _ {
    return proof_only(true)
  }

  proof_only(if is_late { not listed.any(it => it.0 == key and it.1 is :readable(_)) })
}

// ## Walls and blocks

pub fn a_new_conflict_blocks_whoever_knows_both_sides(
  officer: Staff,
  edit db: State,
  edit tx: Tx,
  user: User,
  one: MatterId,
  other: MatterId,
  reason: Reason,
) -> Bool fails nothing {
  claim result

  if not (knows(db, user.id, one) and knows(db, user.id, other)) { return true }
  _ = conflicts.record(officer, edit db, edit tx, one, other, reason) catch _ { return true }
  not is_shown_notes(user, db, one) and not is_shown_notes(user, db, other)
}

// `State.rules` keeps the record and the conflict for good, so this holds from then on. The caller
// may send anything, as from a screen that was already open.
pub fn outside_knowledge_keeps_someone_from_the_other_side(
  officer: Staff,
  edit db: State,
  edit officers_tx: Tx,
  edit lawyers_tx: Tx,
  user: User,
  known: MatterId,
  previewed: Seen<Receipt>,
  warned: Seen<Warning>,
) -> Bool fails nothing {
  claim result

  id = warned.value.id
  if not (db.outside.has((user.id, known)) and are_opposed(db, known, id)) { return true }
  if lawyers_tx.user_id != user.id
      or (previewed.value.lawyer_id, previewed.value.matter_id) != (user.id, id) {
    return true
  }

  if is_shown_notes(user, db, id) { return false }
  staffing.assign(officer, edit db, edit officers_tx, previewed) catch _ {
    desk.open(edit db, edit lawyers_tx, warned) catch _ { return true }
  }

  false
}

// ## What will close

// It's accepted exactly when it comes with the receipt for the preview as that is now.
pub fn an_assignment_needs_the_current_preview(
  officer: Staff,
  edit db: State,
  edit tx: Tx,
  seen: Seen<Receipt>,
) -> Bool fails nothing {
  claim result

  Receipt { lawyer_id, matter_id, .. } = seen.value
  proposal = staffing.propose(officer, db, matter_id, lawyer_id) catch _ { return false }
  is_current = proposal is :possible(_, receipt) and receipt == seen.value
  staffing.assign(officer, edit db, edit tx, seen) catch _ { return not is_current }
  is_current and db.assignments.has((lawyer_id, matter_id))
}

// Once the lawyer has been assigned and has opened the notes, the matters that have closed to them
// are those that the officer was shown, and each is open to just the colleagues that it named.
pub fn a_preview_comes_true(
  officer: Staff,
  edit db: State,
  edit officers_tx: Tx,
  edit lawyers_tx: Tx,
  previewed: Seen<Receipt>,
  warned: Seen<Warning>,
  other: MatterId,
  colleague_id: Text,
) -> Bool fails nothing {
  claim result

  (lawyer_id, id) = (copy lawyers_tx.user_id, warned.value.id)
  if (previewed.value.lawyer_id, previewed.value.matter_id) != (lawyer_id, id) { return true }
  :possible(shown, _) =
    (staffing.propose(officer, db, id, lawyer_id) catch _ { return false }) else return true
  spec before = copy db
  was_closed = db.is_walled(lawyer_id, other)
  staffing.assign(officer, edit db, edit officers_tx, previewed) catch _ { return true }
  desk.open(edit db, edit lawyers_tx, warned) catch _ { return true }

  has_closed = db.is_walled(lawyer_id, other) and not was_closed
  closure = shown.closures.first_where(it => it.matter.id == other) else return not has_closed
  is_named = closure.on_team.any(it => it.id == colleague_id)
    or closure.free.any(it => it.id == colleague_id)
    or closure.at_risk.any(it => it.id == colleague_id)
  is_available =
    db.profiles.get(colleague_id)?.is_practicing == true and not db.is_walled(colleague_id, other)
  prove closure.is_right(before, lawyer_id)
  prove is_named
    == (closure.on_team.count(it => it.id == colleague_id)
        + closure.free.count(it => it.id == colleague_id)
        + closure.at_risk.count(it => it.id == colleague_id)
      > 0)
  prove has_closed
  prove if colleague_id != lawyer_id {
    db.is_walled(colleague_id, other) == before.is_walled(colleague_id, other)
  }

  has_closed and is_named == is_available
}

pub fn opening_closes_just_what_was_foretold(
  edit db: State,
  edit tx: Tx,
  seen: Seen<Warning>,
  other: MatterId,
) -> Bool fails nothing {
  claim result

  foretold =
    db.is_walled(tx.user_id, other) or preview.would_close(db, tx.user_id, seen.value.id).has(other)
  desk.open(edit db, edit tx, seen) catch _ { return true }
  db.is_walled(tx.user_id, other) == foretold
}

pub fn a_record_closes_and_blocks_just_what_was_foretold(
  officer: Staff,
  edit db: State,
  edit tx: Tx,
  person_id: Text,
  id: MatterId,
  since: Since,
  reason: Reason,
  other: MatterId,
) -> Bool fails nothing {
  claim result

  shown = outside.forecast(officer, db, person_id, id) catch _ { return true }
  (was_closed, knew) = (db.is_walled(person_id, other), knows(db, person_id, id))
  blocks = outside.record(officer, edit db, edit tx, person_id, id, since, reason) catch _ {
    return true
  }

  is_new_block = not knew and are_opposed(db, id, other) and knows(db, person_id, other)
  shown.preview.closures.any(it => it.matter.id == other)
      == (db.is_walled(person_id, other) and not was_closed)
    and shown.blocks.any(it => it.id == other) == is_new_block
    and blocks.any(it => it.id == other) == is_new_block
}

// ## Leaving a matter
// no_mark.stet proves that an assignment which ends unread leaves no mark.

pub type Removal = withdrawing | archiving

// `shown` is the firm as it was when the officer's screen was drawn.
pub fn nobody_who_was_shown_as_unread_leaves_having_read(
  officer: Staff,
  shown: State,
  edit db: State,
  edit tx: Tx,
  removal: Removal,
  lawyer_id: Text,
  id: MatterId,
) -> Bool fails nothing {
  claim result

  seat = (lawyer_id, id)
  if shown.readings.has(seat) or not db.assignments.has(seat) { return true }
  match removal {
    :withdrawing => {
      place = staffing.place(shown, lawyer_id, id) else return true
      staffing.withdraw(officer, edit db, edit tx, Seen.of(place)) catch _ { return true }
    }
    :archiving => {
      filing = archive.filing(shown, id) catch _ { return true }
      archive.put_away(officer, edit db, edit tx, Seen.of(filing)) catch _ { return true }
    }
  }

  not db.readings.has(seat)
}
