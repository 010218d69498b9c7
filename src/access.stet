// What a lawyer may see and do. An export that takes `Staff` needs nothing from here, since an
// officer may see everything but notes.
import calls
import server/backend { Tx, User }
import server/private_rows { Private }
import ./roles { Role }
import ./rows { MatterId, Note, NoteKey, Seat }
import ./state { Standing, State }

// Who is asking. Only this module can make one, so an export can't ask as someone else.
pub check Caller { pub readonly id: Text, pub readonly is_lawyer: Bool }

pub fn Caller.of_query(user: User) -> Caller {
  Caller { id: user.id, is_lawyer: user.role == Role.lawyer.rank() }
}

pub fn Caller.of_change(tx: Tx) -> Caller {
  Caller { id: tx.user_id, is_lawyer: tx.role == Role.lawyer.rank() }
}

const not_yours = "That isn't one of your matters."

// Someone with no tie to a matter can't tell it from one that doesn't exist.
pub fn check_knows_of(db: State, caller: Caller, id: MatterId) {
  if db.standing(caller.id, id) is :free { fail calls.not_found(not_yours) }
}

pub fn check_may_acknowledge(db: State, caller: Caller, id: MatterId) {
  if not db.knows_outside(caller.id, id) {
    fail calls.not_found("You have nothing to acknowledge for that matter.")
  }
}

pub fn check_may_open(db: State, caller: Caller, id: MatterId) {
  // The rules would all hold if everyone were refused, so this claims exactly who is let in.
  claim succeeds
    == (caller.is_lawyer and db.is_assigned(caller.id, id) and not db.is_walled(caller.id, id))

  if not caller.is_lawyer {
    fail calls.forbidden("Only a lawyer can open a matter's notes.")
  }

  check_knows_of(db, caller, id)
  standing = db.standing(caller.id, id)
  by_reading = standing is :walled | :blocked and db.cause_of_wall(caller.id, id).is_reading_enough
  if refusal(standing, by_reading) is some(reason) { fail calls.forbidden(reason) }
}

table refusal(standing: Standing, by_reading: Bool) -> Str? {
  :assigned or :working | _     => none
  :free                 | _     => not_yours
  :outside              | _     => "You aren't assigned to this matter."
  :left                 | _     => "You're no longer on this matter."
  :walled               | true  => "This matter is closed to you, because you've opened the other side."
  :walled               | false => "This matter is closed to you, because you have outside knowledge of the other side."
  :blocked              | true  => "You've read both sides of a conflict, so you're blocked from this matter."
  :blocked              | false => "You know both sides of a conflict, so you're blocked from this matter."
}

pub fn check_has_opened(db: State, caller: Caller, id: MatterId) {
  check_may_open(db, caller, id)
  if not db.has_read(caller.id, id) { fail calls.forbidden("Open this matter's notes first.") }
}

// The matters whose notes they may see.
pub fn matters_open_to(db: State, caller: Caller) -> List<MatterId> {
  claim every id: MatterId {
    result.has(id)
      == (caller.is_lawyer
        and db.is_assigned(caller.id, id)
        and db.has_read(caller.id, id)
        and not db.is_walled(caller.id, id))
  }

  assigned = db.assignments.all().under(caller.id).keys().map(seat => seat.1)
  prove every id: MatterId { assigned.has(id) == db.is_assigned(caller.id, id) }
  assigned.filter(id => caller.is_lawyer and db.standing(caller.id, id) is :working)
}

// A note as its team may see it.
pub type Shown = readable(Note) | withheld(at: Moment)

pub type Extent = all | latest

// A matter's notes, newest first. No other code can look inside one, as a claim in main.stet says,
// so the text of a withheld note never leaves this function.
pub fn notes(
  db: State,
  caller: Caller,
  id: MatterId,
  extent: Extent = :all,
) -> List<(NoteKey, Shown)> {
  claim succeeds
    == (caller.is_lawyer
      and db.is_assigned(caller.id, id)
      and db.has_read(caller.id, id)
      and not db.is_walled(caller.id, id))

  // They get that matter's notes and no others, and all of them if that's what they ask for.
  claim if succeeds {
    every (key, shown) in result { key.0 == id and shown.is_right(db, key) }
  }

  claim if succeeds and extent is :all {
    every key: NoteKey {
      if key.0 == id and db.notes.has(key) { result.any(it => it.0 == key) }
    }
  }

  claim if succeeds and extent is :all { result.size == db.notes.count_under(id) }
  claim if succeeds and extent is :latest { result.size == min(1, db.notes.count_under(id)) }
  claim if succeeds and result.first() is some((key, _)) { is_newest(db, key) }

  check_has_opened(db, caller, id)
  unsealed(db, id, extent)
}

fn unsealed(db: State, id: MatterId, extent: Extent) -> List<(NoteKey, Shown)> {
  reader = private_rows.read_as("{id}")
  saved = newest_first(db, id, extent)
  authors = Set.of(saved.map(((key, _)) => copy key.2)).into_list()
  crossings = Map.of(
    authors,
    author_id => (
      copy author_id,
      (first_crossing(db, author_id, id), first_outside(db, author_id, id)),
    ),
  )
  saved.map(((key, stored)) => {
    note = stored.read(reader) else panic("a note is kept under the matter that owns it")
    (opening, outside) = crossings[key.2]
    is_late = (opening is some(opened_at) and was_saved_since(note, opened_at))
      or (outside is some(start) and (note.at >= start or was_saved_since(note, start)))
    (key, if is_late { Shown.withheld(note.at) } else { Shown.readable(copy note) })
  })
}

fn newest_first(db: State, id: MatterId, extent: Extent) -> List<(NoteKey, Private<Note>)> {
  claim every (key, stored) in result { key.0 == id and identical(db.notes.row(key), some(stored)) }
  claim if extent is :all {
    every key: NoteKey {
      if key.0 == id and db.notes.has(key) { result.any(it => it.0 == key) }
    }
  }

  claim if extent is :all { result.size == db.notes.count_under(id) }
  claim if extent is :latest { result.size == min(1, db.notes.count_under(id)) }
  claim if result.first() is some((key, _)) { is_newest(db, key) }

  walk = db.notes.all().under(id).reversed()
  match extent {
    :all => walk.to_list()
    :latest => walk.limit(1).to_list()
  }
}

// When a lawyer first opened a matter that opposes this one.
fn first_crossing(db: State, lawyer_id: Text, id: MatterId) -> Moment? {
  claim every other: MatterId {
    if db.opposes(id, other) and db.readings.row((lawyer_id, other)) is some(reading) {
      result is some(first) and first <= reading.at
    }
  }

  claim if result is some(first) {
    any other: MatterId {
      db.opposes(id, other) and db.readings.row((lawyer_id, other))?.at == first
    }
  }

  db.opponents(id).filter_map(other => db.readings.get((lawyer_id, other))?.at).min()
}

// When their outside knowledge of a matter that opposes this one first started.
fn first_outside(db: State, lawyer_id: Text, id: MatterId) -> Moment? {
  claim every other: MatterId {
    if db.opposes(id, other) and db.outside.row((lawyer_id, other)) is some(known) {
      result is some(first) and first <= known.earliest.starts_at
    }
  }

  claim if result is some(first) {
    any other: MatterId {
      db.opposes(id, other) and db.outside.row((lawyer_id, other))?.earliest.starts_at == first
    }
  }

  db.opponents(id).filter_map(other => db.outside.get((lawyer_id, other))?.earliest.starts_at).min()
}

// An edit that an older release saved has no date, so it may have been made at any time.
fn was_saved_since(note: Note, since: Moment) -> Bool {
  saved_at = note.saved_at else return note.is_edited or note.at >= since
  saved_at >= since
}

// Rule 17 in NOTES.md. This reads the tables itself, so that a mistake in walls.stet wouldn't
// change it too.
pub spec fn must_be_withheld(db: State, key: NoteKey, note: Note) -> Bool {
  any other: MatterId {
    other != key.0
      and (db.conflicts.has((key.0, other)) or db.conflicts.has((other, key.0)))
      and (follows_opening(db, (key.2, other), note) or follows_outside(db, (key.2, other), note))
  }
}

spec fn follows_opening(db: State, seat: Seat, note: Note) -> Bool {
  db.readings.row(seat) is some(opening) and match note.saved_at {
    some(saved_at) => saved_at >= opening.at
    none => note.is_edited or note.at >= opening.at
  }
}

spec fn follows_outside(db: State, seat: Seat, note: Note) -> Bool {
  db.outside.row(seat)?.earliest.starts_at is some(start)
    and (note.at >= start
      or if note.saved_at is some(saved_at) { saved_at >= start } else { note.is_edited })
}

// It's the note as it was saved, or just its date, exactly when it has to be withheld.
pub spec fn Shown.is_right(self, db: State, key: NoteKey) -> Bool {
  saved_note(db, key) is some(note)
    and self == if must_be_withheld(db, key, note) { :withheld(note.at) } else { :readable(note) }
}

// No note of its matter was added after it, since later ids sort after earlier ones.
pub spec fn is_newest(db: State, key: NoteKey) -> Bool {
  every other: NoteKey {
    if other.0 == key.0 and db.notes.has(other) { other <= key }
  }
}

// Only claims can call this, since it's never built.
pub spec fn saved_note(db: State, key: NoteKey) -> Note? {
  (try db.notes.row(key)).read(private_rows.read_as("{key.0}"))
}

// A note's owner is its matter.
pub fn sealed(id: MatterId, take note: Note) -> Private<Note> { Private("{id}", note) }
