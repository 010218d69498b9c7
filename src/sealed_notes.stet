// Notes as they're saved, sealed for their matter, and the one way to look inside them. That asks
// access.stet whether the caller may, and leaves out the text of each note that's withheld.
import server/private_rows { Private }
import ./access { Caller }
import ./rows { MatterId, Note, NoteKey, Seat }
import ./state { State }

// A note's owner is its matter.
pub fn seal(id: MatterId, take note: Note) -> Private<Note> { Private("{id}", note) }

// A note as its team may see it.
pub type Shown = readable(Note) | withheld(at: Moment)

pub type Extent = all | latest

// A matter's notes, newest first. No other code can look inside one, as a claim in main.stet says,
// so the text of a withheld note never leaves this function.
pub fn fetch(
  db: State,
  caller: Caller,
  id: MatterId,
  extent: Extent = :all,
) -> List<(NoteKey, Shown)> {
  claim succeeds
    == (caller.is_lawyer
      and db.is_assigned(caller.id, id)
      and db.has_read(caller.id, id)
      and not db.is_walled(caller.id, id))

  // They get that matter's notes and no others, and all of them if that's what they ask for.
  claim if succeeds {
    every (key, shown) in result { key.0 == id and shown.is_right(db, key) }
  }

  claim if succeeds and extent is :all {
    every key: NoteKey {
      if key.0 == id and db.notes.has(key) { result.any(it => it.0 == key) }
    }
  }

  claim if succeeds and extent is :all { result.size == db.notes.count_under(id) }
  claim if succeeds and extent is :latest { result.size == min(1, db.notes.count_under(id)) }
  claim if succeeds and result.first() is some((key, _)) { is_newest(db, key) }

  access.check_has_opened(db, caller, id)
  unsealed(db, id, extent)
}

fn unsealed(db: State, id: MatterId, extent: Extent) -> List<(NoteKey, Shown)> {
  reader = private_rows.read_as("{id}")
  saved = newest_first(db, id, extent)
  authors = Set.of(saved.map(((key, _)) => copy key.2)).into_list()
  crossings = Map.of(authors, author_id => (copy author_id, Crossing.of(db, author_id, id)))
  saved.map(((key, stored)) => {
    note = stored.read(reader) else panic("a note is kept under the matter that owns it")
    is_withheld = crossings[key.2].withholds(note)
    (key, if is_withheld { Shown.withheld(note.at) } else { Shown.readable(copy note) })
  })
}

fn newest_first(db: State, id: MatterId, extent: Extent) -> List<(NoteKey, Private<Note>)> {
  claim every (key, stored) in result { key.0 == id and identical(db.notes.row(key), some(stored)) }
  claim if extent is :all {
    every key: NoteKey {
      if key.0 == id and db.notes.has(key) { result.any(it => it.0 == key) }
    }
  }

  claim if extent is :all { result.size == db.notes.count_under(id) }
  claim if extent is :latest { result.size == min(1, db.notes.count_under(id)) }
  claim if result.first() is some((key, _)) { is_newest(db, key) }

  walk = db.notes.all().under(id).reversed()
  match extent {
    :all => walk.to_list()
    :latest => walk.limit(1).to_list()
  }
}

// ## Withholding

// When someone came to know the other side of a matter: their first opening of any opponent, and
// the earliest start of their outside knowledge of one.
data Crossing { opened_at: Moment?, outside_since: Moment? }

fn Crossing.of(db: State, person_id: Text, id: MatterId) -> Crossing {
  claim is_earliest(result.opened_at, db, id, other => db.readings.row((person_id, other))?.at)
  claim is_earliest(
    result.outside_since,
    db,
    id,
    other => db.outside.row((person_id, other))?.earliest.starts_at,
  )

  opponents = db.opponents(id)
  Crossing {
    opened_at: opponents.filter_map(it => db.readings.get((person_id, it))?.at).min(),
    outside_since: opponents
      .filter_map(it => db.outside.get((person_id, it))?.earliest.starts_at)
      .min(),
  }
}

// Whether `found` is the earliest time that any of a matter's opponents has, or none if none does.
spec fn is_earliest(
  found: Moment?,
  db: State,
  id: MatterId,
  time_of: fn(MatterId) -> Moment?,
) -> Bool {
  (every other: MatterId {
    if db.opposes(id, other) and time_of(other) is some(at) { found is some(first) and first <= at }
  })
    and if found is not none {
      any other: MatterId { db.opposes(id, other) and time_of(other) == found }
    }
}

// Whether its author's note may hold the other side's secrets.
//
// A note's `saved_at` is never before an opening that came first, whatever the clock says
// (`notes.time_of_writing`), so for an opening that settles it. Outside knowledge reaches back to a
// day on the calendar, so the time of writing counts too. That's only the later of the two if an
// older release saved an edit while the clock was set back.
fn Crossing.withholds(self, note: Note) -> Bool {
  if @opened_at is some(opening) and was_saved_since(note, opening) { return true }
  @outside_since is some(start) and (was_saved_since(note, start) or note.at >= start)
}

// An edit that an older release saved has no date, so it may have been made at any time.
fn was_saved_since(note: Note, since: Moment) -> Bool {
  saved_at = note.saved_at else return note.is_edited or note.at >= since
  saved_at >= since
}

// ## What has to be shown
// These are for claims, and share nothing with the code above.

// Rule 8 in NOTES.md. This reads the tables itself, so that a mistake in walls.stet wouldn't
// change it too.
pub spec fn must_be_withheld(db: State, key: NoteKey, note: Note) -> Bool {
  any other: MatterId {
    other != key.0
      and (db.conflicts.has((key.0, other)) or db.conflicts.has((other, key.0)))
      and (follows_opening(db, (key.2, other), note) or follows_outside(db, (key.2, other), note))
  }
}

spec fn follows_opening(db: State, seat: Seat, note: Note) -> Bool {
  db.readings.row(seat) is some(opening) and match note.saved_at {
    some(saved_at) => saved_at >= opening.at
    none => note.is_edited or note.at >= opening.at
  }
}

spec fn follows_outside(db: State, seat: Seat, note: Note) -> Bool {
  db.outside.row(seat)?.earliest.starts_at is some(start)
    and (note.at >= start
      or if note.saved_at is some(saved_at) { saved_at >= start } else { note.is_edited })
}

// It's the note as it was saved, or just its date, exactly when it has to be withheld.
pub spec fn Shown.is_right(self, db: State, key: NoteKey) -> Bool {
  saved_note(db, key) is some(note)
    and self == if must_be_withheld(db, key, note) { :withheld(note.at) } else { :readable(note) }
}

// No note of its matter was added after it, since later ids sort after earlier ones.
pub spec fn is_newest(db: State, key: NoteKey) -> Bool {
  every other: NoteKey {
    if other.0 == key.0 and db.notes.has(other) { other <= key }
  }
}

// Only claims can call this, since it's never built.
pub spec fn saved_note(db: State, key: NoteKey) -> Note? {
  (try db.notes.row(key)).read(private_rows.read_as("{key.0}"))
}
