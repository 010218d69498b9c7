// A matter's confidential notes, for the lawyers who have opened it.
import calls { Edit, Seen }
import server/backend { Tx, User }
import ./access { Caller }
import ./account
import ./roles { Role }
import ./rows { MatterId, Note, NoteKey, NoteText }
import ./sealed_notes
import ./state { State }

// A note as its author saw it, when they chose to delete it.
pub data Written { matter_id: MatterId, id: Text, text: NoteText }

// `note` is none if it's withheld, and the team then learns only its author and its date.
pub data ListedNote {
  key id: Text,
  author: Text,
  at: Moment,
  note: Written? = none,
  is_edited: Bool = false,
  is_mine: Bool = false,
}

// The page changes `_returns` when it needs a fresh answer (site/src/absence.stet).
export query list(
  user: User,
  db: State,
  matter_id: MatterId,
  _returns: Int = 0,
) -> List<ListedNote> {
  claim succeeds
    == (user.role == Role.lawyer.rank()
      and db.is_assigned(user.id, matter_id)
      and db.has_read(user.id, matter_id)
      and not db.is_walled(user.id, matter_id))

  // It lists each of that matter's notes once, as it was saved or else as withheld, and nothing
  // else.
  claim if succeeds { result.size == db.notes.count_under(matter_id) }
  claim if succeeds {
    every shown in result {
      any author_id: Text { is_saved(db, matter_id, author_id, user.id, shown) }
    }
  }

  claim if succeeds {
    every key: NoteKey {
      if key.0 == matter_id and db.notes.has(key) { result.any(it => it.id == key.1) }
    }
  }

  sealed_notes.fetch(db, Caller.of_query(user), matter_id).map(((key, shown)) => {
    (_, id, author_id) = key
    author = account.name_of(db, author_id)
    match shown {
      :withheld(at) => ListedNote { id, author, at }
      :readable(saved) => ListedNote {
        id,
        author,
        at: saved.at,
        note: Written { matter_id, id, text: saved.text },
        is_edited: saved.is_edited,
        is_mine: author_id == user.id,
      }
    }
  })
}

spec fn is_saved(
  db: State,
  matter_id: MatterId,
  author_id: Text,
  reader_id: Text,
  shown: ListedNote,
) -> Bool {
  key = (matter_id, shown.id, author_id)
  sealed_notes.saved_note(db, key) is some(note)
    and shown.author == account.name_of(db, author_id)
    and shown.at == note.at
    and if sealed_notes.must_be_withheld(db, key, note) {
      shown.note is none and not shown.is_edited and not shown.is_mine
    } else {
      shown.note == Written { matter_id, id: shown.id, text: note.text }
        and shown.is_edited == note.is_edited
        and shown.is_mine == (author_id == reader_id)
    }
}

export mutation add(edit db: State, edit tx: Tx, matter_id: MatterId, text: NoteText) {
  access.check_has_opened(db, Caller.of_change(tx), matter_id)
  id = tx.new_id()
  note = Note { text, at: tx.now, saved_at: time_of_writing(db, tx) }
  db.notes.insert((matter_id, id, tx.user_id), sealed_notes.seal(matter_id, note))
}

export mutation update(
  edit db: State,
  edit tx: Tx,
  matter_id: MatterId,
  id: Text,
  change: Edit<NoteText>,
) -> NoteText {
  saved = own_note(db, Caller.of_change(tx), matter_id, id)
  text = change.over(saved.text)
  if text != saved.text {
    // If the clock has been set back, the note may still hold what an earlier edit put there.
    saved_at = max(time_of_writing(db, tx), saved.saved_at else saved.at)
    edited = Note { ..saved, text, is_edited: true, saved_at }
    db.notes.put((matter_id, id, tx.user_id), sealed_notes.seal(matter_id, edited))
  }

  text
}

export mutation delete(edit db: State, edit tx: Tx, seen: Seen<Written>) {
  Written { matter_id, id, .. } = seen.value
  saved = own_note(db, Caller.of_change(tx), matter_id, id)
  seen.check_unchanged(Written { matter_id, id, text: saved.text })
  db.notes.remove((matter_id, id, tx.user_id))
}

fn own_note(db: State, caller: Caller, matter_id: MatterId, id: Str) -> Note {
  ((_, _, author_id), shown) = sealed_notes.fetch(db, caller, matter_id)
      .first_where(((key, _)) => key.1 == id)
    else fail calls.not_found("That note has been deleted.")
  if author_id != caller.id { fail calls.forbidden("Only its author can change a note.") }
  :readable(saved) = shown else panic("a withheld note's author is blocked from its matter")
  saved
}

// That's now, unless the clock has been set back. A note mustn't seem to be older than anything
// that its author is already recorded as knowing.
fn time_of_writing(db: State, tx: Tx) -> Moment {
  claim every id: MatterId {
    if db.readings.row((tx.user_id, id)) is some(reading) { reading.at <= result }
  }

  claim every id: MatterId {
    if db.outside.row((tx.user_id, id)) is some(known) { known.earliest.starts_at <= result }
  }

  openings = db.readings.all().under(tx.user_id).values().map(it => it.at)
  starts = db.outside.all().under(tx.user_id).values().map(it => it.earliest.starts_at)
  latest = (openings + starts).max() else return tx.now
  max(latest, tx.now)
}
