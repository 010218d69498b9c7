// A matter's confidential notes, for the lawyers who have opened it.
import calls { Edit, Seen }
import server/backend { Tx, User }
import ./access { Caller }
import ./account
import ./rows { MatterId, Note, NoteText }
import ./state { State }

// A note as its author saw it, when they chose to delete it.
pub data Written { matter_id: MatterId, id: Text, text: NoteText }

pub data ListedNote { note: Written, author: Text, at: Moment, is_edited: Bool, is_mine: Bool }

export query list(user: User, db: State, matter_id: MatterId) -> List<ListedNote> {
  access.notes(db, Caller.of_query(user), matter_id).map(((key, saved)) => {
    (_, id, author_id) = key
    ListedNote {
      note: Written { matter_id, id, text: saved.text },
      author: account.name_of(db, author_id),
      at: saved.at,
      is_edited: saved.is_edited,
      is_mine: author_id == user.id,
    }
  })
}

export mutation add(edit db: State, edit tx: Tx, matter_id: MatterId, text: NoteText) {
  access.check_has_opened(db, Caller.of_change(tx), matter_id)
  id = tx.new_id()
  db.notes.insert((matter_id, id, tx.user_id), access.sealed(matter_id, Note { text, at: tx.now }))
}

export mutation update(
  edit db: State,
  edit tx: Tx,
  matter_id: MatterId,
  id: Text,
  change: Edit<NoteText>,
) -> NoteText {
  saved = own_note(db, Caller.of_change(tx), matter_id, id)
  text = change.over(saved.text)
  if text != saved.text {
    edited = Note { ..saved, text, is_edited: true }
    db.notes.put((matter_id, id, tx.user_id), access.sealed(matter_id, edited))
  }

  text
}

export mutation delete(edit db: State, edit tx: Tx, seen: Seen<Written>) {
  Written { matter_id, id, .. } = seen.value
  saved = own_note(db, Caller.of_change(tx), matter_id, id)
  seen.check_unchanged(Written { matter_id, id, text: saved.text })
  db.notes.remove((matter_id, id, tx.user_id))
}

fn own_note(db: State, caller: Caller, matter_id: MatterId, id: Str) -> Note {
  ((_, _, author_id), saved) = access.notes(db, caller, matter_id)
      .first_where(((key, _)) => key.1 == id)
    else fail calls.not_found("That note has been deleted.")
  if author_id != caller.id { fail calls.forbidden("Only its author can change a note.") }
  saved
}
