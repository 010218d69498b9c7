// The latest note of each matter that a lawyer has opened, for the tiles on their first screen.
import unicode
import server/backend { User }
import ./access { Caller }
import ./account
import ./roles { Role }
import ./rows { MatterId, NoteKey }
import ./sealed_notes
import ./state { State }

const excerpt_length = 120

// `note` is none if the matter has no notes.
pub data Latest { key matter_id: MatterId, note: Glimpse? }

// `excerpt` is none if the note is withheld, and the team then learns only its author and its date.
pub data Glimpse { author: Text, at: Moment, excerpt: Text? = none, is_edited: Bool = false }

// A matter that they haven't opened is left out, so they can't even tell whether it has notes.
// `_returns` is as for `notes.list`.
export query mine(user: User, db: State, _returns: Int = 0) -> List<Latest> {
  claim succeeds and every id: MatterId {
    result.any(it => it.matter_id == id)
      == (user.role == Role.lawyer.rank()
        and db.is_assigned(user.id, id)
        and db.has_read(user.id, id)
        and not db.is_walled(user.id, id))
  }

  claim succeeds and every tile in result { is_latest(db, tile.matter_id, tile.note) }

  caller = Caller.of_query(user)
  access.matters_open_to(db, caller)
    .map(id => Latest { matter_id: id, note: glimpse(db, caller, id) })
}

// It's that matter's newest note, as that's saved now or else as withheld, or the matter has none.
spec fn is_latest(db: State, id: MatterId, shown: Glimpse?) -> Bool {
  seen = shown else return db.notes.count_under(id) == 0
  any key: NoteKey {
    key.0 == id and sealed_notes.is_newest(db, key) and seen.is_of(db, key)
  }
}

spec fn Glimpse.is_of(self, db: State, key: NoteKey) -> Bool {
  sealed_notes.saved_note(db, key) is some(note)
    and @author == account.name_of(db, key.2)
    and @at == note.at
    and if sealed_notes.must_be_withheld(db, key, note) {
      @excerpt is none and not @is_edited
    } else {
      @excerpt == excerpt(note.text) and @is_edited == note.is_edited
    }
}

fn glimpse(db: State, caller: Caller, id: MatterId) -> Glimpse? {
  ((_, _, author_id), shown) = try sealed_notes.fetch(db, caller, id, extent: :latest).first()
  author = account.name_of(db, author_id)
  match shown {
    :withheld(at) => Glimpse { author, at }
    :readable(saved) => Glimpse {
      author,
      at: saved.at,
      excerpt: excerpt(saved.text),
      is_edited: saved.is_edited,
    }
  }
}

// How a text begins, on one line.
fn excerpt(text: Str) -> Text {
  line = unicode.words(text).join(" ")
  if line.char_count() > excerpt_length { "{line.first_chars(excerpt_length)}…" } else { line }
}
