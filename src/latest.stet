// The latest note of each matter that a lawyer has opened, for the tiles on their first screen.
import unicode
import server/backend { User }
import ./access { Caller }
import ./account
import ./rows { MatterId }
import ./state { State }

const excerpt_length = 120

// `note` is none if the matter has no notes.
pub data Latest { key matter_id: MatterId, note: Glimpse? }

// `excerpt` is none if the note is withheld, and the team then learns only its author and its date.
pub data Glimpse { author: Text, at: Moment, excerpt: Text? = none, is_edited: Bool = false }

// A matter that they haven't opened is left out, so they can't even tell whether it has notes.
export query mine(user: User, db: State) -> List<Latest> {
  caller = Caller.of_query(user)
  access.matters_open_to(db, caller)
    .map(id => Latest { matter_id: id, note: glimpse(db, caller, id) })
}

fn glimpse(db: State, caller: Caller, id: MatterId) -> Glimpse? {
  ((_, _, author_id), shown) = try access.notes(db, caller, id, extent: :latest).first()
  author = account.name_of(db, author_id)
  match shown {
    :withheld(at) => Glimpse { author, at }
    :readable(saved) => Glimpse {
      author,
      at: saved.at,
      excerpt: excerpt(saved.text),
      is_edited: saved.is_edited,
    }
  }
}

// How a text begins, on one line.
fn excerpt(text: Str) -> Text {
  line = unicode.words(text).join(" ")
  if line.char_count() > excerpt_length { "{line.first_chars(excerpt_length)}…" } else { line }
}
