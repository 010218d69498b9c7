// Stet's warning of lost typing quotes it, and an edit has its note's words. So if a stale note
// (absence.stet) doesn't come back, this gives a warning that has none of them instead.
import notices { Notice, Notices }
import unicode
import widgets/toasts

// The text of each edit whose note is stale, or went while it was, by that note's id. It has to
// outlast its editor, since the warning only comes once that has gone.
var stale_edits = Map<Text, Text>()

// Goes in each editor of a saved note.
pub view KeepOutOfWarnings(note_id: Text, text: Text, is_stale: Bool) {
  task follow {
    restart on is_stale, text

    if is_stale { @stale_edits[note_id] = text } else { _ = @stale_edits.swap_remove(note_id) }
  }
}

const lost_edit =
  "A note that you were editing is no longer open to you, and your text may not have been saved."

const lost_typing = "This page has changed, and your text may not have been saved."

// Goes in the outermost layout.
pub view WarnWithoutQuoting() {
  // Stet would draw its own again if anything covered this view, so that has to be dismissed.
  task replace {
    restart on notices.all

    for notice in notices.all {
      if quotes_a_stale_edit(notice) {
        notice.choose(:dismiss)
        toasts.show(lost_edit, kind: :warning, duration: 0s)
        rest = rest_of_quote(notice)
        if not rest.is_empty() {
          toasts.show("{lost_typing} You had typed: “{rest}”", kind: :warning, duration: 0s)
        }
      }
    }
  }

  // This keeps it from being drawn until then.
  if not @stale_edits.is_empty() {
    <Notices status>
      view show(notice) {
        if quotes_a_stale_edit(notice) { {lost_edit} }
      }
    </Notices>
  }
}

// Stet makes one quote of all the fields that go at once, each trimmed and on lines of its own.
fn quotes_a_stale_edit(notice: Notice) -> Bool {
  quoted = Set.of(lines_of(notice.quote))
  @stale_edits.any((_, text) => {
    lines = lines_of(text)
    not lines.is_empty() and lines.all(it => quoted.has(it))
  })
}

// What else such a notice quotes, as it does a new note that went with the edit.
fn rest_of_quote(notice: Notice) -> Text {
  stale = Set.of(@stale_edits.values().flat_map(text => lines_of(text)))
  lines_of(notice.quote).filter(it => not stale.has(it)).join("\n")
}

fn lines_of(text: Str) -> List<Text> {
  text.lines().map(it => unicode.words(it).join(" ")).filter(it => not it.is_empty())
}
