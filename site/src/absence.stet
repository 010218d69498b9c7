// A tab hears of no changes while it's hidden or signed out. So when someone comes back to it, a
// note that it has may since have been closed to them, withheld or deleted. Its notes are *stale*
// from when they leave until the server has answered again. They're then invisible, and not
// removed, which keeps any edit and their place on the page.
import browser
import calls
import notices { Notice, Notices }
import tab
import unicode
import widgets/toasts

var is_away = false

// A query for notes takes this, so that only an answer to a request made since their latest return
// counts as one.
pub var returns = 0

// An element loses the focus when it becomes invisible.
var left_focused: Element? = none

task watch {
  restart on tab.visible, Server.session_ended

  was_away = @is_away
  @is_away = not tab.visible or Server.session_ended
  if was_away and not @is_away { @returns += 1 }
  if @is_away and not was_away and focused() is some(element) { @left_focused = element }
}

fn focused() -> Element? {
  element = try document.active_element
  if element.tag_name == "BODY" { none } else { element }
}

fn give_back_the_focus() {
  element = @left_focused.take() else return
  if focused() is none { element.focus(prevent_scroll: true) }
}

// Such a query's last answer. Whatever draws a note from it needs the class "stale" while it is.
pub helper last_answer<T: Owned + Copy + Equal>(answer: T?) {
  live kept = calls.keep_previous(answer)
  pub live value: T? = @kept.value
  pub live is_stale = @value is not none and (@is_away or answer is none)

  task resume {
    run while not @is_stale

    await next_draw()
    give_back_the_focus()
  }
}

pub view WhyHidden() {
  <p class="why-hidden card" role="status">
    if not tab.online { "You're offline. " }
    "The notes are hidden until the server confirms that you may still see them."
  </p>
}

// The text of each edit whose note is stale, or went while it was, by that note's id.
var stale_edits = Map<Text, Text>()

pub fn set_stale_edit(id: Text, text: Text?) {
  if text is some(words) { @stale_edits[id] = words } else { _ = @stale_edits.swap_remove(id) }
}

// Stet makes one quote of all the fields that go at once. It trims each, and starts it on a new
// line.
fn quotes_a_stale_edit(notice: Notice) -> Bool {
  quoted = Set.of(lines_of(notice.quote))
  @stale_edits.any((_, text) => {
    lines = lines_of(text)
    not lines.is_empty() and lines.all(it => quoted.has(it))
  })
}

// What else such a notice quotes, as it does a new note that went with the edit.
fn rest_of_quote(notice: Notice) -> Text {
  stale = Set.of(@stale_edits.values().flat_map(text => lines_of(text)))
  lines_of(notice.quote).filter(it => not stale.has(it)).join("\n")
}

fn lines_of(text: Str) -> List<Text> {
  text.lines().map(it => unicode.words(it).join(" ")).filter(it => not it.is_empty())
}

const lost_typing = "This page has changed, and your text may not have been saved."

const lost_edit =
  "A note that you were editing is no longer open to you, and your text may not have been saved."

// Stet's warning of lost typing quotes it, and an edit has its note's words. So if a stale note
// doesn't come back, this gives a warning that has none of them instead.
pub view WarnWithoutQuoting() {
  // Stet would draw its own again if anything covered this view, so that has to be dismissed.
  task replace {
    restart on notices.all

    for notice in notices.all {
      if quotes_a_stale_edit(notice) {
        notice.choose(:dismiss)
        toasts.show(lost_edit, kind: :warning, duration: 0s)
        rest = rest_of_quote(notice)
        if not rest.is_empty() {
          toasts.show("{lost_typing} You had typed: “{rest}”", kind: :warning, duration: 0s)
        }
      }
    }
  }

  // This keeps it from being drawn until then.
  if not @stale_edits.is_empty() {
    <Notices status>
      view show(notice) {
        if quotes_a_stale_edit(notice) { {lost_edit} }
      }
    </Notices>
  }
}
