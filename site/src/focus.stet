// An element loses the focus when it becomes invisible. This gives it back once it shows again.
import browser

var remembered: Element? = none

pub fn remember() {
  if focused() is some(element) { @remembered = element }
}

// This does nothing if they've since put the focus somewhere else.
pub fn give_back() {
  element = @remembered.take() else return
  if focused() is none { element.focus(prevent_scroll: true) }
}

fn focused() -> Element? {
  element = try document.active_element
  if element.tag_name == "BODY" { none } else { element }
}
