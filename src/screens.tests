// What several files of tests do on a screen, or read from one.
import test_tabs { BrowserTab, css }
import ./firm { Firm }
import ./rows { MatterId }

// The page's own notices, and then whatever the browser has asked.
pub fn warnings(tab: BrowserTab) -> List<Text> {
  tab.texts(css("#notices")) + tab.browser_messages()
}

// The rows of the table on the screen, each as "one | two | three".
pub fn table_rows(tab: BrowserTab) -> List<Text> {
  cells = tab.texts(css("tbody td"))
  cells.chunks(tab.count(css("thead th"))).map(row => row.join(" | "))
}

// A choice in a picker.
pub fn option(text: Str) -> Text { css("[role=option]", showing: text) }

// Olga has pressed "Record a conflict" on this matter's page.
pub fn opponent_picker(firm: Firm, id: MatterId) -> BrowserTab {
  tab = firm.olga.open_tab("/matters/{id}")
  tab.click("Record a conflict")
  tab
}

// What that dialog says once an opponent has been chosen.
pub fn proposed_conflict(tab: BrowserTab) -> Text {
  tab.texts(css("#conflict > p:first-child")).join("")
}
