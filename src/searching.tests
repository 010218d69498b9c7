// A search is never unsaved work, so nothing that becomes of one may bring a warning.
import test_tabs { BrowserTab, css }
import server/scenarios
import ./firm { Firm, bid }
import ./main { play }

with scenarios, test_tabs

pub fn picker(firm: Firm) -> BrowserTab {
  tab = firm.olga.open_tab("/matters/{bid}")
  tab.click("Record a conflict")
  tab
}

pub fn option(text: Str) -> Text { css("[role=option]", showing: text) }

// The page's own notices, and then whatever the browser has asked.
pub fn warnings(tab: BrowserTab) -> List<Text> {
  tab.texts(css("#notices")) + tab.browser_messages()
}

pub fn proposed_conflict(tab: BrowserTab) -> Text {
  tab.texts(css("#conflict > p:first-child")).join("")
}

test "an officer who searches, clicks and records is told only that the conflict is recorded" {
  play(() => {
    tab = picker(Firm())
    tab.type("Opposing matter", "Birch")
    tab.click(option("Bid defense"))
    expect proposed_conflict(tab) == "Takeover bid (Acme) opposes Bid defense (Birch)."
    expect warnings(tab) == []

    tab.type("Reason, which only officers see", "Same takeover")
    tab.click("Record conflict")
    expect tab.texts(css(".toast")) == ["The conflict has been recorded. ×"]
    expect warnings(tab) == []
    scenarios.wait(2m)
    expect warnings(tab) == []

    tab.click("Walls")
    expect tab.texts(css(".wall-side > p a")) == ["Takeover bid", "Bid defense"]
    expect tab.has_text(css(".wall"), "Same takeover") and warnings(tab) == []
  })
}
