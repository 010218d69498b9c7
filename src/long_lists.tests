// The screens that show only the first 50 of a list.
import test_tabs { BrowserTab, css }
import server/scenarios
import ./firm { Firm, bid }
import ./main { play }

with scenarios, test_tabs

// With the lease, Cedar has 60 matters, and the firm has 62.
fn firm_of_62_matters() -> Firm {
  firm = Firm()
  for _ in 1..=59 { _ = firm.list("Claim", "Cedar") }
  firm
}

fn picker(firm: Firm) -> BrowserTab {
  tab = firm.olga.open_tab("/matters/{bid}")
  tab.click("Record a conflict")
  tab
}

test "the picker of opposing matters says how many more match" {
  play(() => {
    tab = picker(firm_of_62_matters())
    tab.type("Opposing matter", "Cedar")
    expect tab.count(css("[role=option]")) == 50
    expect tab.is_visible("10 more match. Keep typing to narrow the list.")
    tab.type("Opposing matter", "1004")
    expect tab.texts(css("[role=option] small")) == ["Cedar · No. 1004"]
    expect not tab.screen().contains("more match")
  })
}

test "the overview shows the 50 lowest-numbered understaffed matters, and links to the rest" {
  play(() => {
    tab = firm_of_62_matters().olga.open_tab("/")
    shown = tab.texts(css("#attention small"))
    expect shown.size == 50 and shown[0] == "Acme · No. 1001" and shown[49] == "Cedar · No. 1050"
    expect tab.texts(css("#more-short")) == ["12 more matters need lawyers. See all matters"]
    tab.click("See all matters")
    expect tab.address() == "/matters"
  })
}
