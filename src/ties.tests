import test_tabs { css }
import server/scenarios
import ./firm { Firm, bid, defense, hire, lease }
import ./main { play }
import ./people

with scenarios

test "a matter's page counts only the lawyers who can work on it" with test_tabs {
  play(() => {
    (firm, di, ed, _) = (Firm(), hire("Di"), hire("Ed"), hire("Flo"))
    for lawyer in [copy firm.ann, copy firm.cy, copy di] { firm.put_to_work(lawyer, bid) }
    for lawyer in [copy firm.bo, copy firm.cy] { firm.put_to_work(lawyer, defense) }
    firm.withdraw(di, bid)
    firm.assign(ed, bid)
    firm.olga.send(Server.people.set_disabled(ed.id, true))
    firm.oppose(bid, defense)

    // Ann works on it. She, Di and Flo are available, and it's closed to Bo and Cy.
    tab = firm.olga.open_tab("/matters/{bid}")
    expect tab.texts(css(".stats dd")) == ["1", "Needs 1 in all", "3", "2"]
    expect tab.texts(css("#team b")) == ["Ann", "Cy", "Ed"]
    expect tab.texts(css("#team .badge"))
      == ["Opened", "Blocked", "No longer practicing", "Not yet opened"]
    expect tab.texts(css("#others b")) == ["Bo", "Di"]
    expect tab.texts(css("#others small")) == ["Read “Bid defense”", "Opened Mar 1, 2027"]
  })
}

test "an officer is told whether a withdrawal will leave a mark" with test_tabs {
  play(() => {
    firm = Firm()
    firm.put_to_work(firm.ann, bid)
    firm.assign(firm.bo, bid)
    tab = firm.olga.open_tab("/matters/{bid}")
    for (name, warning) in [("Ann", "stays closed to them"), ("Bo", "will leave no mark")] {
      tab.click("Withdraw {name} from Takeover bid")
      expect tab.has_text(css("dialog"), warning)
      tab.click(css("dialog button", text: "Withdraw"))
      expect tab.screen().contains("{name} has been withdrawn.")
    }

    expect tab.is_visible("Nobody is assigned yet.") and tab.texts(css("#others b")) == ["Ann"]
  })
}

test "a person's page has their current, closed and past matters" with test_tabs {
  play(() => {
    firm = Firm()
    firm.oppose(bid, defense)
    firm.put_to_work(firm.ann, bid)
    firm.withdraw(firm.ann, bid)
    firm.assign(firm.ann, lease)
    tab = firm.olga.open_tab("/matters/{lease}")
    tab.click(css("#team a"))
    expect tab.texts(css("h1")) == ["Ann"] and tab.texts(css("#current b")) == ["Dock lease"]
    expect tab.texts(css("#closed b")) == ["Bid defense"]
      and tab.texts(css("#past b")) == ["Takeover bid"]
  })
}
