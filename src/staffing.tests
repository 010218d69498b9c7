import test_tabs { css }
import server/scenarios
import ./firm { Firm, bid, defense, hire, lease }
import ./main { play }
import ./people { invited }
import ./rows { UserName }
import ./screens { table_rows }

with scenarios

test "nobody is assigned on a preview that's out of date" {
  play(() => {
    firm = Firm()
    firm.oppose(bid, defense)
    seen = Seen.of(firm.receipt(firm.ann, bid))
    match each("a new conflict", "a colleague's assignment", "a leaver") {
      "a new conflict" => firm.oppose(bid, lease)
      "a colleague's assignment" => firm.assign(firm.bo, bid)
      else => firm.olga.send(Server.people.set_disabled(firm.cy.id, true))
    }

    expect firm.olga.send(Server.staffing.assign(seen)) fails e
      and e.message.contains("preview has just changed")
    expect firm.standing(firm.ann, bid) is :free
  })
}

test "only a lawyer who is with the firm can be assigned, and only once" {
  play(() => {
    firm = Firm()
    (anns, bos) = (firm.receipt(firm.ann, bid), firm.receipt(firm.bo, bid))
    oscars = Receipt { ..anns, lawyer_id: invited("Oscar", :officer).1 }
    firm.olga.send(Server.people.set_disabled(firm.bo.id, true))
    for refused in [oscars, bos] {
      expect firm.olga.send(Server.staffing.assign(Seen.of(refused))) fails e
        and e.message == "Only a lawyer who is with the firm can be assigned."
    }

    expect firm.ann.client.send(Server.staffing.assign(Seen.of(anns))) fails e
      and e.kind is :forbidden
    firm.assign(firm.ann, bid)
    expect firm.olga.send(Server.staffing.assign(Seen.of(anns))) fails e
      and e.message == "Ann is already on this matter."
  })
}

test "a late withdrawal doesn't undo a newer assignment" {
  play(() => {
    firm = Firm()
    firm.assign(firm.ann, bid)
    withdrawal = Server.staffing.withdraw(Seen.of(firm.place(firm.ann, bid)))
    firm.olga.send(withdrawal)
    expect firm.standing(firm.ann, bid) is :free
    scenarios.wait(1m)
    firm.assign(firm.ann, bid)
    expect firm.olga.send(withdrawal) fails e and e.code == "changed_elsewhere"
  })
}

test "a large firm can staff a matter that has a hundred opponents" {
  set_time_limit(5m)
  play(() => {
    firm = Firm()
    for number in 1..=300 {
      name = UserName.of("Lawyer number {number}") else panic("that's short enough")
      firm.olga.send(Server.people.invite(name, "lawyer{number}@example.com", :lawyer))
    }

    for _ in 1..=100 { firm.oppose(bid, firm.list("Claim", "A creditor")) }
    firm.assign(firm.ann, bid)
    expect firm.standing(firm.ann, bid) is :assigned
  })
}

// ## Through the page

test "an officer compares lawyers, sees what would close and who would remain, and assigns one"
    with test_tabs {
  play(() => {
    (firm, di, _) = (Firm(), hire("Di"), hire("Ed"))
    firm.oppose(bid, defense)
    firm.put_to_work(firm.ann, lease)
    firm.put_to_work(firm.bo, defense)
    firm.assign(firm.cy, bid)
    firm.olga.send(Server.people.set_disabled(di.id, true))

    tab = firm.olga.open_tab("/matters/{bid}")
    tab.click("Assign a lawyer")
    expect table_rows(tab) == [
      "Ed | Available | 0 | 1",
      "Ann | Available | 1 | 1",
      "Bo | Walled off | 1 | ",
      "Cy | Not yet opened | 1 | ",
    ]
    tab.click("Bo")
    expect tab.is_visible("This matter is closed to Bo, who has read the other side.")

    tab.click("Ann")
    expect tab.texts(css(".closure b")) == ["Bid defense"]
      and tab.is_visible("2 would remain · needs 1")
    expect tab.texts(css(".closure dt, .closure dd"))
      == ["On its team", "Bo", "Could join", "Ed", "At risk", "Cy"]
    expect tab.count(css(".closure .alert")) == 0
    tab.click("Assign Ann")
    expect tab.address() == "/matters/{bid}" and tab.texts(css("#team b")) == ["Ann", "Cy"]
  })
}

test "a preview warns of a shortage, and of being assigned to both sides" with test_tabs {
  play(() => {
    firm = Firm()
    firm.oppose(bid, defense)
    firm.assign(firm.ann, defense)
    firm.put_to_work(firm.bo, bid)
    tab = firm.olga.open_tab("/matters/{bid}/assign?lawyer={firm.ann.id}")
    expect tab.texts(css(".closure .alert"))
      == ["Ann is assigned here too, and will keep only the side that they open first."]

    // The last free lawyer goes while the preview is on the screen.
    firm.put_to_work(firm.cy, bid)
    scenarios.wait(2s)
    expect tab.is_visible("0 would remain · needs 1")
      and tab.is_visible("Too few lawyers would remain to staff it.")
    tab.click("Assign Ann")
    expect firm.standing(firm.ann, bid) is :free
    tab.click("Assign Ann")
    expect firm.standing(firm.ann, bid) is :assigned
  })
}

test "a preview doesn't promise a clean withdrawal for someone who is returning" with test_tabs {
  play(() => {
    firm = Firm()
    firm.put_to_work(firm.ann, bid)
    firm.withdraw(firm.ann, bid)
    tab = firm.olga.open_tab("/matters/{bid}/assign?lawyer={firm.ann.id}")
    expect tab.screen().contains("read these notes before") and not tab.screen().contains("no mark")
  })
}
