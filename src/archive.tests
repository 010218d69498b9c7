import test_tabs { css }
import server/scenarios
import ./firm { Firm, bid, defense }
import ./main { play }

with scenarios

test "archiving withdraws the team and keeps the walls, and can be undone" with test_tabs {
  play(() => {
    firm = Firm()
    firm.oppose(bid, defense)
    firm.put_to_work(firm.ann, bid)
    firm.assign(firm.bo, bid)
    tab = firm.olga.open_tab("/matters/{bid}")
    tab.click("Archive")
    expect tab.has_text(css("dialog"), "This withdraws Ann and Bo.")
    tab.click("Archive it")

    expect firm.standing(firm.ann, bid) is :left and firm.standing(firm.ann, defense) is :walled
    expect firm.standing(firm.bo, bid) is :free and not tab.is_visible("Assign a lawyer")
    expect firm.assign(firm.cy, bid) fails e and e.message.contains("has been archived")
    assigning = firm.olga.open_tab("/matters/{defense}/assign?lawyer={firm.bo.id}")
    expect assigning.texts(css(".closure .badge")) == ["Archived"]

    tab.click("Restore")
    firm.assign(firm.cy, bid)
  })
}

test "a matter isn't archived if someone has joined it since the officer looked" {
  play(() => {
    firm = Firm()
    seen = Seen.of(firm.olga.send(Server.matters.one(bid)).filing)
    firm.assign(firm.ann, bid)
    expect firm.olga.send(Server.archive.put_away(seen)) fails e and e.code == "changed_elsewhere"
  })
}
