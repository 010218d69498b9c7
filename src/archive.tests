import test_tabs { css }
import server/scenarios
import ./firm { Firm, bid, defense, firm_at_work }
import ./main { play }
import ./notes
import ./state { Standing }

with scenarios

test "archiving withdraws the team and keeps the walls, and can be undone" with test_tabs {
  play(() => {
    firm = Firm()
    firm.oppose(bid, defense)
    firm.put_to_work(firm.ann, bid)
    firm.assign(firm.bo, bid)
    tab = firm.olga.open_tab("/matters/{bid}")
    tab.click("Archive")
    expect tab.has_text(css("dialog"), "This withdraws Ann and Bo.")
    expect tab.has_text(css("dialog"), "stays closed to Ann, who opened its notes.")
    tab.click("Archive it")

    expect firm.standing(firm.ann, bid) is :left and firm.standing(firm.ann, defense) is :walled
    expect firm.standing(firm.bo, bid) is :free and not tab.is_visible("Assign a lawyer")
    expect firm.assign(firm.cy, bid) fails e and e.message.contains("has been archived")
    assigning = firm.olga.open_tab("/matters/{defense}/assign?lawyer={firm.bo.id}")
    expect assigning.texts(css(".closure .badge")) == ["Archived"]

    tab.click("Restore")
    firm.assign(firm.cy, bid)
  })
}

test "the question names the whole team, and then those who have opened the notes" with test_tabs {
  play(() => {
    firm = firm_at_work(ann: [bid], bo: [bid])
    firm.assign(firm.cy, bid)
    tab = firm.olga.open_tab("/matters/{bid}")
    tab.click("Archive")
    expect tab.is_visible(
      "Its notes and its walls are kept. This withdraws Ann, Bo and Cy. Any matter that opposes it stays closed to Ann and Bo, who opened its notes."
    )
  })
}

test "a matter isn't archived if someone has joined it since the officer looked" {
  play(() => {
    firm = Firm()
    seen = Seen.of(firm.olga.send(Server.matters.one(bid)).filing)
    firm.assign(firm.ann, bid)
    expect firm.olga.send(Server.archive.put_away(seen)) fails e and e.code == "changed_elsewhere"
  })
}

test "archiving is stopped once if a lawyer has opened the notes since Archive was pressed"
    with test_tabs {
  play(() => {
    firm = Firm()
    firm.assign(firm.ann, bid)
    tab = firm.olga.open_tab("/matters/{bid}")
    expect tab.texts(css("#team .badge")) == ["Not yet opened"]
    tab.click("Archive")

    // Her page may or may not hear of it in time.
    is_cut_off = each(false, true)
    if is_cut_off { tab.set_network(:offline) }
    firm.ann.open(bid)
    scenarios.wait(2s)
    tab.click("Archive it")
    if is_cut_off { tab.set_network(:ok) }
    scenarios.wait(10s)
    expect firm.standing(firm.ann, bid) is :working
    expect tab.has_text(css("#notices"), "changed") and tab.texts(css("#team .badge")) == ["Opened"]

    tab.click("Archive")
    tab.click("Archive it")
    expect firm.standing(firm.ann, bid) is :left
  })
}

test "it isn't stopped by an opening from before Archive was pressed, or by a note" with test_tabs {
  play(() => {
    firm = Firm()
    firm.assign(firm.ann, bid)
    is_watching = each(false, true)
    if not is_watching { firm.ann.open(bid) }
    tab = firm.olga.open_tab("/matters/{bid}")
    if is_watching { firm.ann.open(bid) }
    scenarios.wait(2s)
    tab.click("Archive")
    firm.ann.client.send(Server.notes.add(bid, "Settle"))
    scenarios.wait(2s)
    tab.click("Archive it")
    expect firm.standing(firm.ann, bid) is :left
  })
}

test "an officer is stopped once if the team has changed while they looked at it" with test_tabs {
  play(() => {
    firm = Firm()
    tab = firm.olga.open_tab("/matters/{bid}")
    firm.assign(firm.ann, bid)
    for standing in [Standing.assigned, :free] {
      scenarios.wait(2s)
      tab.click("Archive")
      tab.click("Archive it")
      expect firm.standing(firm.ann, bid) == standing
    }
  })
}
