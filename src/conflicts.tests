import calls { Edit }
import test_tabs { css }
import server/scenarios
import ./firm { Firm, bid, defense, firm_at_work, hire, lease }
import ./main { play }
import ./notes
import ./screens { opponent_picker, option }

with scenarios

test "an officer records a conflict, sees it from both sides, and retracts it" with test_tabs {
  play(() => {
    tab = opponent_picker(Firm(), bid)
    expect tab.texts(css("[role=option] small")) == ["Cedar · No. 1003", "Birch · No. 1002"]
    tab.type("Opposing matter", "birch")
    tab.click(css("[role=option]"))
    tab.type("Reason, which only officers see", "Acme is bidding for Birch.")
    tab.click("Record conflict")
    expect tab.texts(css(".wall-side > p a")) == ["Takeover bid", "Bid defense"]

    tab.click("Bid defense")
    expect tab.texts(css(".wall-side > p a")) == ["Bid defense", "Takeover bid"]
    expect tab.has_text(css(".wall"), "Acme is bidding for Birch.")
      and tab.has_text(css(".wall"), "Recorded by Olga")
    tab.click("Retract Bid defense against Takeover bid")
    tab.click(css("dialog button", text: "Retract"))
    expect tab.count(css(".wall")) == 0
  })
}

test "a conflict needs two real matters, and is recorded once" {
  play(() => {
    firm = Firm()
    firm.oppose(bid, defense)
    expect firm.oppose(defense, bid) fails e
      and e.message == "That conflict has already been recorded."
    expect firm.oppose(bid, bid) fails e and e.message == "A matter can't oppose itself."
    expect firm.oppose(bid, 7) fails e and e.kind is :not_found
    expect firm.oppose(7, bid) fails e and e.kind is :not_found
    expect firm.olga.send(Server.conflicts.candidates(defense)).map(it => it.id) == [lease]
  })
}

test "a late retraction doesn't undo a conflict that has been recorded again" {
  play(() => {
    firm = Firm()
    firm.oppose(bid, defense)
    retraction =
      Server.conflicts.retract(Seen.of(firm.olga.send(Server.conflicts.around(bid))[0].conflict))
    firm.olga.send(retraction)
    scenarios.wait(1m)
    firm.oppose(bid, defense)
    expect firm.olga.send(retraction) fails e and e.code == "changed_elsewhere"
  })
}

// Ann has read both the bid and the defense, Bo the bid, and Cy is assigned to both.
fn tangled_firm() -> Firm {
  firm = Firm()
  for id in [bid, defense] {
    firm.put_to_work(firm.ann, id)
    firm.assign(firm.cy, id)
  }

  firm.put_to_work(firm.bo, bid)
  firm.withdraw(firm.bo, bid)
  firm
}

test "before recording a conflict, an officer sees whom it will block and wall off" with test_tabs {
  play(() => {
    firm = tangled_firm()
    firm.put_to_work(hire("Di"), defense)
    tab = opponent_picker(firm, bid)
    tab.type("Opposing matter", "1002")
    tab.click(css("[role=option]"))
    expect tab.texts(css("dialog .alert")) == [
      "Ann will be blocked from both matters, having read both.",
      "Any note that Ann wrote or edited in either matter after opening the other will be withheld from its team.",
      "“Bid defense” will close to Bo.",
      "“Takeover bid” will close to Di.",
    ]

    tab.type("Reason, which only officers see", "Acme is bidding for Birch.")
    tab.click("Record conflict")
    expect tab.has_text(css(".toast"), "It blocks Ann.")
  })
}

test "a conflict blocks a reader and an outsider in order of name, and keeps their edits from them"
    with test_tabs {
  play(() => {
    firm = firm_at_work(ann: [bid], bo: [bid, defense])
    _ = firm.record(firm.ann, defense, day: "2026-06-01")
    firm.put_to_work(firm.cy, bid)
    edits = [copy firm.ann, copy firm.bo, copy firm.cy].map(
      lawyer => (
        lawyer.client.with_header("idempotency-key", "the-edit"),
        Server.notes.update(bid, lawyer.write(bid, "Draft").id, Edit.of("Draft", "Settle")),
      )
    )
    for (client, editing) in edits { expect client.send(editing) == "Settle" }

    tab = opponent_picker(firm, bid)
    tab.click(option("Bid defense"))
    expect tab.is_visible("Ann and Bo will be blocked from both matters, knowing both.")
    expect tab.is_visible("“Bid defense” will close to Cy.")
    tab.type("Reason, which only officers see", "Same takeover")
    expect firm.logged_by(() => tab.click("Record conflict")) == [
      "Olga: Recorded that “Takeover bid” (1001) opposes “Bid defense” (1002): Same takeover",
      "Olga: Blocked Ann, who had read “Takeover bid” (1001) and had outside knowledge of “Bid defense” (1002)",
      "Olga: Blocked Bo, who had read both “Takeover bid” (1001) and “Bid defense” (1002)",
    ]

    replies = edits.map(((client, editing)) => client.post_call(editing))
    expect replies.map(it => it.contains("already_done")) == [true, true, false]
    expect replies.map(it => it.contains("Settle")) == [false, false, true]
    expect firm.cy.client.send(Server.notes.list(bid)).map(it => (it.author, it.note?.text))
      == [("Cy", "Settle"), ("Bo", none), ("Ann", none)]
  })
}

test "a wall shows who is on each side, and is permanent once one has been read" with test_tabs {
  play(() => {
    firm = tangled_firm()
    firm.oppose(defense, bid)
    tab = firm.olga.open_tab("/walls")
    expect tab.texts(css(".wall-side:first-child dt, .wall-side:first-child dd"))
      == ["Not yet opened", "Cy", "Blocked", "Ann"]
    expect tab.texts(css(".wall-side:last-child dt, .wall-side:last-child dd"))
      == ["Read by", "Bo", "Not yet opened", "Cy", "Blocked", "Ann"]

    firm.oppose(lease, defense)
    tab.reload()
    expect tab.texts(css(".wall footer > :last-child")) == ["Permanent", "Permanent"]
    tab.type("Search the walls", "cedar")
    expect tab.texts(css(".wall-side > p a")) == ["Dock lease", "Bid defense"]
    for wall in firm.olga.send(Server.conflicts.list()) {
      expect firm.olga.send(Server.conflicts.retract(Seen.of(wall.conflict))) fails e
        and e.message.contains("permanent")
    }
  })
}

test "a firm that has a block still starts on a full disk" {
  play(() => {
    firm = tangled_firm()
    firm.oppose(bid, defense)
    scenarios.send_sigterm()
    scenarios.set_disk_fault(:full)
    scenarios.start([])
    expect firm.standing(firm.ann, bid) is :blocked
  })
}
