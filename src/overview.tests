import calls { Seen }
import test_tabs { css }
import server/scenarios
import ./account { signed_in }
import ./archive
import ./firm { Firm, bid, defense, hire, lease }
import ./main { play }
import ./matters { Details }
import ./people

with scenarios

test "the overview lists what needs an officer, worst first" with test_tabs {
  play(() => {
    (firm, di, _) = (Firm(), hire("Di"), hire("Ed"))
    firm.assign(firm.ann, defense)
    firm.put_to_work(firm.ann, bid)
    for id in [bid, defense] {
      firm.put_to_work(firm.bo, id)
      firm.assign(firm.cy, id)
    }

    firm.assign(di, lease)
    firm.olga.send(Server.people.set_disabled(di.id, true))
    firm.oppose(defense, bid)

    tab = firm.olga.open_tab("/")
    expect tab.texts(css(".stats dd")) == ["3", "1", "4", "2"]
    expect tab.texts(css("#attention p")) == [
      "Bo is blocked from Takeover bid",
      "Bo is blocked from Bid defense",
      "Ann is walled off from Bid defense",
      "Di no longer practices here, but is on Dock lease",
      "Cy is on both Takeover bid and Bid defense",
      "Dock lease needs 1 more lawyer",
    ]
    expect tab.texts(css("#recent p"))[0].starts_with("Blocked Bo")

    tab.click("Withdraw Bo from Takeover bid")
    tab.click(css("dialog button", text: "Withdraw"))
    expect tab.texts(css("#attention p"))[0] == "Bo is blocked from Bid defense"
  })
}

test "a new firm is shown how to start, and a staffed one that all is well" with test_tabs {
  play(() => {
    expect signed_in("admin").open_tab("/").is_visible("Getting started")
    _ = hire("Di")  // That's only the first step.
    expect signed_in("admin").open_tab("/").is_visible("Getting started")
    firm = Firm()
    for id in [bid, defense, lease] { firm.assign(firm.ann, id) }
    expect firm.olga.open_tab("/").has_text(css(".empty"), "Every matter is staffed")
  })
}

test "the overview leaves out archived matters, and counts the places still to fill"
    with test_tabs {
  play(() => {
    firm = Firm()
    for id in [bid, defense, lease] {
      firm.olga.send(
        Server.archive.put_away(Seen.of(firm.olga.send(Server.matters.one(id)).filing))
      )
    }

    details = Details { title: "Merger", client: "Dune", lawyers_needed: 3 }
    firm.assign(firm.ann, firm.olga.send(Server.matters.add(details)))
    tab = firm.olga.open_tab("/")
    expect tab.texts(css(".stats dd")) == ["1", "0", "3", "1"]
    expect tab.texts(css("#attention p")) == ["Merger needs 2 more lawyers"]
  })
}
