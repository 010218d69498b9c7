// The screens that show only the first 50 of a list.
import test_tabs { css }
import server/scenarios
import ./firm { Firm, bid, defense, lease }
import ./main { play }
import ./people
import ./screens { opponent_picker, option, proposed_conflict, warnings }

with scenarios, test_tabs

// With the lease, Cedar has 60 matters, and the firm has 62.
fn firm_of_62_matters() -> Firm {
  firm = Firm()
  for _ in 1..=59 { _ = firm.list("Claim", "Cedar") }
  firm
}

test "the picker of opposing matters says how many more match" {
  play(() => {
    tab = opponent_picker(firm_of_62_matters(), bid)
    tab.type("Opposing matter", "Cedar")
    expect tab.count(css("[role=option]")) == 50
    expect tab.texts(css("#more-matches")) == ["10 more match. Keep typing to narrow the list."]
    tab.type("Opposing matter", "1004")
    expect tab.texts(css("[role=option] small")) == ["Cedar · No. 1004"]
    expect not tab.screen().contains("more match")
  })
}

test "the last of the picker's 50 can be chosen" {
  play(() => {
    tab = opponent_picker(firm_of_62_matters(), bid)
    tab.type("Opposing matter", "Cedar")
    shown = tab.texts(css("[role=option] small"))
    expect shown.size == 50 and shown[0] == "Cedar · No. 1062" and shown[49] == "Cedar · No. 1013"
    expect tab.texts(css("#more-matches span")) == ["10 more match."]
    tab.click(option("No. 1013"))
    expect proposed_conflict(tab) == "Takeover bid (Acme) opposes Claim (Cedar)."
    expect warnings(tab) == []

    // The 59 claims have one title, so only the wall shows which was chosen.
    tab.type("Reason, which only officers see", "Same dock")
    tab.click("Record conflict")
    expect tab.texts(css(".wall-side > p small")) == ["Acme · No. 1001", "Cedar · No. 1013"]
  })
}

test "the overview shows the 50 lowest-numbered understaffed matters, and links to the rest" {
  play(() => {
    tab = firm_of_62_matters().olga.open_tab("/")
    shown = tab.texts(css("#attention small"))
    expect shown.size == 50 and shown[0] == "Acme · No. 1001" and shown[49] == "Cedar · No. 1050"
    expect tab.texts(css("#more-short")) == ["12 more matters need lawyers. See all matters"]
    tab.click("See all matters")
    expect tab.address() == "/matters"
  })
}

test "at any length, each list shows its first 50 and counts exactly the rest" {
  set_time_limit(5m)
  (length, more_matches, more_short) = each(
    (49, "", ""),
    (50, "", ""),
    (51, "1 more matches.", "1 more matter needs lawyers."),
    (52, "2 more match.", "2 more matters need lawyers."),
  )
  play(() => {
    // Neither list has these first three, nor counts them.
    firm = Firm()
    for id in [bid, defense] { firm.assign(firm.ann, id) }
    firm.oppose(bid, lease)
    firm.archive(lease)
    var lines = List<Text>()
    for _ in 1..=length { lines.push("Cedar · No. {firm.list("Claim", "Cedar")}") }

    overview = firm.olga.open_tab("/")
    expect overview.texts(css("#attention small")) == lines[..min(length, 50)]
    expect overview.texts(css("#more-short span")).join("") == more_short

    tab = opponent_picker(firm, bid)
    tab.type("Opposing matter", "Cedar")
    expect tab.texts(css("[role=option] small")) == lines.reversed()[..min(length, 50)]
    expect tab.texts(css("#more-matches span")).join("") == more_matches
  })
}

test "the overview's other warnings are all shown, however many there are" {
  set_time_limit(5m)
  play(() => {
    firm = Firm()
    firm.assign(firm.ann, bid)
    for _ in 1..=51 {
      id = firm.list("Claim", "Cedar")
      for lawyer in [copy firm.ann, copy firm.bo] { firm.assign(lawyer, id) }
      firm.oppose(bid, id)
    }

    firm.olga.send(Server.people.set_disabled(firm.bo.id, true))
    warnings = firm.olga.open_tab("/").texts(css("#attention p"))
    expect warnings.count(it => it.starts_with("Bo no longer practices")) == 51
    expect warnings.count(it => it.starts_with("Ann is on both")) == 51
  })
}
