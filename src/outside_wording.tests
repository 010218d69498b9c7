// Each screen tells outside knowledge apart from reading.
import test_tabs { BrowserTab, css }
import server/scenarios
import ./account { signed_in }
import ./desk
import ./firm { Colleague, Firm, bid, defense, firm_at_work, lease, opposed_firm, since }
import ./main { play }
import ./notes
import ./outside
import ./people { id_of }
import ./screens { opponent_picker, option }

with scenarios, test_tabs

fn groups(tab: BrowserTab, side: Str) -> List<Text> {
  tab.texts(css(".wall-side:{side}-child dt, .wall-side:{side}-child dd"))
}

test "the Walls page has who read a side, and who knows it from outside" {
  play(() => {
    firm = opposed_firm()
    _ = firm.record(firm.cy, bid)
    tab = firm.olga.open_tab("/walls")
    expect tab.attribute(css(".wall footer .badge"), "data-tip")
      == "A side is known from outside, so this can't be retracted."

    firm.put_to_work(firm.ann, bid)
    tab.reload()
    tab.type("Search the walls", "Cy")
    expect groups(tab, "first") == ["Read by", "Ann", "Outside knowledge", "Cy"]
    expect groups(tab, "last") == []

    _ = firm.record(firm.ann, defense)
    tab.reload()
    expect groups(tab, "first") == ["Outside knowledge", "Cy", "Blocked", "Ann"]
    expect groups(tab, "last") == ["Outside knowledge", "Ann", "Blocked", "Ann"]
  })
}

test "a conflict's dialog and the overview count outside knowledge" {
  play(() => {
    firm = opposed_firm()
    firm.archive(lease)
    for lawyer in [copy firm.bo, copy firm.cy] { _ = firm.record(lawyer, lease) }
    firm.put_to_work(firm.bo, bid)
    firm.assign(firm.cy, bid)
    tab = opponent_picker(firm, lease)
    tab.click(option("Takeover bid"))
    expect tab.texts(css("dialog .alert")) == [
      "Bo will be blocked from both matters, knowing both.",
      "Any note that Bo wrote or edited in either matter once they knew the other will be withheld from its team.",
      "“Takeover bid” will close to Cy.",
    ]
    expect tab.is_visible("This can't be undone.")
    tab.type("Reason, which only officers see", "Same dock")
    tab.click("Record conflict")
    expect tab.has_text(css(".toast"), "It blocks Bo.")

    tab.click("Overview")
    expect tab.texts(css("#attention li"))[..2] == [
      "Bo is blocked from Takeover bid They've had outside knowledge of “Dock lease”. Withdraw",
      "Cy is walled off from Takeover bid They've had outside knowledge of “Dock lease”. Withdraw",
    ]
  })
}

test "a wall's grounds say which matters were read, and which are known from outside" {
  play(() => {
    firm = opposed_firm()
    firm.oppose(lease, defense)
    for lawyer in [copy firm.ann, copy firm.bo] { firm.put_to_work(lawyer, bid) }
    _ = firm.record(firm.ann, lease)
    _ = firm.record(firm.bo, defense)
    _ = firm.record(Colleague { client: firm.olga, id: id_of(firm.olga, "olga") }, lease)

    tab = firm.olga.open_tab("/matters/{defense}")
    expect tab.texts(css("#others small")) == [
      "Has read “Takeover bid”, and had outside knowledge of “Dock lease”",
      "Has had outside knowledge of this, and read “Takeover bid”",
      "Has had outside knowledge of “Dock lease”",
    ]
    expect tab.texts(css("#others .badge"))
      == ["Walled off", "Blocked", "Not practicing", "Walled off"]
    tab.visit("/matters/{bid}")
    expect tab.texts(css("#team small"))[1]
      == "Has read this, and had outside knowledge of “Bid defense”"

    expect firm.bo.client.open_tab("/desk/{bid}").texts(css(".seal p")) == [
      "You know both this matter and the other side, since you've had outside knowledge of “Bid defense”. Stop work on both sides, and speak to a conflicts officer.",
    ]
    for id in [bid, defense] {
      expect firm.bo.open(id) fails e and e.message.starts_with("You know both sides")
    }

    // This refusal is only about the other side, so it doesn't matter how he knows this one.
    for (id, how) in [(bid, "outside knowledge of"), (defense, "read")] {
      expect firm.propose(firm.bo, id) fails e
        and e.message == "This matter is closed to Bo, who has {how} the other side."
    }
  })
}

const both_grounds = "read “Bid defense”, and had outside knowledge of “Dock lease”"

test "a block that reading is enough for says so, except where it lists the opposing matters" {
  play(() => {
    firm = firm_at_work(ann: [bid, defense])
    _ = firm.record(firm.ann, lease)
    for id in [defense, lease] { firm.oppose(id, bid) }

    tab = firm.ann.client.open_tab("/")
    expect tab.texts(css(".alert")) == [
      "Stop work on “Bid defense” and “Takeover bid”, and speak to a conflicts officer. You've read both sides of a conflict that has since been recorded.",
    ]
    tab.visit("/desk/{bid}")
    expect tab.texts(css(".seal p")) == [
      "You know both this matter and the other side, since you've {both_grounds}. Stop work on both sides, and speak to a conflicts officer.",
    ]
    expect firm.ann.client.send(Server.notes.list(bid)) fails e
      and e.message == "You've read both sides of a conflict, so you're blocked from this matter."
    expect firm.olga.open_tab("/matters/{bid}").texts(css("#team small"))
      == ["Has read this, and {both_grounds}"]
  })
}

test "a wall that reading is enough for says so, except where it lists the opposing matters" {
  play(() => {
    firm = Firm()
    firm.assign(firm.cy, bid)
    firm.put_to_work(firm.cy, defense)
    _ = firm.record(firm.cy, lease)
    for id in [defense, lease] { firm.oppose(id, bid) }

    expect firm.cy.client.open_tab("/desk/{bid}").texts(css(".seal p"))
      == ["You know the other side, since you've {both_grounds}."]
    expect firm.cy.client.send(Server.notes.list(bid)) fails e
      and e.message == "This matter is closed to you, because you've opened the other side."
    expect firm.propose(firm.cy, bid) fails e
      and e.message == "This matter is closed to Cy, who has read the other side."
  })
}

fn check_says_nothing_was_read(shown: Str) {
  text = shown.replace("Nobody else has read this matter", "")
  for phrase in [
    "ve read", "has read", "Has read", "had read", "been read", "Read ", "Read,", "ve opened",
    "Opened", "also read",
  ] {
    expect (phrase, text.contains(phrase)) == (phrase, false)
  }
}

test "if nobody has opened anything, no screen or refusal says that they have" {
  set_time_limit(2m)
  play(() => {
    firm = opposed_firm()
    Firm { olga, ann, bo, .. } = firm
    for lawyer in [copy ann, copy bo] {
      firm.assign(lawyer, defense)
      _ = firm.record(lawyer, bid)
    }

    _ = firm.record(bo, defense)
    tab = olga.open_tab("/account")
    for path in [
      "/",
      "/walls",
      "/trail",
      "/matters/1001",
      "/matters/1002",
      "/people/{ann.id}",
      "/people/{bo.id}",
      "/matters/1001/assign?lawyer={ann.id}",
      "/matters/1002/assign?lawyer={ann.id}",
      "/matters/1001/assign?lawyer={bo.id}",
    ] {
      tab.visit(path)
      expect tab.screen().contains("Ann") or tab.screen().contains("Bo")
      check_says_nothing_was_read(tab.screen())
    }

    for lawyer in [copy ann, copy bo] {
      desk = lawyer.client.open_tab("/")
      check_says_nothing_was_read(desk.screen())
      for id in [bid, defense] {
        desk.visit("/desk/{id}")
        expect desk.count(css(".seal[role=status]")) == 1
        check_says_nothing_was_read(desk.screen())
        lawyer.open(id) catch e {
          check_says_nothing_was_read("{e}")
          continue
        }

        expect false
      }
    }
  })
}

test "a person's page and a matter's give each record, and when it was acknowledged" {
  play(() => {
    firm = opposed_firm()
    firm.put_to_work(firm.bo, bid)
    expect firm.olga.open_tab("/matters/{bid}")
      .is_visible("No outside knowledge has been recorded.")
    _ = firm.record(firm.ann, bid, day: "2027-01-03", reason: "An email")
    _ = firm.record(firm.ann, lease)
    _ = firm.record(firm.cy, bid)
    scenarios.move_clock(24h)
    _ = signed_in("admin")
      .send(Server.outside.record(firm.ann.id, bid, since("2027-01-01"), "A meeting"))
    scenarios.move_clock(25h)
    firm.ann.client.send(Server.desk.acknowledge(bid))

    old_firm = "Since Jun 1, 2026: Old firm Recorded by Olga, Mar 1, 2027, 9:00 AM"
    anns: List<Text> = [
      "Since Jan 1, 2027: A meeting Recorded by Admin, Mar 2, 2027, 9:00 AM",
      "Since Jan 3, 2027: An email Recorded by Olga, Mar 1, 2027, 9:00 AM. An earlier day has since been recorded.",
    ]
    (awaited, acknowledged) = ("Not yet acknowledged", "Acknowledged Mar 3, 2027, 10:00 AM")
    tab = firm.olga.open_tab("/matters/{bid}")
    expect tab.texts(css("#outside b")) == ["Ann", "Cy"] and tab.count(css("#others li")) == 0
    expect tab.texts(css("#outside .record")) == anns + [old_firm]
    expect tab.texts(css("#outside .badge")) == [acknowledged, awaited]

    tab.click("Ann")
    expect tab.texts(css("#outside b")) == ["Dock lease", "Takeover bid"]
    expect tab.texts(css("#outside .record")) == [Text(old_firm)] + anns
    expect tab.texts(css("#outside .badge")) == [awaited, acknowledged]
    expect tab.texts(css("#closed b")) == ["Bid defense"]
      and tab.count(css("#past li, #current li")) == 0
  })
}
