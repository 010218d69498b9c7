import test_tabs { css }
import server/scenarios
import ./account { signed_in }
import ./firm { Firm, bid, defense, lease }
import ./main { play }
import ./screens { table_rows }

with scenarios

test "an officer lists matters, which are numbered in turn" with test_tabs {
  play(() => {
    tab = signed_in("admin").open_tab("/matters")
    expect tab.is_visible("No matters have been listed yet.")
    for (title, client) in [("Takeover bid", "Acme"), ("Bid defense", "Birch")] {
      tab.click("New matter")
      tab.type("Title", title)
      tab.type("Client's name", client)
      tab.type("Lawyers needed", "2")
      tab.click("List matter")
      expect tab.texts(css("h1")) == [title]
      tab.click("Matters")
    }

    expect table_rows(tab) == [
      "Bid defense | Birch | 1002 | 0 | 0 | 2 | Needs lawyers",
      "Takeover bid | Acme | 1001 | 0 | 0 | 2 | Needs lawyers",
    ]
  })
}

test "a mistake in a matter's details is explained, and what was typed stays" with test_tabs {
  play(() => {
    tab = signed_in("admin").open_tab("/matters")
    tab.click("New matter")
    tab.type("Title", "Takeover bid")
    tab.type("Client's name", "Acme")
    tab.type("Lawyers needed", "0")
    tab.click("List matter")
    expect tab.is_visible("Enter a number from 1 to 99.") and tab.value("Title") == "Takeover bid"
  })
}

test "an edit doesn't overwrite another officer's" with test_tabs {
  play(() => {
    firm = Firm()
    (olga, admin) =
      (firm.olga.open_tab("/matters/{bid}"), signed_in("admin").open_tab("/matters/{bid}"))
    olga.click("Edit")
    admin.click("Edit")
    olga.type("Title", "Hostile bid")
    admin.type("Title", "Friendly bid")
    olga.click("Save")
    admin.click("Save")
    expect admin.has_text(css("body"), "This changed to “Hostile bid” while you were editing")
    expect olga.texts(css("h1")) == ["Hostile bid"]
  })
}

test "an address with a wrong number says so" with test_tabs {
  play(() => {
    expect signed_in("admin")
      .open_tab("/matters/7")
      .is_visible("There's no matter with that number.")
  })
}

test "the list doesn't count a lawyer who is walled off, and an edit doesn't restore a matter"
    with test_tabs {
  play(() => {
    firm = Firm()
    firm.oppose(bid, defense)
    firm.oppose(lease, bid)
    firm.assign(firm.ann, defense)
    firm.put_to_work(firm.ann, bid)
    MatterFile { filing, details, .. } = firm.olga.send(Server.matters.one(lease))
    firm.olga.send(Server.archive.put_away(calls.Seen.of(filing)))
    _ = firm.olga.send(Server.matters.update(lease, Edit.of(details, Details {
      ..details,
      title: "Old lease",
    })))

    expect table_rows(firm.olga.open_tab("/matters")) == [
      "Old lease | Cedar | 1003 | 1 | 0 | 1 | Archived",
      "Bid defense | Birch | 1002 | 1 | 0 | 1 | Needs lawyers",
      "Takeover bid | Acme | 1001 | 2 | 1 | 1 | Staffed",
    ]
  })
}
