import calls { Edit, Seen }
import tasks
import test_tabs
import server/scenarios { anonymous, start, wait }
import ./account { signed_in }
import ./archive
import ./conflicts
import ./firm { Firm, bid, defense, hire, lease, setup_entries }
import ./main { play }
import ./matters { Details, MatterFile }
import ./people
import ./rows { ClientName, MatterId }
import ./screens { table_rows, warnings }

with scenarios

test "the trail has each reader's comings and goings, and nothing of an unread assignment" {
  play(() => {
    firm = Firm()
    firm.assign(firm.bo, bid)
    firm.withdraw(firm.bo, bid)
    firm.put_to_work(firm.ann, bid)
    firm.withdraw(firm.ann, bid)
    for id in [bid, defense] { firm.put_to_work(firm.ann, id) }
    firm.oppose(bid, defense)
    expect firm.history()[setup_entries..] == [
      "Ann: Opened “Takeover bid” (1001), as assigned by Olga",
      "Olga: Withdrew Ann from “Takeover bid” (1001)",
      "Olga: Put Ann back on “Takeover bid” (1001)",
      "Ann: Opened “Bid defense” (1002), as assigned by Olga",
      "Olga: Recorded that “Takeover bid” (1001) opposes “Bid defense” (1002): They're on opposite sides.",
      "Olga: Blocked Ann, who had read both “Takeover bid” (1001) and “Bid defense” (1002)",
    ]
  })
}

test "the trail has what officers do to a matter" {
  play(() => {
    firm = Firm()
    firm.oppose(bid, lease)
    firm.olga.send(
      Server.conflicts.retract(Seen.of(firm.olga.send(Server.conflicts.list())[0].conflict))
    )
    firm.put_to_work(firm.ann, lease)
    firm.assign(firm.bo, lease)
    MatterFile { details, filing, .. } = firm.olga.send(Server.matters.one(lease))
    _ = firm.olga.send(Server.matters.update(lease, Edit.of(details, Details {
      ..details,
      title: "Pier",
    })))

    firm.olga.send(Server.archive.put_away(Seen.of(filing)))
    firm.olga.send(Server.archive.restore(lease))
    expect firm.history()[setup_entries + 1..] == [
      "Olga: Retracted the conflict between “Takeover bid” (1001) and “Pier” (1003)",
      "Ann: Opened “Pier” (1003), as assigned by Olga",
      "Olga: Renamed “Pier” (1003), which was “Dock lease” for Cedar",
      "Olga: Withdrew Ann from “Pier” (1003)",
      "Olga: Archived “Pier” (1003)",
      "Olga: Restored “Pier” (1003)",
    ]
  })
}

test "archiving a matter that's already archived adds nothing" {
  play(() => {
    firm = Firm()
    for _ in 1..=2 { firm.archive(lease) }
    expect firm.history()[setup_entries..] == ["Olga: Archived “Dock lease” (1003)"]
  })
}

test "a matter's page leads to its own history" with test_tabs {
  play(() => {
    firm = Firm()
    wait(2h)
    firm.put_to_work(firm.ann, defense)
    tab = firm.olga.open_tab("/matters/{defense}")
    tab.click("History")
    expect table_rows(tab) == [
      "Opened “Bid defense” (1002), as assigned by Olga | Ann | Mar 1, 2027, 11:00 AM",
      "Listed “Bid defense” (1002) | Olga | Mar 1, 2027, 9:00 AM",
    ]
  })
}

test "a matter's history leaves out a matter that has its number in its title" with test_tabs {
  play(() => {
    firm = Firm()
    firm.put_to_work(firm.ann, firm.list("Sale of 1001 Main Street", "Dune"))
    tab = firm.olga.open_tab("/matters/{bid}")
    tab.click("History")
    expect table_rows(tab) == ["Listed “Takeover bid” (1001) | Olga | Mar 1, 2027, 9:00 AM"]
    tab.type("Search", "opened")
    wait(2s)
    expect not tab.screen().contains("Main Street")
    tab.click("Show the whole trail")
    expect table_rows(tab).size == 9
  })
}

// The first word of each entry in a matter's history, oldest first.
fn verbs_in_history(firm: Firm, id: MatterId) -> Text {
  tab = firm.olga.open_tab("/matters/{id}")
  tab.click("History")
  table_rows(tab).reversed().map(row => Text(row.cut(' ').0)).join(" ")
}

test "a matter's history has each kind of entry about it and no others, whatever people type"
    with test_tabs {
  set_time_limit(5m)
  number = bid + each(0..4)
  shapes: List<Text> = ["Suite {number}", "“Suite” ({number})", "Suite {number}5"]
  decoy = ClientName.of(shapes[each(0..3)]) else panic("that's short enough")
  play(() => {
    firm = Firm()
    di = hire("Di{number}")
    id = firm.list(decoy, decoy)
    _ = firm.olga.send(Server.conflicts.record(id, lease, decoy))
    firm.olga.send(
      Server.conflicts.retract(Seen.of(firm.olga.send(Server.conflicts.list())[0].conflict))
    )
    for opened in [id, defense] { firm.put_to_work(di, opened) }
    firm.withdraw(di, id)
    firm.assign(di, id)
    _ = firm.olga.send(Server.conflicts.record(defense, id, decoy))
    details = firm.olga.send(Server.matters.one(id)).details
    renaming = Edit.of(details, Details { ..details, client: "Dune" })
    _ = firm.olga.send(Server.matters.update(id, renaming))
    firm.archive(id)
    firm.olga.send(Server.archive.restore(id))

    expect [bid, defense, lease, id].map(it => verbs_in_history(firm, it)) == [
      "Listed",
      "Listed Opened Recorded Blocked",
      "Listed Recorded Retracted",
      "Listed Recorded Retracted Opened Withdrew Put Recorded Blocked Renamed Withdrew Archived Restored",
    ]
  })
}

test "a long trail is in pages" with test_tabs {
  play(() => {
    firm = Firm()
    for _ in 1..=19 { _ = firm.list("Claim", "Dune") }
    tab = firm.olga.open_tab("/trail")
    expect tab.screen().contains("1–25 of 26")
    tab.click("Next page")
    expect table_rows(tab)
      == ["Invited Olga (olga@example.com) as a conflicts officer | Admin | Mar 1, 2027, 9:00 AM"]
  })
}

test "Back returns to a page of a search, and a link starts afresh" with test_tabs {
  play(() => {
    firm = Firm()
    for _ in 1..=26 { _ = firm.list("Claim", "Dune") }
    tab = firm.olga.open_tab("/trail")
    tab.type("Search", "claim")
    wait(2s)
    tab.click("Next page")
    tab.click("Walls")
    tab.back()
    expect tab.address() == "/trail?page=2" and tab.value("Search") == "claim"
    expect table_rows(tab) == ["Listed “Claim” (1004) | Olga | Mar 1, 2027, 9:00 AM"]

    tab.click("Walls")
    tab.click("Audit trail")
    expect tab.value("Search") == "" and tab.screen().contains("1–25 of 33")
  })
}

test "a search keeps up with the trail, starts from its first page, and is forgotten at a reload"
    with test_tabs {
  play(() => {
    firm = Firm()
    for _ in 1..=60 { _ = firm.list("Claim", "Dune") }
    tab = firm.olga.open_tab("/trail")
    tab.type("Search", "dock lease")
    wait(2s)
    expect table_rows(tab) == ["Listed “Dock lease” (1003) | Olga | Mar 1, 2027, 9:00 AM"]
    shown = tab.screen()
    tab.press("enter")
    wait(2s)
    expect tab.screen() == shown
    _ = firm.list("Dock lease 2", "Cedar")
    wait(2s)
    expect table_rows(tab).size == 2

    tab.type("Search", "claim")
    wait(2s)
    tab.click("Next page")
    expect tab.screen().contains("26–50 of 60")
    tab.type("Search", "takeover")
    wait(2s)
    expect table_rows(tab).size == 1 and tab.address() == "/trail"

    tab.reload()
    expect warnings(tab) == [] and table_rows(tab).size == 25 and tab.value("Search") == ""
  })
}

test "only an officer can download the trail" {
  play(() => {
    firm = Firm()
    expect firm.olga.get("/audit-trail.csv").contains(",Olga,Listed “Dock lease” (1003)")
    expect firm.ann.client.get("/audit-trail.csv").status() == 403
    expect anonymous().get("/audit-trail.csv").status() == 401
  })
}

// ## Accounts

test "an officer who invites an address of their own leaves a trace" {
  play(() => {
    firm = Firm()
    firm.olga.send(Server.people.invite("Made Up", "olga.home@example.com", :lawyer))
    found = firm.olga.send(Server.trail.page(Query { search: "olga.home@example.com" }))
    expect found.rows.map(it => "{it.actor}: {it.text}")
      == ["Olga: Invited Made Up (olga.home@example.com) as a lawyer"]
  })
}

test "a canceled invitation has two entries, whether or not it was resent or assigned"
    with test_tabs {
  play(() => {
    firm = Firm()
    wait(2h)
    di = firm.invite("Di")
    if each(true, false) {
      _ = firm.invite("Di")
      firm.assign(di, bid)
    }

    firm.olga.send(Server.people.withdraw(di.id))
    (invited, canceled) =
      ("Invited Di (di@example.com) as a lawyer", "Canceled the invitation of Di (di@example.com)")
    expect firm.history()[setup_entries..] == ["Olga: {invited}", "Olga: {canceled}"]
    expect verbs_in_history(firm, bid) == "Listed"
    sheet = firm.olga.get("/audit-trail.csv").body
    expect sheet.contains(",\"Olga\",\"{invited}\"") and sheet.contains(",\"Olga\",\"{canceled}\"")

    tab = firm.olga.open_tab("/trail")
    tab.type("Search", "di@example.com")
    wait(2s)
    expect table_rows(tab) == [canceled, invited].map(it => "{it} | Olga | Mar 1, 2027, 11:00 AM")
  })
}

test "a change of role, disabling and enabling are logged, but not a repeat or a refusal" {
  play(() => {
    (firm, admin) = (Firm(), signed_in("admin"))
    for _ in 1..=2 { admin.send(Server.people.set_role(firm.bo.id, :officer)) }
    for is_disabled in [true, true, false, false] {
      firm.olga.send(Server.people.set_disabled(firm.ann.id, is_disabled))
    }

    expect firm.olga.send(Server.people.set_disabled(people.id_of(admin, "admin"), true)) fails e
      and e.kind is :forbidden
    for call in [
      Server.people.set_disabled("nobody", true),
      Server.people.set_disabled("nobody", false),
      Server.people.set_role("nobody", :officer),
      Server.people.withdraw("nobody"),
    ] {
      expect admin.send(call) fails e and e.kind is :not_found
    }

    expect firm.history()[setup_entries..] == [
      "Admin: Changed Bo's role from lawyer to conflicts officer",
      "Olga: Disabled Ann",
      "Olga: Enabled Ann",
    ]
  })
}

test "inviting again in another role is a change of role, under the first spelling" {
  play(() => {
    (firm, admin) = (Firm(), signed_in("admin"))
    admin.send(Server.people.invite("Di", "di@example.com", :admin))
    admin.send(Server.people.invite("DI", "di@example.com", :lawyer))
    start(["ADMIN_EMAIL=second@example.com"])
    expect firm.history()[setup_entries..] == [
      "Admin: Invited Di (di@example.com) as an admin",
      "Admin: Changed Di's role from admin to lawyer",
    ]
  })
}

test "two officers who disable someone at once make one entry" {
  play(() => {
    (firm, admin) = (Firm(), signed_in("admin"))
    disabling = Server.people.set_disabled(firm.ann.id, true)
    simulate(only: [], () => {
      _ = tasks.all(() => firm.olga.send(disabling), () => admin.send(disabling))
      expect firm.history()[setup_entries..] is ["Olga: Disabled Ann"] | ["Admin: Disabled Ann"]
    })
  })
}
