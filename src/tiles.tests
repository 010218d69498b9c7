// The latest note, as a lawyer's tiles show it.
import calls { Seen }
import test_tabs { BrowserTab, browser_only, css }
import server/scenarios { becomes_true, kill, start, stored_rows, wait }
import ./firm { Firm, bid, defense, firm_at_work, lease }
import ./main { play }
import ./notes
import ./people
import ./rows { MatterId }

with scenarios, test_tabs

// What a matter's tile says of its notes, as "author | time | text".
fn latest(tab: BrowserTab, id: MatterId) -> Text {
  tab.texts(css(".tile[href='/desk/{id}'] .latest :is(strong, small, p)")).join(" | ")
}

fn expect_soon(tabs: [BrowserTab], id: MatterId, shown: Str) {
  for tab in tabs {
    _ = becomes_true(2s, () => latest(tab, id) == shown)
    expect latest(tab, id) == shown
  }
}

test "an open screen shows a colleague's note on its matter's tile, and looking saves nothing" {
  play(() => {
    firm = firm_at_work(ann: [bid, lease], bo: [bid])
    trail = stored_rows("trail")
    tab = firm.ann.client.open_tab("/")
    expect [lease, bid].map(id => latest(tab, id)) == ["No notes yet", "No notes yet"]

    _ = firm.bo.write(bid, "Board meets Friday")
    expect_soon([tab], bid, "Bo | now | Board meets Friday")
    expect latest(tab, lease) == "No notes yet"
    expect tab.texts(css(".tile b")) == ["Dock lease", "Takeover bid"]
    expect tab.texts(css(".tile > p")) == ["Just you so far", "With Bo"]
    expect tab.attribute("Takeover bid", "aria-describedby")
      == tab.attribute(css(".latest", showing: "Board"), "id")
    expect stored_rows("trail") == trail

    tab.click(css(".excerpt"))
    expect tab.address() == "/desk/{bid}"
  })
}

test "the tiles follow edits and deletions, and the latest note is the last to be added" {
  play(() => {
    firm = firm_at_work(ann: [bid, lease], bo: [bid])
    tabs = [firm.ann.client.open_tab("/"), firm.bo.client.open_tab("/")]
    one = firm.ann.write(bid, "One")
    wait(1m)
    two = firm.bo.write(bid, "Two")
    wait(2m)
    anns = firm.ann.rewrite(one, "One, revised")
    wait(2s)
    expect_soon(tabs, bid, "Bo | 2 minutes ago | Two")

    bos = firm.bo.rewrite(two, "Two, revised")
    expect_soon(tabs, bid, "Bo | 2 minutes ago · edited | Two, revised")
    notebook = firm.ann.client.open_tab("/desk/{bid}")
    expect tabs[0].texts(css(".latest .row")) == notebook.texts(css("article > .row"))[..1]

    firm.bo.client.send(Server.notes.delete(Seen.of(bos)))
    expect_soon(tabs, bid, "Ann | 3 minutes ago · edited | One, revised")
    firm.ann.client.send(Server.notes.delete(Seen.of(anns)))
    expect_soon(tabs, bid, "No notes yet")
  })
}

type Fate = edited | deleted | withheld

test "going back to the tiles doesn't bring back words that have since gone, even for a moment" {
  play(() => {
    firm = firm_at_work(ann: [bid, lease], bo: [bid])
    firm.put_to_work(firm.bo, defense)
    note = firm.bo.write(bid, "Settle")
    tab = firm.ann.client.open_tab("/")
    expect latest(tab, bid) == "Bo | now | Settle"
    tab.click("Dock lease")
    shown = match each(Fate.all) {
      :edited => {
        _ = firm.bo.rewrite(note, "Fight")
        "Bo | now · edited | Fight"
      }
      :deleted => {
        firm.bo.client.send(Server.notes.delete(Seen.of(note)))
        "No notes yet"
      }
      :withheld => {
        firm.oppose(bid, defense)
        "Bo | now | This note is withheld because of a conflict."
      }
    }

    wait(2s)
    tab.set_network(:late_reply(5s), only: "/_calls/latest/")
    tab.back()
    expect not becomes_true(10s, () => tab.screen().contains("Settle"))
    expect latest(tab, bid) == shown
  })
}

// Each note, and what its tile shows.
fn long_notes() -> List<(Text, Text)> {
  (a, b) = ("a".repeat(60), "b".repeat(59))
  [
    ("é".repeat(120), "é".repeat(120)),
    ("é".repeat(121), "{"é".repeat(120)}…"),
    ("😀".repeat(10_000), "{"😀".repeat(120)}…"),
    ("{a}\n\n\n\n\n{b}", "{a} {b}"),
  ]
}

test "a tile shows the first 120 characters" {
  play(() => {
    firm = firm_at_work(ann: [bid, lease], bo: [bid])
    tab = firm.ann.client.open_tab("/")
    for (text, shown) in long_notes() {
      _ = firm.ann.write(bid, text)
      expect_soon([tab], bid, "Ann | now | {shown}")
    }
  })
}

test "a long note wraps within its tile on a phone" {
  browser_only()
  set_time_limit(2m)
  play(() => {
    firm = firm_at_work(ann: [bid, lease], bo: [bid])
    tab = firm.ann.client.open_tab("/")
    tab.resize(320, 640)
    for (text, shown) in long_notes() {
      _ = firm.ann.write(bid, text)
      expect_soon([tab], bid, "Ann | now | {shown}")
      expect not tab.overflows_horizontally(css("html, .tile, .excerpt"))
    }
  })
}

test "a tile shows markup as plain text, and leaves the note as it was" {
  play(() => {
    firm = firm_at_work(ann: [bid, lease], bo: [bid])
    text = "  Call\t<b>Acme</b>\n\ntoday\n"
    _ = firm.ann.write(bid, text)
    tab = firm.ann.client.open_tab("/")
    expect latest(tab, bid) == "Ann | now | Call <b>Acme</b> today"
    expect tab.count(css(".excerpt *")) == 0
    expect firm.ann.client.send(Server.notes.list(bid))[0].note?.text == text
  })
}

test "a tile still shows a note whose author has moved on, and does after a restart" {
  play(() => {
    firm = firm_at_work(ann: [bid, lease], bo: [bid])
    _ = firm.bo.write(bid, "Handing over")
    firm.withdraw(firm.bo, bid)
    firm.olga.send(Server.people.set_disabled(firm.bo.id, true))
    expect latest(firm.ann.client.open_tab("/"), bid) == "Bo | now | Handing over"
    kill()
    start([])
    expect latest(firm.ann.client.open_tab("/"), bid) == "Bo | now | Handing over"
  })
}

test "a tile says nothing of its notes, or their absence, until they've been opened" {
  play(() => {
    firm = firm_at_work(ann: [bid, lease], bo: [bid])
    _ = firm.ann.write(bid, "Settle")
    for id in [bid, lease] { firm.assign(firm.cy, id) }
    tab = firm.cy.client.open_tab("/")
    expect tab.texts(css(".tile p")) == ["With Ann", "With Ann and Bo"]
    expect tab.count(css(".latest")) == 0 and not tab.received_text().contains("Settle")
    expect firm.standing(firm.cy, bid) is :assigned

    firm.cy.open(bid)
    expect_soon([tab], bid, "Ann | now | Settle")
    expect latest(tab, lease) == ""
  })
}

test "a note leaves its tiles as soon as it's withheld, or their lawyer is blocked" {
  play(() => {
    firm = firm_at_work(ann: [bid, lease], bo: [bid])
    _ = firm.ann.write(bid, "Older")
    firm.put_to_work(firm.bo, defense)
    _ = firm.bo.rewrite(firm.bo.write(bid, "Draft"), "Settle")
    (anns, bos) = (firm.ann.client.open_tab("/"), firm.bo.client.open_tab("/"))
    expect_soon([anns, bos], bid, "Bo | now · edited | Settle")

    firm.oppose(bid, defense)
    expect_soon([anns], bid, "Bo | now | This note is withheld because of a conflict.")
    expect_soon([bos], bid, "")
    expect not bos.screen().contains("Settle") and not bos.screen().contains("Older")
  })
}

// test/busy_lawyer.py has 200 notes in each, and times the built server.
test "each of 50 tiles shows its own matter's latest note" {
  play(() => {
    firm = Firm()
    var ids = List<MatterId>()
    for _ in 1..=50 {
      id = firm.list("Claim", "Cedar")
      firm.put_to_work(firm.ann, id)
      for word in ["First", "Last"] { _ = firm.ann.write(id, "{word} of {id}") }
      ids.push(id)
    }

    tab = firm.ann.client.open_tab("/")
    for id in ids { expect latest(tab, id) == "Ann | now | Last of {id}" }
  })
}
