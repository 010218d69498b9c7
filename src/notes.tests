import tasks
import test_tabs { css }
import server/scenarios { anonymous, becomes_true, kill, move_clock, start, stored_rows, wait }
import ./account { signed_in }
import ./firm {
  Colleague, Firm, Loss, bid, defense, firm_at_work, firm_with_four_notes,
  firm_with_notes_a_minute_apart, lease, opposed_firm, since,
}
import ./main { play }
import ./archive
import ./outside { Since }

with scenarios

const secret = "Acme will go to $40 a share."

// A matter's notes as this lawyer is shown them, oldest first.
fn texts(reader: Colleague, id: MatterId) -> List<Text> {
  listed = reader.client.send(Server.notes.list(id)).reversed()
  listed.map(it => it.note?.text else "withheld, by {it.author}")
}

test "notes are refused to everyone who hasn't opened them" {
  play(() => {
    firm = firm_at_work(ann: [bid])
    _ = firm.ann.write(bid, secret)
    firm.assign(firm.bo, bid)
    outsiders = [
      (copy firm.bo.client, "Open this matter's notes first."),
      (copy firm.cy.client, "That isn't one of your matters."),
      (copy firm.olga, "Only a lawyer can open a matter's notes."),
      (signed_in("admin"), "Only a lawyer can open a matter's notes."),
    ]
    for (outsider, reason) in outsiders {
      expect outsider.send(Server.notes.list(bid)) fails e and e.message == reason
      expect outsider.send(Server.notes.add(bid, "Hello")) fails e and e.message == reason
    }

    expect anonymous().send(Server.notes.list(bid)) fails e and e.kind is :signed_out
  })
}

test "each matter shows only its own notes" {
  play(() => {
    firm = firm_at_work(ann: [bid])
    _ = firm.ann.write(bid, secret)
    firm.put_to_work(firm.bo, defense)
    firm.bo.client.send(Server.notes.add(defense, "Hold out."))
    expect texts(firm.bo, defense) == ["Hold out."]
    expect texts(firm.ann, bid) == [secret]
  })
}

test "a lawyer who loses a matter can't read, add, edit or delete its notes" {
  play(() => {
    firm = firm_at_work(ann: [bid])
    (ann, note) = (copy firm.ann.client, firm.ann.write(bid, secret))
    loss = each(Loss.all)
    kind: calls.CallErrorKind = if loss is :disabled { :signed_out } else { :forbidden }
    firm.take_bid_from(firm.ann, loss)
    expect ann.send(Server.notes.list(bid)) fails e and e.kind == kind
    expect ann.send(Server.notes.add(bid, "More")) fails e and e.kind == kind
    expect ann.send(Server.notes.update(bid, note.id, Edit.of(note.text, "Less"))) fails e
      and e.kind == kind
    expect ann.send(Server.notes.delete(Seen.of(note))) fails e and e.kind == kind
  })
}

test "a colleague reads a note, but can't change it" {
  play(() => {
    firm = firm_at_work(ann: [bid])
    _ = firm.ann.write(bid, secret)
    firm.put_to_work(firm.bo, bid)
    ListedNote { note: some(note), author, is_mine, .. } =
      copy firm.bo.client.send(Server.notes.list(bid))[0] else panic("it's withheld")
    expect note.text == secret and author == "Ann" and not is_mine
    expect firm.bo.client.send(
      Server.notes.update(bid, note.id, Edit.of(note.text, "Less"))
    ) fails e and e.kind is :forbidden
    expect firm.bo.client.send(Server.notes.delete(Seen.of(note))) fails e and e.kind is :forbidden
  })
}

// ## Through the page

test "a lawyer opens the notes, and adds, edits and deletes one" with test_tabs {
  play(() => {
    firm = firm_at_work(ann: [bid])
    _ = firm.ann.write(bid, secret)
    firm.assign(firm.bo, bid)
    tab = firm.bo.client.open_tab("/desk/{bid}")
    expect not tab.screen().contains(secret)
    tab.click("Open the notes")
    tab.type("New note", "The board meets on Friday.")
    tab.click("Add note")
    expect tab.texts(css("article strong")) == ["Bo", "Ann"]

    tab.click("Change this note")
    tab.click("Edit")
    tab.type("Note", "The board meets on Monday.")
    tab.click("Save")
    expect tab.texts(css(".note-text")) == ["The board meets on Monday.", secret]
      and tab.screen().contains("edited")

    tab.click("Change this note")
    tab.click("Delete")
    tab.click("Delete note")
    expect tab.texts(css(".note-text")) == [secret]
  })
}

test "notes leave an open screen as soon as their reader is blocked" with test_tabs {
  play(() => {
    firm = firm_at_work(ann: [bid])
    _ = firm.ann.write(bid, secret)
    firm.put_to_work(firm.ann, defense)
    tab = firm.ann.client.open_tab("/desk/{bid}")
    expect tab.is_visible(secret)
    firm.oppose(bid, defense)
    expect becomes_true(2s, () => tab.is_visible("You're blocked from this matter"))
    expect not tab.screen().contains(secret)
  })
}

test "opening and writing each happen once, whatever the network does" with test_tabs {
  play(() => {
    firm = firm_at_work(ann: [bid])
    _ = firm.ann.write(bid, secret)
    firm.assign(firm.bo, bid)
    tab = firm.bo.client.open_tab("/desk/{bid}")
    tab.set_network(:lost_reply(1))
    tab.click("Open the notes")
    expect becomes_true(45s, () => tab.is_visible(secret))
    tab.type("New note", "Agreed.")
    tab.set_network(each(:lost_request(1), :lost_reply(1), :repeat(5s)))
    tab.click("Add note")
    wait(45s)
    expect tab.texts(css(".note-text")) == ["Agreed.", secret]
  })
}

// A test's tab answers no when it's asked whether to leave.
test "a half-written note isn't thrown away without asking" with test_tabs {
  play(() => {
    firm = firm_at_work(ann: [bid])
    _ = firm.ann.write(bid, secret)
    tab = firm.ann.client.open_tab("/desk/{bid}")
    tab.type("New note", "The board meets on")
    tab.click("Sign out")
    expect tab.screen().contains("The board meets on")
  })
}

// ## Notes by someone who is later blocked

test "what a lawyer writes after reading the other side doesn't reach their team" {
  play(() => {
    firm = firm_at_work(ann: [bid])
    _ = firm.ann.write(bid, secret)
    firm.put_to_work(firm.bo, bid)
    firm.put_to_work(firm.ann, defense)
    firm.ann.client.send(Server.notes.add(bid, "Birch will settle at 4m"))
    firm.oppose(bid, defense)
    reply = firm.bo.client.post_call(Server.notes.list(bid))
    expect reply.contains(secret) and not reply.contains("Birch will settle")
  })
}

test "a blocked lawyer's later notes leave an open screen, and never come back" with test_tabs {
  play(() => {
    firm = Firm()
    Firm { ann, bo, cy, .. } = firm
    for lawyer in [copy ann, copy bo] { firm.put_to_work(lawyer, bid) }
    ann.client.send(Server.notes.add(bid, "one"))
    two = ann.write(bid, "two")
    firm.put_to_work(ann, defense)
    _ = ann.rewrite(two, "two more")
    ann.client.send(Server.notes.add(bid, "three"))
    ann.client.send(Server.notes.add(defense, "four"))
    bo.client.send(Server.notes.add(bid, "five"))
    firm.put_to_work(cy, defense)
    (tab, before) = (bo.client.open_tab("/desk/{bid}"), bo.client.send(Server.notes.list(bid)))
    expect tab.texts(css(".note-text")) == ["five", "three", "two more", "one"]

    firm.oppose(bid, defense)
    withheld = "This note is withheld because of a conflict."
    expect becomes_true(
      2s,
      () => tab.texts(css("article > p")) == ["five", withheld, withheld, "one"],
    )
    expect tab.texts(css("article strong")) == ["Bo", "Ann", "Ann", "Ann"]
    expect tab.count(css("article time")) == 4
    expect bo.client.send(Server.notes.list(bid))[1..3]
      == before[1..3].map(it => ListedNote { id: it.id, author: "Ann", at: it.at })

    for stage in 1..=3 {
      if stage == 2 {
        kill()
        start([])
      } else if stage == 3 {
        firm.archive(bid)
        firm.olga.send(Server.archive.restore(bid))
        firm.assign(bo, bid)
      }

      expect texts(bo, bid) == ["one", "withheld, by Ann", "withheld, by Ann", "five"]
      expect texts(cy, defense) == ["withheld, by Ann"]
    }

    // They're kept, though.
    expect stored_rows("notes").size == 5
  })
}

test "a note is only withheld for a matter that its author had opened by then" {
  play(() => {
    firm = Firm()
    for id in [bid, lease] { firm.put_to_work(firm.ann, id) }
    for id in [bid, lease] { firm.ann.client.send(Server.notes.add(id, "six")) }
    firm.put_to_work(firm.bo, bid)
    firm.put_to_work(firm.cy, lease)
    firm.put_to_work(firm.ann, defense)
    firm.oppose(defense, bid)
    expect texts(firm.bo, bid) == ["six"] and texts(firm.cy, lease) == ["six"]
    firm.oppose(lease, bid)
    expect texts(firm.bo, bid) == ["withheld, by Ann"]
      and texts(firm.cy, lease) == ["withheld, by Ann"]
  })
}

test "saving a note unchanged isn't an edit, and setting the clock back doesn't hide one" {
  play(() => {
    firm = firm_at_work(ann: [bid])
    ann = firm.ann
    (first, draft) = (ann.write(bid, secret), ann.write(bid, "Draft"))
    firm.put_to_work(firm.bo, bid)
    firm.put_to_work(firm.ann, defense)
    _ = ann.rewrite(first, first.text)
    move_clock(-1h)
    _ = ann.rewrite(draft, "4m")
    _ = ann.write(bid, "Or 5m")
    firm.oppose(bid, defense)
    expect texts(firm.bo, bid).sorted() == [secret, "withheld, by Ann", "withheld, by Ann"]
  })
}

test "a note that races its author's block is refused or withheld" {
  play(() => {
    firm = Firm()
    for id in [bid, defense] { firm.put_to_work(firm.ann, id) }
    firm.put_to_work(firm.bo, bid)
    simulate(only: [], () => {
      (writing, _) = tasks.all(
        () => firm.ann.client.post_call(Server.notes.add(bid, "4m")),
        () => firm.oppose(bid, defense),
      )
      expect (writing.status() == 403 and texts(firm.bo, bid).is_empty())
        or (writing.status() < 300 and texts(firm.bo, bid) == ["withheld, by Ann"])
    })
  })
}

// The server keeps a mutation's reply for a day, and sends it again if the request is repeated.
test "repeating an edit doesn't bring back a withheld note's text" {
  play(() => {
    firm = firm_at_work(ann: [bid])
    note = firm.ann.write(bid, secret)
    firm.put_to_work(firm.ann, defense)
    ann = firm.ann.client.with_header("idempotency-key", "the-edit")
    editing = Server.notes.update(bid, note.id, Edit.of(secret, "Settle at 4m"))
    for _ in 1..=2 { expect ann.post_call(editing).contains("Settle at 4m") }
    firm.oppose(bid, defense)
    expect not ann.post_call(editing).contains("Settle at 4m")
  })
}

// ## Notes by someone with outside knowledge

test "outside knowledge withholds the notes since its day, and an earlier day withholds more"
    with test_tabs {
  play(() => {
    (firm, gone) = (firm_with_four_notes(), "withheld, by Ann")
    tab = firm.ann.client.open_tab("/desk/{bid}")
    expect tab.is_visible("Three")
    expect firm.logged_by(() => {
      expect firm.record(firm.ann, defense, day: "2027-03-03") == [bid]
    })
      == [
        "Olga: Recorded that Ann has had outside knowledge of “Bid defense” (1002) since March 3, 2027: Old firm",
        "Olga: Blocked Ann, who had read “Takeover bid” (1001) and had outside knowledge of “Bid defense” (1002)",
      ]
    expect [bid, defense].map(id => firm.standing(firm.ann, id)) == [:blocked, :blocked]
    expect becomes_true(2s, () => tab.is_visible("You're blocked from this matter"))
    expect tab.count(css("article")) == 0
    expect texts(firm.bo, bid) == ["One", gone, gone, "Four"]

    expect firm.logged_by(() => {
      for day in ["2027-03-03", "2027-03-04"] {
        expect firm.record(firm.ann, defense, day: day) fails e
          and e.message.contains("Only an earlier day")
      }

      expect firm.record(firm.ann, defense, day: "2027-03-01") == []
    })
      == [
        "Olga: Recorded that Ann has had outside knowledge of “Bid defense” (1002) since March 1, 2027: Old firm",
      ]
    expect texts(firm.bo, bid) == [gone, gone, gone, "Four"]
  })
}

test "the day of outside knowledge starts when it does for the officer" {
  play(() => {
    firm = firm_with_notes_a_minute_apart()
    expect firm.record(firm.ann, defense, day: "2027-03-03") fails e and e.kind is :invalid
    in_utc = since("2027-03-03")
    further_east = Since { ..in_utc, starts_at: in_utc.starts_at - 11h }
    _ = firm.olga.send(Server.outside.record(firm.ann.id, defense, further_east, "An email"))
    expect texts(firm.bo, bid) == ["Before", "withheld, by Ann"]
  })
}

test "setting the clock back doesn't hide a note from outside knowledge" {
  play(() => {
    firm = firm_at_work(ann: [bid])
    _ = firm.ann.write(bid, secret)
    ann = firm.ann
    firm.put_to_work(firm.bo, bid)
    draft = ann.write(bid, "Draft")
    move_clock(48h)
    edited = ann.rewrite(draft, "4m")
    move_clock(-48h)
    _ = ann.rewrite(edited, "4m or so")
    move_clock(48h)
    _ = firm.record(firm.ann, lease, day: "2027-03-03")
    move_clock(-48h)
    _ = ann.write(bid, "Or 5m")
    firm.oppose(bid, lease)
    expect texts(firm.bo, bid).sorted() == [secret, "withheld, by Ann", "withheld, by Ann"]
  })
}

test "a note that races a record of outside knowledge is refused or withheld" {
  play(() => {
    firm = opposed_firm()
    for lawyer in [copy firm.ann, copy firm.bo] { firm.put_to_work(lawyer, bid) }
    simulate(only: [], () => {
      (writing, _) = tasks.all(
        () => firm.ann.client.post_call(Server.notes.add(bid, "4m")),
        () => firm.record(firm.ann, defense, day: "2027-03-01"),
      )
      expect (writing.status() == 403 and texts(firm.bo, bid).is_empty())
        or (writing.status() < 300 and texts(firm.bo, bid) == ["withheld, by Ann"])
    })
  })
}

test "nor does repeating an edit bring it back after a block by outside knowledge" {
  play(() => {
    firm = firm_at_work(ann: [bid])
    note = firm.ann.write(bid, secret)
    ann = firm.ann.client.with_header("idempotency-key", "the-edit")
    editing = Server.notes.update(bid, note.id, Edit.of(secret, "Settle at 4m"))
    for _ in 1..=2 { expect ann.post_call(editing).contains("Settle at 4m") }
    is_conflict_last = each(false, true)
    if not is_conflict_last { firm.oppose(bid, defense) }
    _ = firm.record(firm.ann, defense)
    if is_conflict_last { firm.oppose(bid, defense) }
    expect not ann.post_call(editing).contains("Settle at 4m")
  })
}
