import calls { Edit }
import tasks
import server/scenarios { anonymous, move_clock }
import ./firm { Colleague, Firm, Loss, bid, defense, firm_at_work, lease }
import ./main { play }
import ./notes

with scenarios

test "an excerpt has up to 120 characters, counted as for a note's limit" {
  for letter in ["a", "é", "😀"] {
    expect excerpt(letter.repeat(120)) == letter.repeat(120)
    for count in [121, 10_000] {
      expect excerpt(letter.repeat(count)) == "{letter.repeat(120)}…"
    }
  }

  // An accent that's typed by itself is a character.
  expect excerpt("e\u{301}".repeat(61)) == "{"e\u{301}".repeat(60)}…"
}

test "a text is put on one line before it's measured" {
  (a, b) = ("a".repeat(60), "b".repeat(59))
  expect excerpt("{a}\n\n\n\n\n{b}") == "{a} {b}"
  expect excerpt("{" ".repeat(500)}{a} \t\r\n{b}\n") == "{a} {b}"
  expect excerpt("{a}{b}\n\nc") == "{a}{b} …"
  expect excerpt("  Call\t<b>Acme</b>\n\ntoday\n") == "Call <b>Acme</b> today"
  expect excerpt("\u{a0}a\u{b}b\u{85}c\u{2028}d\u{3000} e\u{2029}") == "a b c d e"
}

// Each matter that this lawyer is told about, with its latest note.
fn glimpses(reader: Colleague) -> List<(MatterId, Text)> {
  reader.client.send(Server.latest.mine()).map(it => {
    note = it.note else return (it.matter_id, Text("none"))
    (it.matter_id, "{note.author}: {note.excerpt else "withheld"}")
  })
}

test "each matter has its own latest note, even if the clock has been set back" {
  play(() => {
    firm = Firm()
    for id in [bid, defense, lease] { firm.put_to_work(firm.ann, id) }
    firm.put_to_work(firm.bo, bid)
    firm.ann.client.send(Server.notes.add(bid, "One"))
    move_clock(-1h)
    firm.bo.client.send(Server.notes.add(bid, "Two"))
    firm.ann.client.send(Server.notes.add(lease, "Three"))
    expect glimpses(firm.ann) == [(bid, "Bo: Two"), (defense, "none"), (lease, "Ann: Three")]
    expect glimpses(firm.bo) == [(bid, "Bo: Two")]
  })
}

test "a lawyer is told nothing of a matter that they haven't opened, whichever side they know" {
  play(() => {
    firm = firm_at_work(ann: [bid])
    _ = firm.ann.write(bid, "Settle")
    firm.assign(firm.bo, bid)
    if each(false, true) {
      _ = firm.record(firm.bo, bid)
    } else {
      firm.take_bid_from(firm.bo, :knew_other_side)
    }

    expect glimpses(firm.bo) == [] and firm.olga.send(Server.latest.mine()) == []
    expect anonymous().send(Server.latest.mine()) fails e and e.kind is :signed_out
  })
}

test "a lawyer is told nothing of a matter that they've lost" {
  play(() => {
    firm = firm_at_work(ann: [bid], bo: [bid])
    _ = firm.ann.write(bid, "Settle")
    expect glimpses(firm.bo) == [(bid, "Ann: Settle")]
    loss = each(Loss.all)
    firm.take_bid_from(firm.bo, loss)
    if loss is :disabled {
      expect glimpses(firm.bo) fails e and e.kind is :signed_out
    } else {
      expect glimpses(firm.bo) == []
    }

    expect firm.olga.send(Server.latest.mine()) == []
    expect anonymous().send(Server.latest.mine()) fails e and e.kind is :signed_out
  })
}

test "if the latest note is withheld, only its author and its date are sent" {
  play(() => {
    firm = Firm()
    for lawyer in [copy firm.ann, copy firm.bo] { firm.put_to_work(lawyer, bid) }
    firm.bo.client.send(Server.notes.add(bid, "Older"))
    firm.ann.client.send(Server.notes.add(bid, "Draft"))
    top = copy firm.bo.client.send(Server.notes.list(bid))[0]
    if each(false, true) {
      firm.put_to_work(firm.ann, defense)
    } else {
      _ = firm.record(firm.ann, defense)
    }

    _ = firm.ann.client.send(Server.notes.update(bid, top.id, Edit.of("Draft", "Settle at 4m")))
    firm.oppose(bid, defense)
    expect firm.bo.client.send(Server.latest.mine())
      == [Latest { matter_id: bid, note: Glimpse { author: "Ann", at: top.at } }]
  })
}

test "a look that races two writers finds no note or one of theirs, and the next finds the top one" {
  play(() => {
    firm = Firm()
    for lawyer in [copy firm.ann, copy firm.bo, copy firm.cy] { firm.put_to_work(lawyer, bid) }
    simulate(only: [], () => {
      (_, _, seen) = tasks.all(
        () => firm.ann.client.send(Server.notes.add(bid, "One")),
        () => firm.bo.client.send(Server.notes.add(bid, "Two")),
        () => glimpses(firm.cy),
      )
      expect seen is [(_, "none" | "Ann: One" | "Bo: Two")]
      top = copy firm.cy.client.send(Server.notes.list(bid))[0]
      expect glimpses(firm.cy) == [(bid, "{top.author}: {top.note?.text else "withheld"}")]
    })
  })
}
