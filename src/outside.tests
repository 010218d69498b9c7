// Recording outside knowledge, and the walls that follow from it.
import calls { ExportCall, Seen }
import tasks
import server/scenarios { kill, start, stored_rows }
import ./account { signed_in }
import ./conflicts
import ./firm { Colleague, Firm, bid, defense, lease, opposed_firm, since }
import ./main { play }
import ./notes
import ./people
import ./staffing

with scenarios

test "a new hire is walled off before she signs in, and nothing sheds the wall" {
  play(() => {
    firm = opposed_firm()
    di = firm.invite("Di")
    previewed = Seen.of(firm.receipt(di, defense))
    expect firm.record(di, bid, reason: "Advised Acme at her old firm") == []
    expect firm.history(of: bid).last()
      == "Olga: Recorded that Di has had outside knowledge of “Takeover bid” (1001) since June 1, 2026: Advised Acme at her old firm"
    expect firm.history(of: defense).size == 2

    for stage in 1..=4 {
      match stage {
        2 => for is_disabled in [true, false] {
          firm.olga.send(Server.people.set_disabled(di.id, is_disabled))
        }
        3 => _ = firm.invite("Di")
        4 => {
          kill()
          start([])
        }
        else => {}
      }

      file = firm.olga.send(Server.matters.one(defense))
      expect (file.available, file.closed_to) == (3, 1)
      expect firm.olga.send(Server.staffing.assign(previewed)) fails e and e.kind is :forbidden
      closure = copy firm.propose(firm.ann, bid).0.closures[0]
      expect (closure.on_team + closure.free + closure.at_risk).map(it => it.name) == ["Bo", "Cy"]

      wall = copy firm.olga.send(Server.conflicts.list())[0]
      expect not wall.may_retract
      expect firm.olga.send(Server.conflicts.retract(Seen.of(wall.conflict))) fails e
        and e.message
          == "Someone has outside knowledge of one of its sides, so this conflict is permanent."
      expect firm.olga.send(Server.people.withdraw(di.id)) fails e
        and e.message.ends_with("Disable them instead.")
    }
  })
}

test "outside knowledge isn't an opening" {
  play(() => {
    firm = opposed_firm()
    firm.put_to_work(firm.ann, bid)
    firm.ann.client.send(Server.notes.add(bid, "Settle"))
    _ = firm.record(firm.cy, bid)
    cy = firm.cy.client
    expect firm.standing(firm.cy, bid) is :outside
    expect cy.send(Server.notes.list(bid)) fails e and e.kind is :forbidden
    expect cy.send(Server.notes.add(bid, "Hello")) fails e and e.kind is :forbidden
    expect firm.cy.open(bid) fails e and e.message == "You aren't assigned to this matter."

    shown = firm.propose(firm.cy, bid).0
    expect shown.closures.is_empty() and not shown.has_read
    expect firm.olga.send(Server.staffing.candidates(bid))
        .map(it => (it.lawyer.name, it.would_close))[0]
      == ("Cy", 0)
    expect firm.logged_by(() => {
      firm.assign(firm.cy, bid)
      expect cy.send(Server.notes.list(bid)) fails e
        and e.message == "Open this matter's notes first."
      expect cy.send(Server.notes.add(bid, "Hello")) fails e and e.kind is :forbidden
      firm.withdraw(firm.cy, bid)
    }) == []

    expect firm.logged_by(() => firm.put_to_work(firm.cy, bid))
      == ["Cy: Opened “Takeover bid” (1001), as assigned by Olga"]
    expect cy.send(Server.notes.list(bid))[0].note?.text == "Settle"
  })
}

test "whichever fact comes last, the trail has a block for each conflict that's newly known in full" {
  play(() => {
    firm = opposed_firm()
    firm.archive(lease)
    for lawyer in [copy firm.bo, copy firm.cy] {
      expect firm.record(lawyer, lease) == []
      expect [bid, defense].map(id => firm.standing(lawyer, id)) == [:free, :free]
    }

    firm.put_to_work(firm.bo, bid)
    firm.assign(firm.cy, bid)
    expect firm.logged_by(() => firm.oppose(lease, bid))[1..] == [
      "Olga: Blocked Bo, who had read “Takeover bid” (1001) and had outside knowledge of “Dock lease” (1003)",
    ]
    expect firm.cy.open(bid) fails e and e.kind is :forbidden

    expect firm.logged_by(() => { expect firm.record(firm.cy, defense) == [] }).size == 1
    expect firm.logged_by(() => { expect firm.record(firm.cy, bid) == [defense, lease] })[1..] == [
      "Olga: Blocked Cy, who had outside knowledge of both “Takeover bid” (1001) and “Bid defense” (1002)",
      "Olga: Blocked Cy, who had outside knowledge of both “Dock lease” (1003) and “Takeover bid” (1001)",
    ]

    // Bo has read the bid, so this tells of nothing new.
    expect firm.logged_by(() => { expect firm.record(firm.bo, bid) == [] }).size == 1
  })
}

test "a record that races an opening is saved, and tells of the block if it came second" {
  play(() => {
    firm = opposed_firm()
    firm.assign(firm.bo, defense)
    opening = firm.bo.opening(defense)
    simulate(only: [], () => {
      (status, blocks) =
        tasks.all(() => firm.bo.client.post_call(opening).status(), () => firm.record(firm.bo, bid))
      standings = [bid, defense].map(id => firm.standing(firm.bo, id))
      expect (status == 403 and blocks == [] and standings == [:outside, :walled])
        or (status == 200 and blocks == [defense] and standings == [:blocked, :blocked])
      expect firm.bo.client.send(Server.notes.list(defense)) fails e and e.kind is :forbidden
    })
  })
}

test "of two officers who record the same thing at once, exactly one succeeds" {
  play(() => {
    (firm, admin) = (Firm(), signed_in("admin"))
    (officers, recording) = (
      [copy firm.olga, admin],
      Server.outside.record(firm.bo.id, bid, since("2026-06-01"), "Old firm"),
    )
    simulate(only: [], () => {
      expect tasks.map_index(2, i => officers[i].post_call(recording).status()).sorted()
        == [200, 400]
      expect firm.history(of: bid).size == 2
    })
  })
}

test "a refused record saves and logs nothing" {
  play(() => {
    firm = opposed_firm()
    (ann, stranger) = (copy firm.ann, Colleague { ..firm.ann, id: "nobody" })
    expect firm.logged_by(() => {
      for person in [copy ann, copy firm.bo] {
        recording = Server.outside.record(person.id, bid, since("2026-06-01"), "Old firm")
        expect ann.client.send(recording) fails e and e.kind is :forbidden
      }

      for day in ["2027-03-02", "9999-12-31"] {
        expect firm.record(ann, bid, day: day) fails e
          and e.message == "The day can't be in the future."
      }

      valid = Server.outside.record(ann.id, bid, since("2026-06-01"), "Old firm")
      for reason in [Text(""), "  ", "x".repeat(301)] {
        invalid = ExportCall { ..valid, body: valid.body.replace("Old firm", reason) }
        expect firm.olga.send(invalid) fails e and e.message.contains("Give a reason of up to 300")
      }

      mismatched = Since { ..since("2027-03-01"), day: since("2027-03-02").day }
      expect firm.olga.send(Server.outside.record(ann.id, bid, mismatched, "Old firm")) fails e
        and e.kind is :invalid
      expect firm.record(stranger, bid) fails e and e.message == "There's no such person."
      expect firm.record(ann, 7) fails e and e.kind is :not_found
    }) == []

    expect stored_rows("outside").is_empty()

    // Today has begun, and no day is too early.
    for day in ["2027-03-01", "0001-01-01"] { _ = firm.record(ann, bid, day: day) }
  })
}
