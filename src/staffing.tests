import server/scenarios
import ./firm { Colleague, Firm, bid, defense, lease }
import ./labels { Lawyer }
import ./main { play }
import ./people { invited }

with scenarios

test "nobody is assigned on a preview that's out of date" {
  play(() => {
    firm = Firm()
    firm.oppose(bid, defense)
    seen = Seen.of(firm.preview(firm.ann, bid))
    match each("a new conflict", "a colleague's assignment", "a leaver") {
      "a new conflict" => firm.oppose(bid, lease)
      "a colleague's assignment" => firm.assign(firm.bo, bid)
      else => firm.olga.send(Server.people.set_disabled(firm.cy.id, true))
    }

    expect firm.olga.send(Server.staffing.assign(seen)) fails e
      and e.message.contains("preview has just changed")
    expect firm.standing(firm.ann, bid) is :free
  })
}

test "only a lawyer who is with the firm can be assigned, and only once" {
  play(() => {
    firm = Firm()
    (anns, bos) = (firm.preview(firm.ann, bid), firm.preview(firm.bo, bid))
    oscars = Preview { ..anns, lawyer: Lawyer { id: invited("Oscar", :officer).1, name: "Oscar" } }
    firm.olga.send(Server.people.set_disabled(firm.bo.id, true))
    for refused in [oscars, bos] {
      expect firm.olga.send(Server.staffing.assign(Seen.of(refused))) fails e
        and e.message == "Only a lawyer who is with the firm can be assigned."
    }

    expect firm.ann.client.send(Server.staffing.assign(Seen.of(anns))) fails e
      and e.kind is :forbidden
    firm.assign(firm.ann, bid)
    expect firm.olga.send(Server.staffing.assign(Seen.of(anns))) fails e
      and e.message == "Ann is already on this matter."
  })
}

test "a late withdrawal doesn't undo a newer assignment" {
  play(() => {
    firm = Firm()
    firm.assign(firm.ann, bid)
    withdrawal = Server.staffing.withdraw(Seen.of(firm.place(firm.ann, bid)))
    firm.olga.send(withdrawal)
    expect firm.standing(firm.ann, bid) is :free
    scenarios.wait(1m)
    firm.assign(firm.ann, bid)
    expect firm.olga.send(withdrawal) fails e and e.code == "changed_elsewhere"
  })
}
