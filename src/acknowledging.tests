// A lawyer's acknowledgment that they won't share their outside knowledge.
import tasks
import test_tabs { css }
import server/scenarios { anonymous, becomes_true, checkpoint, wait }
import ./account { mailed_code, signed_in }
import ./desk
import ./firm { Firm, bid, defense, lease, opposed_firm }
import ./main { play }
import ./overview
import ./people
import ./reset

with scenarios

fn awaited(firm: Firm) -> List<(Text, Int)> {
  firm.olga.send(Server.overview.get()).awaited.map(it => (it.lawyer.name, it.matter.id))
}

test "a new hire is asked on her first screen, and the overview awaits her until she answers"
    with test_tabs {
  play(() => {
    (firm, before) = (opposed_firm(), checkpoint())
    di = firm.invite("Di")
    code = mailed_code("di", before)
    _ = firm.record(di, bid, reason: "Advised Acme at her old firm")
    office = firm.olga.open_tab("/")
    expect office.texts(css(".awaited p"))
      == ["Di has yet to acknowledge outside knowledge of Takeover bid"]

    anonymous().send(Server.reset.set_password(code, "a-password"))
    firm.olga.send(Server.people.set_disabled(di.id, true))
    expect awaited(firm) == []
    firm.olga.send(Server.people.set_disabled(di.id, false))
    expect awaited(firm) == [("Di", bid)]

    tab = signed_in("di").open_tab("/")
    expect tab.texts(css(".request .two-lines"))
      == ["Takeover bid Acme · No. 1001", "Bid defense Birch · No. 1002"]
    expect tab.texts(css(".request p")) == [
      "It permanently closes to you:",
      "Please acknowledge that you won't share what you know of it.",
    ]
    expect tab.is_visible("You've had outside knowledge of “Takeover bid”")
    tab.click("Acknowledge Takeover bid")
    expect tab.count(css(".request")) == 0
    expect tab.texts(css("#outside b")) == ["Takeover bid"]
      and tab.texts(css("#closed b")) == ["Bid defense"]
    expect becomes_true(2s, () => office.count(css(".awaited")) == 0)

    received = tab.received_text()
    expect received.contains("Bid defense")
    for secret in ["old firm", "2026-06-01", "Olga", "Dock lease"] {
      expect not received.contains(secret)
    }
  })
}

test "only the lawyer acknowledges, and two screens at once log it once" {
  play(() => {
    firm = opposed_firm()
    _ = firm.record(firm.bo, bid)
    acknowledging = Server.desk.acknowledge(bid)
    for other in [copy firm.olga, copy firm.ann.client] {
      expect other.send(acknowledging) fails e and e.kind is :not_found
    }

    for id in [defense, 7] {
      expect firm.bo.client.send(Server.desk.acknowledge(id)) fails e and e.kind is :not_found
    }

    expect awaited(firm) == [("Bo", bid)]
    screens = [signed_in("bo"), signed_in("bo")]
    simulate(only: [], () => {
      expect tasks.map_index(2, i => screens[i].post_call(acknowledging).status()) == [200, 200]
      expect firm.history(of: bid)[2..] == [
        "Olga: Recorded that Bo has had outside knowledge of “Takeover bid” (1001) since June 1, 2026: Old firm",
        "Bo: Acknowledged that they won't share what they know of “Takeover bid” (1001)",
      ]
      expect awaited(firm) == []
    })
  })
}

test "the overview awaits one acknowledgment for each matter, in the order of their first records" {
  play(() => {
    firm = opposed_firm()
    for (lawyer, id, day) in [
      (copy firm.cy, lease, "2027-01-01"),
      (copy firm.ann, defense, "2026-01-01"),
      (copy firm.bo, bid, "2027-02-01"),
      (copy firm.ann, bid, "2025-01-01"),
      (copy firm.cy, lease, "2024-01-01"),
    ] {
      _ = firm.record(lawyer, id, day: day)
      wait(1s)
    }

    expect awaited(firm) == [("Cy", lease), ("Ann", defense), ("Bo", bid), ("Ann", bid)]
    firm.ann.client.send(Server.desk.acknowledge(defense))
    _ = firm.record(firm.ann, defense, day: "2020-01-01")
    expect firm.logged_by(() => firm.ann.client.send(Server.desk.acknowledge(defense))) == []
    signed_in("admin").send(Server.people.set_role(firm.bo.id, :officer))
    expect awaited(firm) == [("Cy", lease), ("Ann", bid)]
  })
}

test "the request names what a later conflict closes, and stays while the lawyer works"
    with test_tabs {
  play(() => {
    firm = Firm()
    _ = firm.record(firm.ann, lease)
    firm.put_to_work(firm.ann, lease)
    tab = firm.ann.client.open_tab("/")
    expect tab.has_text(css(".request"), "It closes nothing to you today.")
    firm.oppose(bid, lease)
    expect becomes_true(2s, () => tab.texts(css(".request li b")) == ["Takeover bid"])
  })
}
