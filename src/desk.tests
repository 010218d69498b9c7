// The brief's rules, tried by calling the server as anyone could.
import calls { ExportCall }
import tasks
import test_tabs { css }
import server/scenarios { TestClient, becomes_true, kill, start }
import ./account { signed_in }
import ./conflicts
import ./firm { Firm, bid, defense, lease }
import ./main { play }
import ./notes
import ./people
import ./staffing
import ./state { Standing }

with scenarios

// Sends two calls at once, in many orders, and returns their statuses.
fn race(one: (TestClient, ExportCall<()>), other: (TestClient, ExportCall<()>)) -> List<Int> {
  racers = [one, other]
  simulate(only: [], () => tasks.map_index(2, i => racers[i].0.post_call(racers[i].1).status()))
}

test "of two screens that open opposite sides at once, exactly one succeeds" {
  play(() => {
    firm = Firm()
    firm.oppose(bid, defense)
    for id in [bid, defense] { firm.assign(firm.ann, id) }
    statuses =
      race((signed_in("ann"), firm.ann.opening(bid)), (signed_in("ann"), firm.ann.opening(defense)))
    expect statuses.sorted() == [200, 403]
    for i, id in [bid, defense] {
      expect firm.standing(firm.ann, id) == if statuses[i] == 200 { :working } else { :walled }
    }
  })
}

test "if an opening races a retraction, the conflict is either gone or a wall" {
  play(() => {
    firm = Firm()
    firm.oppose(bid, defense)
    firm.assign(firm.ann, bid)
    conflict = copy firm.olga.send(Server.conflicts.around(bid))[0].conflict
    retracting = Server.conflicts.retract(Seen.of(conflict))
    won = race((firm.ann.client, firm.ann.opening(bid)), (firm.olga, retracting))
      .map(it => it == 200)
    expect won[0] != won[1]
    expect firm.standing(firm.ann, defense) == if won[0] { :walled } else { :free }
  })
}

test "if an opening races a withdrawal, there's either a wall or no mark" {
  play(() => {
    firm = Firm()
    firm.oppose(bid, defense)
    firm.assign(firm.ann, bid)
    withdrawing = Server.staffing.withdraw(Seen.of(firm.place(firm.ann, bid)))
    won = race((firm.ann.client, firm.ann.opening(bid)), (firm.olga, withdrawing))
      .map(it => it == 200)
    expect won[0] != won[1]
    expect [bid, defense].map(id => firm.standing(firm.ann, id))
      == if won[0] { [:working, :walled] } else { [:free, :free] }
  })
}

test "of two officers who each count on the other's lawyer remaining, only one assigns" {
  play(() => {
    firm = Firm()
    firm.oppose(bid, defense)
    [for_ann, for_bo] = [copy firm.ann, copy firm.bo].map(
      it => Server.staffing.assign(Seen.of(firm.receipt(it, bid)))
    ) else never
    won = race((firm.olga, for_ann), (signed_in("admin"), for_bo)).map(it => it == 200)
    expect won[0] != won[1]
    expect [firm.standing(firm.ann, bid), firm.standing(firm.bo, bid)]
      == won.map(it => if it { Standing.assigned } else { :free })
  })
}

test "whatever fails, someone who has been shown one side's notes is never shown the other's" {
  set_time_limit(5m)
  play(() => {
    firm = Firm()
    firm.oppose(bid, defense)
    for id in [bid, defense] { firm.assign(firm.ann, id) }
    firm.put_to_work(firm.bo, bid)
    firm.bo.client.send(Server.notes.add(bid, "Settle"))
    (ann, openings) = (copy firm.ann.client, [bid, defense].map(id => firm.ann.opening(id)))
    was_shown = simulate(() => {
      _ = ann.post_call(openings[0])
      ann.post_call(Server.notes.list(bid)).body.contains("Settle")
    })

    has_read = firm.standing(firm.ann, bid) is :working
    expect has_read or not was_shown
    expect ann.post_call(openings[1]).status() == if has_read { 403 } else { 200 }
  })
}

test "a wall outlasts leaving the matter, a promotion, leaving the firm and a crash" {
  play(() => {
    (firm, admin) = (Firm(), signed_in("admin"))
    firm.oppose(bid, defense)
    for_defense = Seen.of(firm.receipt(firm.ann, defense))
    firm.put_to_work(firm.ann, bid)
    firm.withdraw(firm.ann, bid)
    admin.send(Server.people.set_role(firm.ann.id, :officer))
    admin.send(Server.people.set_role(firm.ann.id, :lawyer))
    for is_disabled in [true, false] {
      admin.send(Server.people.set_disabled(firm.ann.id, is_disabled))
    }

    kill()
    start([])

    expect firm.olga.send(Server.staffing.assign(for_defense)) fails e
      and e.message == "This matter is closed to Ann, who has read the other side."
    firm.assign(firm.ann, bid)
    expect firm.standing(firm.ann, bid) is :working
  })
}

test "an assignment that's withdrawn unread leaves no mark, and can't be opened late" {
  play(() => {
    firm = Firm()
    firm.oppose(bid, defense)
    firm.assign(firm.ann, bid)
    opening = firm.ann.opening(bid)
    firm.withdraw(firm.ann, bid)
    expect firm.ann.client.send(opening) fails e and e.message == "That isn't one of your matters."
    expect firm.ann.client.send(Server.desk.mine()).is_empty()
    firm.put_to_work(firm.ann, defense)
  })
}

test "an officer who withdraws an assignment as unread is told if it has just been read" {
  play(() => {
    firm = Firm()
    firm.assign(firm.ann, bid)
    as_unread = Seen.of(firm.place(firm.ann, bid))
    firm.ann.open(bid)
    expect firm.olga.send(Server.staffing.withdraw(as_unread)) fails e
      and e.message.contains("just opened the notes")
  })
}

test "a new conflict blocks someone who has read both sides, even one that they've left" {
  play(() => {
    firm = Firm()
    for id in [bid, defense, lease] { firm.put_to_work(firm.ann, id) }
    firm.put_to_work(firm.bo, bid)
    firm.withdraw(firm.ann, defense)
    firm.oppose(bid, defense)
    expect [bid, defense, lease].map(id => firm.standing(firm.ann, id))
      == [:blocked, :blocked, :working]
    expect [bid, defense, lease].map(id => firm.standing(firm.bo, id)) == [:working, :walled, :free]
    expect firm.ann.open(bid) fails e and e.message.contains("read both sides")
  })
}

test "nobody gives up a matter that their screen didn't warn them of" {
  play(() => {
    firm = Firm()
    firm.assign(firm.ann, bid)
    opening = firm.ann.opening(bid)
    firm.oppose(defense, bid)
    expect firm.ann.client.send(opening) fails e and e.message.contains("has just changed")
    expect firm.standing(firm.ann, bid) is :assigned
  })
}

// ## Through the page

test "a lawyer is warned, opens one side, and sees the other close on a second screen"
    with test_tabs {
  play(() => {
    firm = Firm()
    firm.oppose(bid, defense)
    for id in [bid, defense] { firm.assign(firm.ann, id) }
    (tab, phone) =
      (firm.ann.client.open_tab("/"), firm.ann.client.open_tab("/desk/{defense}", browser: "phone"))
    expect tab.texts(css(".tile p"))
      == ["Opening it closes 1 matter to you", "Opening it closes 1 matter to you"]
    tab.click("Takeover bid")
    expect tab.texts(css(".seal li b")) == ["Bid defense"]
      and tab.is_visible("Also assigned to you")

    tab.click("Open the notes")
    tab.click("Cancel")
    expect firm.standing(firm.ann, bid) is :assigned
    tab.click("Open the notes")
    tab.click("Open for good")
    expect becomes_true(5s, () => phone.is_visible("It opposes “Takeover bid”, which you've read."))
    expect not phone.is_visible("Open the notes")
  })
}

test "a lawyer's first screen sorts their matters into current, closed and past" with test_tabs {
  play(() => {
    firm = Firm()
    expect firm.ann.client.open_tab("/").is_visible("You have no matters to work on right now.")
    firm.assign(firm.bo, firm.list("Not hers", "Dune"))
    firm.oppose(bid, defense)
    for id in [bid, lease] { firm.put_to_work(firm.ann, id) }
    for colleague in [copy firm.cy, copy firm.bo] { firm.assign(colleague, lease) }
    firm.withdraw(firm.ann, bid)

    tab = firm.ann.client.open_tab("/")
    expect tab.texts(css("#current b")) == ["Dock lease"] and tab.is_visible("With Bo and Cy")
    expect tab.texts(css("#closed b")) == ["Bid defense"]
      and tab.is_visible("You've read “Takeover bid”")
    expect tab.texts(css("#past b")) == ["Takeover bid"] and tab.is_visible("Opened Mar 1, 2027")
  })
}

test "a blocked lawyer is told to stop work, until an officer has withdrawn them" with test_tabs {
  play(() => {
    firm = Firm()
    for id in [bid, defense] { firm.put_to_work(firm.ann, id) }
    tab = firm.ann.client.open_tab("/")
    firm.oppose(bid, defense)
    expect becomes_true(
      2s,
      () => tab.screen().contains("Stop work on “Bid defense” and “Takeover bid”"),
    )
    for id in [bid, defense] { firm.withdraw(firm.ann, id) }
    expect becomes_true(2s, () => not tab.screen().contains("Stop work"))
    expect tab.texts(css("#closed .badge")) == ["Blocked", "Blocked"]
  })
}
