// The brief's rules, tried by calling the server as anyone could.
import tasks
import test_tabs { css }
import server/scenarios { becomes_true, kill, start }
import ./account { signed_in }
import ./conflicts
import ./firm { Firm, bid, defense, lease }
import ./main { play }
import ./people
import ./staffing

with scenarios

test "of two screens that open opposite sides at once, exactly one succeeds" {
  play(() => {
    simulate(only: [], () => {
      firm = Firm()
      firm.oppose(bid, defense)
      for id in [bid, defense] { firm.assign(firm.ann, id) }
      screens = [bid, defense].map(id => (signed_in("ann"), firm.ann.opening(id)))
      statuses = tasks.map_index(2, i => screens[i].0.post_call(screens[i].1).status())
      expect statuses.sorted() == [200, 403]
      for i, id in [bid, defense] {
        expect firm.standing(firm.ann, id) == if statuses[i] == 200 { :working } else { :walled }
      }
    })
  })
}

test "if an opening races a retraction, the conflict is either gone or a wall" {
  play(() => {
    simulate(only: [], () => {
      firm = Firm()
      firm.oppose(bid, defense)
      firm.assign(firm.ann, bid)
      conflict = copy firm.olga.send(Server.conflicts.around(bid))[0].conflict
      racers = [
        (copy firm.ann.client, firm.ann.opening(bid)),
        (copy firm.olga, Server.conflicts.retract(Seen.of(conflict))),
      ]
      won = tasks.map_index(2, i => racers[i].0.post_call(racers[i].1).status() == 200)
      expect won[0] != won[1]
      expect firm.standing(firm.ann, defense) == if won[0] { :walled } else { :free }
    })
  })
}

test "a wall outlasts leaving the matter, a promotion, leaving the firm and a crash" {
  play(() => {
    (firm, admin) = (Firm(), signed_in("admin"))
    firm.oppose(bid, defense)
    for_defense = Seen.of(firm.receipt(firm.ann, defense))
    firm.put_to_work(firm.ann, bid)
    firm.withdraw(firm.ann, bid)
    admin.send(Server.people.set_role(firm.ann.id, :officer))
    admin.send(Server.people.set_role(firm.ann.id, :lawyer))
    for is_disabled in [true, false] {
      admin.send(Server.people.set_disabled(firm.ann.id, is_disabled))
    }

    kill()
    start([])

    expect firm.olga.send(Server.staffing.assign(for_defense)) fails e
      and e.message == "This matter is closed to Ann, who has read the other side."
    firm.assign(firm.ann, bid)
    expect firm.standing(firm.ann, bid) is :working
  })
}

test "an assignment that's withdrawn unread leaves no mark, and can't be opened late" {
  play(() => {
    firm = Firm()
    firm.oppose(bid, defense)
    firm.assign(firm.ann, bid)
    opening = firm.ann.opening(bid)
    firm.withdraw(firm.ann, bid)
    expect firm.ann.client.send(opening) fails e and e.message == "That isn't one of your matters."
    expect firm.ann.client.send(Server.desk.mine()).is_empty()
    firm.put_to_work(firm.ann, defense)
  })
}

test "an officer who withdraws an assignment as unread is told if it has just been read" {
  play(() => {
    firm = Firm()
    firm.assign(firm.ann, bid)
    as_unread = Seen.of(firm.place(firm.ann, bid))
    firm.ann.open(bid)
    expect firm.olga.send(Server.staffing.withdraw(as_unread)) fails e
      and e.message.contains("just opened the notes")
  })
}

test "a new conflict blocks someone who has read both sides, even one that they've left" {
  play(() => {
    firm = Firm()
    for id in [bid, defense, lease] { firm.put_to_work(firm.ann, id) }
    firm.put_to_work(firm.bo, bid)
    firm.withdraw(firm.ann, defense)
    firm.oppose(bid, defense)
    expect [bid, defense, lease].map(id => firm.standing(firm.ann, id))
      == [:blocked, :blocked, :working]
    expect [bid, defense, lease].map(id => firm.standing(firm.bo, id)) == [:working, :walled, :free]
    expect firm.ann.open(bid) fails e and e.message.contains("read both sides")
  })
}

test "nobody gives up a matter that their screen didn't warn them of" {
  play(() => {
    firm = Firm()
    firm.assign(firm.ann, bid)
    opening = firm.ann.opening(bid)
    firm.oppose(defense, bid)
    expect firm.ann.client.send(opening) fails e and e.message.contains("has just changed")
    expect firm.standing(firm.ann, bid) is :assigned
  })
}

// ## Through the page

test "a lawyer is warned, opens one side, and sees the other close on a second screen"
    with test_tabs {
  play(() => {
    firm = Firm()
    firm.oppose(bid, defense)
    for id in [bid, defense] { firm.assign(firm.ann, id) }
    (tab, phone) =
      (firm.ann.client.open_tab("/"), firm.ann.client.open_tab("/desk/{defense}", browser: "phone"))
    expect tab.texts(css(".tile p"))
      == ["Opening it closes 1 matter to you", "Opening it closes 1 matter to you"]
    tab.click("Takeover bid")
    expect tab.texts(css(".seal li b")) == ["Bid defense"]
      and tab.is_visible("Also assigned to you")

    tab.click("Open the notes")
    tab.click("Cancel")
    expect firm.standing(firm.ann, bid) is :assigned
    tab.click("Open the notes")
    tab.click("Open for good")
    expect becomes_true(5s, () => phone.is_visible("It opposes “Takeover bid”, which you've read."))
    expect not phone.is_visible("Open the notes")
  })
}

test "a lawyer's first screen sorts their matters into current, closed and past" with test_tabs {
  play(() => {
    firm = Firm()
    expect firm.ann.client.open_tab("/").is_visible("You have no matters to work on right now.")
    firm.assign(firm.bo, firm.list("Not hers", "Dune"))
    firm.oppose(bid, defense)
    for id in [bid, lease] { firm.put_to_work(firm.ann, id) }
    for colleague in [copy firm.cy, copy firm.bo] { firm.assign(colleague, lease) }
    firm.withdraw(firm.ann, bid)

    tab = firm.ann.client.open_tab("/")
    expect tab.texts(css("#current b")) == ["Dock lease"] and tab.is_visible("With Bo and Cy")
    expect tab.texts(css("#closed b")) == ["Bid defense"]
      and tab.is_visible("You've read “Takeover bid”")
    expect tab.texts(css("#past b")) == ["Takeover bid"] and tab.is_visible("Opened Mar 1, 2027")
  })
}

test "a blocked lawyer is told to stop work, until an officer has withdrawn them" with test_tabs {
  play(() => {
    firm = Firm()
    for id in [bid, defense] { firm.put_to_work(firm.ann, id) }
    tab = firm.ann.client.open_tab("/")
    firm.oppose(bid, defense)
    expect becomes_true(
      2s,
      () => tab.screen().contains("Stop work on “Bid defense” and “Takeover bid”"),
    )
    for id in [bid, defense] { firm.withdraw(firm.ann, id) }
    expect becomes_true(2s, () => not tab.screen().contains("Stop work"))
    expect tab.texts(css("#closed .badge")) == ["Blocked", "Blocked"]
  })
}
