// What an officer has to be shown before they can do something that can't be undone.
import random
import test_tabs { css }
import server/scenarios { stored_rows, wait }
import ./firm { Firm, bid, defense, firm_at_work, lease }
import ./main { Seed, play }
import ./screens { opponent_picker, option, warnings }

with scenarios, test_tabs

const reason = "Reason, which only officers see"

test "a conflict waits for its consequences, says so, and keeps its reason" {
  play(() => {
    tab = opponent_picker(firm_at_work(ann: [bid, defense]), defense)
    is_offline = each(true, false)
    if is_offline {
      tab.set_network(:offline)
    } else {
      tab.set_network(:late_reply(4s), only: "/_calls/conflicts/impact_of")
    }

    tab.click(option("Takeover bid"))
    tab.type(reason, "Same takeover")
    tab.press("enter")
    waiting = tab.texts(css("dialog [role=status]"))
    if is_offline { tab.set_network(:ok) }
    wait(10s)
    expect stored_rows("conflicts").is_empty()
    expect waiting == ["Waiting for the server to say whom this would affect…"]
    expect tab.texts(css("#conflict > p"))[1..] == [
      "Ann will be blocked from both matters, having read both.",
      "Any note that Ann wrote or edited in either matter after opening the other will be withheld from its team.",
      "This can't be undone.",
    ]
    expect tab.value(reason) == "Same takeover"

    tab.click("Record conflict")
    expect tab.has_text(css(".toast"), "It blocks Ann.") and warnings(tab) == []
  })
}

test "once a conflict's consequences are shown, an outage or a later change doesn't hold it up" {
  play(() => {
    firm = firm_at_work(ann: [bid, defense])
    firm.put_to_work(firm.bo, bid)
    tab = opponent_picker(firm, defense)
    tab.click(option("Takeover bid"))
    tab.type(reason, "Same takeover")
    tab.set_network(each(:ok, :offline))
    firm.put_to_work(firm.bo, defense)
    wait(1m)
    tab.click("Record conflict")
    tab.set_network(:ok)
    wait(10s)
    expect tab.has_text(css(".toast"), "It blocks Ann and Bo.")
  })
}

test "outside knowledge waits for its consequences too, and keeps its reason" {
  play(() => {
    tab = Firm().olga.open_tab("/matters/{lease}")
    tab.click("Record outside knowledge")
    tab.set_network(:offline)
    tab.click(option("cy@"))
    tab.type(reason, "Old firm")
    expect tab.is_disabled("Record for good")

    tab.set_network(:ok)
    wait(10s)
    expect tab.is_visible("It doesn't block them.") and tab.is_visible("This can't be undone.")
    expect tab.value(reason) == "Old firm" and tab.is_enabled("Record for good")
  })
}

// Each form whose save can't be undone. Both are opened on the defense's page.
table Form  | opener: Str                | button: Str       | query: Str            | rows: Str {
  conflict  | "Record a conflict"        | "Record conflict" | "conflicts/impact_of" | "conflicts"
  knowledge | "Record outside knowledge" | "Record for good" | "outside/forecast"    | "outside"
}

// What can be picked in it, each with a warning that only that choice gets.
table Form.choices(self) -> List<(Text, Text)> {
  :conflict  => [("Takeover bid", "Ann will be blocked"), ("Dock lease", "will close to Bo")]
  :knowledge => [("ann@", "is already blocked"), ("bo@", "Bo will be blocked")]
}

test "whatever the network does, nothing permanent is sent until its own consequences are shown" (
  seed: Seed,
) {
  set_time_limit(5m)
  play(() => {
    var rng = random.new(u64(seed))
    form = Form.all[rng.below(2)]
    firm = firm_at_work(ann: [bid, defense])
    firm.put_to_work(firm.bo, lease)
    if form is :knowledge {
      for id in [bid, lease] { firm.oppose(id, defense) }
    }

    tab = firm.olga.open_tab("/matters/{defense}")
    tab.click(form.opener)
    for _ in 1..=4 {
      (choice, warning) = copy form.choices()[rng.below(2)]
      match rng.below(4) {
        0 => tab.set_network(:offline)
        1 => tab.set_network(:late_request(40s), only: form.query, optional: true)
        2 => tab.set_network(:late_reply(4s), only: form.query, optional: true)
        else => tab.set_network(:lost_reply(3), only: form.query, optional: true)
      }

      tab.click(option(choice))
      if form is :knowledge { tab.type("Known since", "2026-06-01") }
      tab.type(reason, "Same takeover")
      wait([0s, 1s, 5s, 45s][rng.below(4)])
      was_warned = tab.has_text(css("dialog"), warning)
      is_sending = rng.below(3) > 0
      if is_sending {
        if rng.below(2) == 0 or tab.is_disabled(form.button) {
          tab.press_in(reason, "enter")
        } else {
          tab.click(form.button)
        }
      }

      tab.set_network(:ok)
      wait(1m)
      expect stored_rows(form.rows).size == if is_sending and was_warned { 1 } else { 0 }
      if is_sending and was_warned { return }
      expect tab.has_text(css("dialog"), warning) and tab.is_enabled(form.button)
      tab.click("Back")
    }
  })
}
