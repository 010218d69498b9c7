// What an officer has to be shown before they can do something that can't be undone.
import test_tabs { BrowserTab, css }
import server/scenarios { stored_rows, wait }
import ./firm { Firm, bid, defense }
import ./main { play }
import ./searching { option, warnings }

with scenarios, test_tabs

const reason = "Reason, which only officers see"

// Ann has read both the bid and the defense.
fn firm_with_a_reader_of_both() -> Firm {
  firm = Firm()
  for id in [bid, defense] { firm.put_to_work(firm.ann, id) }
  firm
}

fn choosing_an_opponent(firm: Firm) -> BrowserTab {
  tab = firm.olga.open_tab("/matters/{defense}")
  tab.click("Record a conflict")
  tab
}

test "a conflict waits for its consequences, says so, and keeps its reason" {
  play(() => {
    tab = choosing_an_opponent(firm_with_a_reader_of_both())
    is_offline = each(true, false)
    if is_offline {
      tab.set_network(:offline)
    } else {
      tab.set_network(:late_reply(4s), only: "/_calls/conflicts/impact_of")
    }

    tab.click(option("Takeover bid"))
    tab.type(reason, "Same takeover")
    tab.press("enter")
    waiting = tab.texts(css("dialog [role=status]"))
    if is_offline { tab.set_network(:ok) }
    wait(10s)
    expect stored_rows("conflicts").is_empty()
    expect waiting == ["Waiting for the server to say whom this would affect…"]
    expect tab.texts(css("#conflict > p"))[1..] == [
      "Ann will be blocked from both matters, having read both.",
      "Any note that Ann wrote or edited in either matter after opening the other will be withheld from its team.",
      "This can't be undone.",
    ]
    expect tab.value(reason) == "Same takeover"

    tab.click("Record conflict")
    expect tab.has_text(css(".toast"), "It blocks Ann.") and warnings(tab) == []
  })
}
