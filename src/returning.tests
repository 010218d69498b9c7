// What a tab shows when someone comes back to it.
import calls { Edit, Seen }
import test_tabs { BrowserTab, browser_only, css }
import server/scenarios { becomes_true, wait }
import ./account { sign_in_by_form, signed_in }
import ./firm { Firm, bid, defense }
import ./main { play }
import ./notes
import ./people
import ./searching { warnings }

with scenarios, test_tabs

const secret = "Settle at 40"

// Bo has read the defense, and then written a note in the bid, where Ann works too.
fn firm_with_a_note() -> Firm {
  firm = Firm()
  for id in [defense, bid] { firm.put_to_work(firm.bo, id) }
  firm.put_to_work(firm.ann, bid)
  firm.bo.client.send(Server.notes.add(bid, secret))
  firm
}

fn set_disabled(firm: Firm, id: Text, is_disabled: Bool) {
  firm.olga.send(Server.people.set_disabled(id, is_disabled))
  wait(5s)
}

// This includes what's in its fields and its notices.
fn shows_secret(tab: BrowserTab) -> Bool { tab.screen().contains(secret) }

test "a lawyer who was blocked while away never sees the notes, and is then told" {
  play(() => {
    firm = firm_with_a_note()
    tab = firm.bo.client.open_tab("/desk/{bid}")
    expect shows_secret(tab)
    is_hidden = each(true, false)
    if is_hidden { tab.hide() } else { set_disabled(firm, firm.bo.id, true) }
    wait(5s)
    firm.oppose(bid, defense)
    set_disabled(firm, firm.bo.id, false)

    tab.set_network(:late_reply(2s), only: "/_calls/notes/list")
    if is_hidden { tab.show() } else { sign_in_by_form(tab, "bo", "a-password") }
    expect not becomes_true(10s, () => shows_secret(tab))
    expect tab.is_visible("You're blocked from this matter")
  })
}

test "a tile never shows a note that was deleted while its tab was hidden" {
  play(() => {
    firm = firm_with_a_note()
    tab = firm.ann.client.open_tab("/")
    expect shows_secret(tab)
    tab.hide()
    wait(5s)
    note = copy firm.bo.client.send(Server.notes.list(bid))[0].note else panic("it's withheld")
    firm.bo.client.send(Server.notes.delete(Seen.of(note)))

    tab.set_network(:late_reply(2s), only: "/_calls/latest/")
    tab.show()
    expect not becomes_true(10s, () => shows_secret(tab))
    expect tab.is_visible("No notes yet")
  })
}
