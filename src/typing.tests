// Typing is never stored on the device, so each form has to ask before it's thrown away. A test's
// tab answers no. It isn't asked at a reload, as a browser is, so this leaves by Back.
import test_tabs { BrowserTab, css }
import server/scenarios
import ./account { sign_in_by_form, signed_in }
import ./firm { Firm, bid }
import ./main { play }
import ./notes
import ./people { id_of }
import ./searching { option, warnings }

table Form  | field: Str                        | button: Str {
  new_note  | "New note"                        | "Add note"
  note      | "Note"                            | "Save"
  new_title | "Title"                           | "List matter"
  title     | "Title"                           | "Save"
  reason    | "Reason, which only officers see" | "Record conflict"
  knowledge | "Reason, which only officers see" | "Record for good"
  invitee   | "Their name"                      | "Invite"
}

table Form.clicks(self) -> List<Text> {
  :new_note  => ["My matters", "Takeover bid"]
  :note      => ["My matters", "Takeover bid", "Change this note", "Edit"]
  :new_title => ["Matters", "New matter"]
  :title     => ["Matters", "Takeover bid", "Edit"]
  :reason    => ["Matters", "Takeover bid", "Record a conflict"]
  :knowledge => ["People", "Bo", "Record outside knowledge"]
  :invitee   => ["People", "Invite someone"]
}

// Opens the form, and fills in any other field that it needs.
fn Form.open(self) -> BrowserTab {
  firm = Firm()
  firm.put_to_work(firm.ann, bid)
  firm.ann.client.send(Server.notes.add(bid, "Settle"))
  client = if self is :new_note | :note { copy firm.ann.client } else { copy firm.olga }
  tab = client.open_tab("/account")
  for label in @clicks() { tab.click(label) }
  match self {
    :new_title => tab.type("Client's name", "Dune")
    :reason => tab.click(css("[role=option]", showing: "Dock lease"))
    :knowledge => {
      tab.click(option("Dock lease"))
      tab.type("Known since", "2026-06-01")
    }
    :invitee => tab.type("Their email", "di@example.com")
    else => {}
  }

  tab
}

test "each form asks before its typing is left, and stops asking once that's saved"
    with scenarios, test_tabs {
  set_time_limit(2m)
  form = each(Form.all)
  play(() => {
    tab = form.open()
    tab.type(form.field, "Half written")
    tab.back()
    expect tab.screen().contains(": \"Half written\">")

    tab.click(form.button)
    expect tab.screen().contains("Half written") and not tab.screen().contains("\"Half written\"")
    tab.click("Your account")
    expect tab.address() == "/account"
  })
}

test "no form's typing is kept on the device" with scenarios, test_tabs {
  set_time_limit(2m)
  form = each(Form.all)
  play(() => {
    tab = form.open()
    tab.type(form.field, "Half written")
    tab.reload()
    expect not tab.screen().contains("Half written")
  })
}

test "unsaved typing doesn't keep notes on a screen that has lost them" with scenarios, test_tabs {
  play(() => {
    firm = Firm()
    firm.put_to_work(firm.ann, bid)
    firm.ann.client.send(Server.notes.add(bid, "Settle"))
    tab = firm.ann.client.open_tab("/desk/{bid}")
    tab.type("New note", "Half written")
    if each(false, true) {
      firm.withdraw(firm.ann, bid)
      scenarios.wait(2s)
      expect tab.is_visible("You're no longer on this matter")
    } else {
      firm.olga.send(Server.people.set_disabled(firm.ann.id, true))
      scenarios.wait(2s)
      sign_in_by_form(tab, "bo", "a-password")
      expect tab.is_visible("That isn't one of your matters.")
    }

    expect not tab.screen().contains("Settle")
  })
}

fn lost(text: Str) -> Text {
  "This page has changed, and your text may not have been saved. You had typed: “{text}” Dismiss"
}

test "after a search, leaving an unrecorded reason is still asked about" with scenarios, test_tabs {
  play(() => {
    tab = Firm().olga.open_tab("/matters")
    tab.click("Takeover bid")
    tab.click("Record a conflict")
    tab.type("Opposing matter", "Birch")
    tab.click(option("Bid defense"))
    tab.type(Form.reason.field, "Same takeover")
    tab.back()
    expect tab.browser_messages() == ["Leave without saving what you've typed?"]
    expect tab.value(Form.reason.field) == "Same takeover"
  })
}

test "an officer who loses a reason along with their role is told so" with scenarios, test_tabs {
  play(() => {
    tab = Form.reason.open()
    tab.type(Form.reason.field, "Same takeover")
    admin = signed_in("admin")
    admin.send(Server.people.set_role(id_of(admin, "olga"), :lawyer))
    scenarios.wait(2s)
    expect warnings(tab) == [lost("Same takeover")]
  })
}

test "a lawyer who is withdrawn while writing a note is told so" with scenarios, test_tabs {
  play(() => {
    firm = Firm()
    firm.put_to_work(firm.ann, bid)
    tab = firm.ann.client.open_tab("/desk/{bid}")
    tab.type("New note", "Half a thought")
    firm.withdraw(firm.ann, bid)
    scenarios.wait(2s)
    expect tab.count(css(".notebook")) == 0 and warnings(tab) == [lost("Half a thought")]
  })
}
