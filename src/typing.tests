// Typing is never stored on the device, so each form has to ask before it's thrown away. A test's
// tab answers no. It isn't asked at a reload, as a browser is, so this leaves by Back.
import test_tabs { BrowserTab, css, open_tab }
import server/scenarios
import ./account { sign_in_by_form, signed_in }
import ./firm { Firm, bid, defense }
import ./main { play }
import ./notes
import ./people { id_of }
import ./screens { option, warnings }
import ./searching { Search }

table Form  | field: Str                        | button: Str {
  new_note  | "New note"                        | "Add note"
  note      | "Note"                            | "Save"
  new_title | "Title"                           | "List matter"
  title     | "Title"                           | "Save"
  reason    | "Reason, which only officers see" | "Record conflict"
  knowledge | "Reason, which only officers see" | "Record for good"
  invitee   | "Their name"                      | "Invite"
}

table Form.clicks(self) -> List<Text> {
  :new_note  => ["My matters", "Takeover bid"]
  :note      => ["My matters", "Takeover bid", "Change this note", "Edit"]
  :new_title => ["Matters", "New matter"]
  :title     => ["Matters", "Takeover bid", "Edit"]
  :reason    => ["Matters", "Takeover bid", "Record a conflict"]
  :knowledge => ["People", "Bo", "Record outside knowledge"]
  :invitee   => ["People", "Invite someone"]
}

// Opens the form, and fills in any other field that it needs.
fn Form.open(self) -> BrowserTab {
  firm = Firm()
  firm.put_to_work(firm.ann, bid)
  firm.ann.client.send(Server.notes.add(bid, "Settle"))
  client = if self is :new_note | :note { copy firm.ann.client } else { copy firm.olga }
  tab = client.open_tab("/account")
  for label in @clicks() { tab.click(label) }
  match self {
    :new_title => tab.type("Client's name", "Dune")
    :reason => tab.click(option("Dock lease"))
    :knowledge => {
      tab.click(option("Dock lease"))
      tab.type("Known since", "2026-06-01")
    }
    :invitee => tab.type("Their email", "di@example.com")
    else => {}
  }

  tab
}

test "each form asks before its typing is left, and stops asking once that's saved"
    with scenarios, test_tabs {
  set_time_limit(2m)
  form = each(Form.all)
  play(() => {
    tab = form.open()
    tab.type(form.field, "Half written")
    tab.back()
    expect tab.screen().contains(": \"Half written\">")

    tab.click(form.button)
    expect tab.screen().contains("Half written") and not tab.screen().contains("\"Half written\"")
    tab.click("Your account")
    expect tab.address() == "/account"
  })
}

test "no form's typing is kept on the device" with scenarios, test_tabs {
  set_time_limit(2m)
  form = each(Form.all)
  play(() => {
    tab = form.open()
    tab.type(form.field, "Half written")
    tab.reload()
    expect not tab.screen().contains("Half written")
  })
}

// A browser keeps a field's text, for autofill and in its saved session, unless the field says
// `autocomplete="off"`, or says nothing and its form does. It never keeps a password in those ways,
// and a password manager needs the sign-in form's address.
const remembered_fields = `:is(input, textarea):not([autocomplete=off], form[autocomplete=off] :not([autocomplete]), [type=checkbox], [type=password], [autocomplete=username])`

// This looks at every field on the screen, and not only the one that was typed in.
fn check_browser_is_told_to_forget(tab: BrowserTab, typed: Str) {
  scenarios.wait(2s)
  expect tab.count(css("input, textarea")) > 0
  expect (tab.address(), tab.count(css(remembered_fields))) == (tab.address(), 0)
  expect not tab.address().contains(typed) and not tab.title().contains(typed)
  for area in [test_tabs.TabStorageArea.local, :session, :device, :tab, :unsent] {
    expect tab.stored_keys(area).all(key => tab.stored(area, key)?.contains(typed) != true)
  }
}

test "the browser is given nothing to keep of any form" with scenarios, test_tabs {
  set_time_limit(2m)
  form = each(Form.all)
  play(() => {
    tab = form.open()
    tab.type(form.field, "quokka")
    check_browser_is_told_to_forget(tab, "quokka")
  })
}

test "the browser is given nothing to keep of any search" with scenarios, test_tabs {
  set_time_limit(2m)
  play(() => {
    firm = Firm()
    firm.oppose(bid, defense)
    for search in Search.all {
      tab = search.begin(firm)
      tab.type(search.field, "quokka")
      check_browser_is_told_to_forget(tab, "quokka")
      tab.close()
    }
  })
}

test "of what's typed about an account, a browser may keep just what a password manager needs"
    with scenarios, test_tabs {
  play(() => {
    signing_in = open_tab("/")
    expect ["Email", "Password"].map(it => signing_in.attribute(it, "autocomplete"))
      == ["username", "current-password"]
    (tab, field) = match each(0..4) {
      0 => (signing_in, "Password")
      1 => (open_tab("/forgot-password"), "Email")
      2 => (open_tab("/reset"), "Password")
      else => (signed_in("admin").open_tab("/account"), "New password")
    }

    tab.type(field, "quokka")
    check_browser_is_told_to_forget(tab, "quokka")
  })
}

test "unsaved typing doesn't keep notes on a screen that has lost them" with scenarios, test_tabs {
  play(() => {
    firm = Firm()
    firm.put_to_work(firm.ann, bid)
    firm.ann.client.send(Server.notes.add(bid, "Settle"))
    tab = firm.ann.client.open_tab("/desk/{bid}")
    tab.type("New note", "Half written")
    if each(false, true) {
      firm.withdraw(firm.ann, bid)
      scenarios.wait(2s)
      expect tab.is_visible("You're no longer on this matter")
    } else {
      firm.olga.send(Server.people.set_disabled(firm.ann.id, true))
      scenarios.wait(2s)
      sign_in_by_form(tab, "bo", "a-password")
      expect tab.is_visible("That isn't one of your matters.")
    }

    expect not tab.screen().contains("Settle")
  })
}

fn lost(text: Str) -> Text {
  "This page has changed, and your text may not have been saved. You had typed: “{text}” Dismiss"
}

test "after a search, leaving an unrecorded reason is still asked about" with scenarios, test_tabs {
  play(() => {
    tab = Firm().olga.open_tab("/matters")
    tab.click("Takeover bid")
    tab.click("Record a conflict")
    tab.type("Opposing matter", "Birch")
    tab.click(option("Bid defense"))
    tab.type(Form.reason.field, "Same takeover")
    tab.back()
    expect tab.browser_messages() == ["Leave without saving what you've typed?"]
    expect tab.value(Form.reason.field) == "Same takeover"
  })
}

test "an officer who loses a reason along with their role is told so" with scenarios, test_tabs {
  play(() => {
    tab = Form.reason.open()
    tab.type(Form.reason.field, "Same takeover")
    admin = signed_in("admin")
    admin.send(Server.people.set_role(id_of(admin, "olga"), :lawyer))
    scenarios.wait(2s)
    expect warnings(tab) == [lost("Same takeover")]
  })
}

test "a lawyer who is withdrawn while writing a note is told so" with scenarios, test_tabs {
  play(() => {
    firm = Firm()
    firm.put_to_work(firm.ann, bid)
    tab = firm.ann.client.open_tab("/desk/{bid}")
    tab.type("New note", "Half a thought")
    firm.withdraw(firm.ann, bid)
    scenarios.wait(2s)
    expect tab.count(css(".notebook")) == 0 and warnings(tab) == [lost("Half a thought")]
  })
}
