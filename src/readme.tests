// The example in README.md, step by step. Change the two together.
import test_tabs { css, open_tab }
import server/scenarios { checkpoint }
import ./account { mailed_code, sign_in_by_form }
import ./main { play }
import ./screens { option }

test "a newcomer gets from an empty firm to a lawyer who finds the other side closed"
    with scenarios, test_tabs {
  play(() => {
    (tab, since) = (open_tab("/"), checkpoint())
    matters = css("nav a", text: "Matters")
    sign_in_by_form(tab, "admin", "a-password")

    for label in ["People", "Invite someone"] { tab.click(label) }
    tab.type("Their name", "Ann")
    tab.type("Their email", "ann@example.com")
    tab.click("Invite")

    for (title, client) in [("Takeover bid", "Acme"), ("Bid defense", "Birch")] {
      tab.click(matters)
      tab.click("New matter")
      tab.type("Title", title)
      tab.type("Client's name", client)
      tab.click("List matter")
    }

    tab.click("Record a conflict")
    tab.click(option("Takeover bid"))
    tab.type("Reason, which only officers see", "Same takeover")
    tab.click("Record conflict")

    for label in ["Assign a lawyer", "Ann"] { tab.click(label) }
    expect tab.texts(css(".closure b")) == ["Takeover bid"]
    for label in ["Assign Ann", matters, "Takeover bid", "Assign a lawyer", "Ann"] {
      tab.click(label)
    }

    expect tab.has_text(css(".closure"), "will keep only the side that they open first")
    tab.click("Assign Ann")

    tab.visit("/reset#{mailed_code("ann", since)}")
    tab.type("Password", "another-password")
    for label in ["Set password", "Sign in with it"] { tab.click(label) }
    sign_in_by_form(tab, "ann", "another-password")

    expect tab.texts(css(".tile b")) == ["Bid defense", "Takeover bid"]
    for label in ["Takeover bid", "Open the notes", "Open for good"] { tab.click(label) }
    expect tab.is_visible("Nobody has written a note yet.")

    tab.click("My matters")
    expect tab.texts(css("#closed h2, #closed b")) == ["Closed to you", "Bid defense"]
    expect tab.is_visible("You've read “Takeover bid”")
  })
}
