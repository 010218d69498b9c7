// What a tab shows when someone comes back to it.
import calls { Edit, Seen }
import sim { always }
import test_tabs { BrowserTab, browser_only, css }
import server/scenarios { becomes_true, wait }
import ./account { sign_in_by_form, signed_in }
import ./firm { Colleague, Firm, bid, defense }
import ./main { play }
import ./notes { Written }
import ./people
import ./searching { warnings }

with scenarios, test_tabs

const secret = "Settle at 40"

// Bo has read the defense, and then written a note in the bid, where Ann works too.
fn firm_with_a_note() -> Firm {
  firm = Firm()
  for id in [defense, bid] { firm.put_to_work(firm.bo, id) }
  firm.put_to_work(firm.ann, bid)
  firm.bo.client.send(Server.notes.add(bid, secret))
  firm
}

fn the_note() -> Written {
  copy signed_in("bo").send(Server.notes.list(bid))[0].note else panic("it's withheld")
}

fn set_disabled(firm: Firm, id: Text, is_disabled: Bool) {
  firm.olga.send(Server.people.set_disabled(id, is_disabled))
  wait(5s)
}

// This includes what's in its fields and its notices.
fn shows_secret(tab: BrowserTab) -> Bool { tab.screen().contains(secret) }

test "a lawyer who was blocked while away never sees the notes, and is then told" {
  play(() => {
    firm = firm_with_a_note()
    tab = firm.bo.client.open_tab("/desk/{bid}")
    expect shows_secret(tab)
    is_hidden = each(true, false)
    if is_hidden { tab.hide() } else { set_disabled(firm, firm.bo.id, true) }
    wait(5s)
    firm.oppose(bid, defense)
    set_disabled(firm, firm.bo.id, false)

    tab.set_network(:late_reply(2s), only: "/_calls/notes/list")
    if is_hidden { tab.show() } else { sign_in_by_form(tab, "bo", "a-password") }
    expect not becomes_true(10s, () => shows_secret(tab))
    expect tab.is_visible("You're blocked from this matter")
  })
}

test "a tile never shows a note that was deleted while its tab was hidden" {
  play(() => {
    firm = firm_with_a_note()
    tab = firm.ann.client.open_tab("/")
    expect shows_secret(tab)
    tab.hide()
    wait(5s)
    firm.bo.client.send(Server.notes.delete(Seen.of(the_note())))

    tab.set_network(:late_reply(2s), only: "/_calls/latest/")
    tab.show()
    expect not becomes_true(10s, () => shows_secret(tab))
    expect tab.is_visible("No notes yet")
  })
}

// Each place where a saved note's words show.
table Place | path: Str    | login: Str | query: Str {
  tile      | "/"          | "ann"      | "/_calls/latest/mine"
  notebook  | "/desk/1001" | "ann"      | "/_calls/notes/list"
  editor    | "/desk/1001" | "bo"       | "/_calls/notes/list"
}

// With `glanced`, they look in and leave again, and that look's answer comes after they're back.
type Absence = hidden | glanced | signed_out | hidden_and_signed_out

// A conflict blocks Bo, and withholds his note from Ann.
type Fate = kept | deleted | opposed | withdrawn | archived | promoted

type Line = quick | slow | down

fn Place.reader(self, firm: Firm) -> Colleague {
  if self is :editor { firm.bo } else { firm.ann }
}

fn Place.open(self, firm: Firm) -> BrowserTab {
  tab = @reader(firm).client.open_tab(@path)
  if self is :editor {
    for label in ["Change this note", "Edit"] { tab.click(label) }
    tab.type("Note", "{secret} or so")
  }

  expect shows_secret(tab)
  tab
}

fn Absence.begin(self, firm: Firm, place: Place, tab: BrowserTab) {
  if self is not :signed_out { tab.hide() }
  if self is :glanced {
    tab.set_network(:late_reply(1500ms), only: place.query)
    tab.show()
    tab.hide()
  } else {
    wait(5s)
  }

  if self is :signed_out | :hidden_and_signed_out {
    for is_disabled in [true, false] { set_disabled(firm, place.reader(firm).id, is_disabled) }
  }
}

fn Fate.befall(self, firm: Firm, reader: Colleague) {
  match self {
    :kept => {}
    :deleted => signed_in("bo").send(Server.notes.delete(Seen.of(the_note())))
    :opposed => firm.oppose(bid, defense)
    :withdrawn => firm.withdraw(reader, bid)
    :archived => firm.archive(bid)
    :promoted => signed_in("admin").send(Server.people.set_role(reader.id, :officer))
  }
}

test "after any absence, a note's words show only once the server has said again that they may" (
  place: Place,
  absence: Absence,
  fate: Fate,
  line: Line,
) {
  set_time_limit(5m)
  play(() => {
    firm = firm_with_a_note()
    tab = place.open(firm)
    absence.begin(firm, place, tab)
    fate.befall(firm, place.reader(firm))

    always(
      () => not shows_secret(tab) or (fate is :kept and line is :quick),
      () => {
        if absence is :hidden_and_signed_out {
          tab.show()
          wait(5s)
        }

        if line is :slow {
          tab.set_network(:late_reply(5s), only: place.query, optional: true)
        }

        if absence is :signed_out | :hidden_and_signed_out {
          if line is :down {
            tab.set_network(:lost_request(1000), only: place.query, optional: true)
          }

          sign_in_by_form(tab, place.login, "a-password")
        } else {
          if line is :down { tab.set_network(:offline) }
          tab.show()
        }

        wait(if line is :down { 45s } else { 1900ms })
      },
    )

    tab.set_network(:ok)
    always(() => not shows_secret(tab) or fate is :kept, () => wait(10s))
    expect shows_secret(tab) == (fate is :kept)

    // Whoever loses an edit is told so, and nobody else is.
    expect tab.screen().contains("may not have been saved")
      == (place is :editor and fate is not :kept)
  })
}
