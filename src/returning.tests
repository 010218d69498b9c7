// What a tab shows when someone comes back to it. In most of these scenes, Bo has read the defense
// and then written a note in the bid, where Ann works too.
import calls { Seen }
import sim { always }
import test_tabs { BrowserTab, css, in_row }
import server/scenarios { becomes_true, kill, start, wait }
import ./account { sign_in_by_form, signed_in }
import ./firm { Colleague, Firm, Loss, bid, defense, firm_at_work }
import ./main { play }
import ./notes { Written }
import ./people
import ./screens { warnings }

with scenarios, test_tabs

const secret = "Settle at 40"

fn set_disabled(firm: Firm, id: Text, is_disabled: Bool) {
  firm.olga.send(Server.people.set_disabled(id, is_disabled))
  wait(5s)
}

// Picks out the request for notes that a tab makes when it has been returned to this many times.
fn asked_after(returns: Int) -> Text { "returns\":{returns}" }

// This includes what's in its fields and its notices.
fn shows_secret(tab: BrowserTab) -> Bool { tab.screen().contains(secret) }

test "a lawyer who was blocked while away never sees the notes, and is then told" {
  play(() => {
    firm = firm_at_work(ann: [bid], bo: [defense, bid])
    _ = firm.bo.write(bid, secret)
    tab = firm.bo.client.open_tab("/desk/{bid}")
    expect shows_secret(tab)
    is_hidden = each(true, false)
    if is_hidden { tab.hide() } else { set_disabled(firm, firm.bo.id, true) }
    wait(5s)
    firm.oppose(bid, defense)
    set_disabled(firm, firm.bo.id, false)

    tab.set_network(:late_reply(2s), only: asked_after(1))
    if is_hidden { tab.show() } else { sign_in_by_form(tab, "bo", "a-password") }
    expect not becomes_true(10s, () => shows_secret(tab))
    expect tab.is_visible("You're blocked from this matter")
  })
}

test "a tile never shows a note that was deleted while its tab was hidden" {
  play(() => {
    firm = firm_at_work(ann: [bid], bo: [defense, bid])
    note = firm.bo.write(bid, secret)
    tab = firm.ann.client.open_tab("/")
    expect shows_secret(tab)
    tab.hide()
    wait(5s)
    firm.bo.client.send(Server.notes.delete(Seen.of(note)))

    tab.set_network(:late_reply(2s), only: asked_after(1))
    tab.show()
    expect not becomes_true(10s, () => shows_secret(tab))
    expect tab.is_visible("No notes yet")
  })
}

// Each place where a saved note's words show.
table Place | path: Str    | login: Str {
  tile      | "/"          | "ann"
  notebook  | "/desk/1001" | "ann"
  editor    | "/desk/1001" | "bo"
}

// With `glanced`, they look in and leave again, and that look's answer comes after they're back.
type Absence = hidden | glanced | signed_out | hidden_and_signed_out

// A conflict blocks Bo, and withholds his note from Ann.
type Fate = kept | deleted | opposed | lost(Loss)

// `opposed` is the block here, and being disabled is an absence.
type FateWhileAway = Fate where it is not :lost(:read_other_side | :knew_other_side | :disabled)

type Line = quick | slow | down

fn Place.reader(self, firm: Firm) -> Colleague {
  if self is :editor { firm.bo } else { firm.ann }
}

fn Place.open(self, firm: Firm) -> BrowserTab {
  tab = @reader(firm).client.open_tab(@path)
  if self is :editor {
    for label in ["Change this note", "Edit"] { tab.click(label) }
    tab.type("Note", "{secret} or so")
  }

  expect shows_secret(tab)
  tab
}

fn Absence.begin(self, firm: Firm, place: Place, tab: BrowserTab) {
  if self is not :signed_out { tab.hide() }
  if self is :glanced {
    tab.set_network(:late_reply(1500ms), only: asked_after(1))
    tab.show()
    tab.hide()
  } else {
    wait(5s)
  }

  if self is :signed_out | :hidden_and_signed_out {
    for is_disabled in [true, false] { set_disabled(firm, place.reader(firm).id, is_disabled) }
  }
}

fn Fate.befall(self, firm: Firm, reader: Colleague, note: Written) {
  match self {
    :kept => {}
    :deleted => signed_in("bo").send(Server.notes.delete(Seen.of(note)))
    :opposed => firm.oppose(bid, defense)
    :lost(loss) => firm.take_bid_from(reader, loss)
  }
}

test "after any absence, a note's words show only once the server has said again that they may" (
  place: Place,
  absence: Absence,
  fate: FateWhileAway,
  line: Line,
) {
  set_time_limit(5m)
  play(() => {
    firm = firm_at_work(ann: [bid], bo: [defense, bid])
    note = firm.bo.write(bid, secret)
    tab = place.open(firm)
    absence.begin(firm, place, tab)
    fate.befall(firm, place.reader(firm), note)
    request = asked_after(if absence is :glanced | :hidden_and_signed_out { 2 } else { 1 })

    always(
      () => not shows_secret(tab) or (fate is :kept and line is :quick),
      () => {
        if absence is :hidden_and_signed_out {
          tab.show()
          wait(5s)
        }

        if absence is :signed_out | :hidden_and_signed_out {
          // A sign-in asks twice at once, so holding one reply wouldn't slow it.
          if line is :slow { tab.set_network(:lost_reply(6), only: request) }
          if line is :down { tab.set_network(:lost_request(1000), only: request) }
          sign_in_by_form(tab, place.login, "a-password")
        } else {
          if line is :slow { tab.set_network(:late_reply(5s), only: request) }
          if line is :down { tab.set_network(:offline) }
          tab.show()
        }

        wait(if line is :down { 45s } else { 1900ms })
      },
    )

    tab.set_network(:ok)
    always(() => not shows_secret(tab) or fate is :kept, () => wait(10s))
    expect shows_secret(tab) == (fate is :kept)

    // Whoever loses an edit is told so, and nobody else is.
    expect tab.screen().contains("may not have been saved")
      == (place is :editor and fate is not :kept)
  })
}

const lost_edit =
  "A note that you were editing is no longer open to you, and your text may not have been saved. ×"

test "an edit that's lost in an absence is never quoted, and a new note still is" {
  play(() => {
    firm = firm_at_work(ann: [bid], bo: [defense, bid])
    _ = firm.bo.write(bid, secret)
    tab = Place.editor.open(firm)
    tab.paste("Note", each("\n\n\u{a0} ", "é😀 ".repeat(4_000)))
    tab.type("New note", "Half a thought")
    tab.hide()
    wait(5s)
    firm.oppose(bid, defense)

    // If the notes are refused first, the edit goes by itself. Otherwise both forms go at once.
    is_lost_alone = each(true, false)
    tab.set_network(:lost_request(1000), only: if is_lost_alone { "/desk/one" } else { "/notes/" })
    always(
      () => not shows_secret(tab),
      () => {
        tab.show()
        wait(1s)
        tab.set_network(:ok)
        wait(5s)
        if is_lost_alone {
          expect tab.texts(css(".toast")) == [lost_edit]
          expect warnings(tab).size == 1 and warnings(tab)[0].contains("“Half a thought”")
        } else {
          expect warnings(tab) == []
            and tab.texts(css(".toast")) == [
              "This page has changed, and your text may not have been saved. You had typed: “Half a thought” ×",
              lost_edit,
            ]
        }

        // Nor after the sign-in form has covered that warning.
        for is_disabled in [true, false] { set_disabled(firm, firm.bo.id, is_disabled) }
        sign_in_by_form(tab, "bo", "a-password")
        wait(5s)
      },
    )
  })
}

test "two edits that are lost in one absence aren't quoted either" {
  play(() => {
    firm = firm_at_work(ann: [bid], bo: [defense, bid])
    _ = firm.bo.write(bid, secret)
    tab = Place.editor.open(firm)
    _ = firm.bo.write(bid, "Draft")
    wait(2s)
    for label in ["Change this note", "Edit"] { tab.click(label) }
    tab.type(css("article:first-child textarea"), "{secret} or so\n\nOr at 45")
    tab.hide()
    wait(5s)
    firm.oppose(bid, defense)
    always(
      () => not shows_secret(tab) and not tab.screen().contains("at 45"),
      () => {
        tab.show()
        wait(5s)
      },
    )
    expect tab.texts(css(".toast")) == [lost_edit] and warnings(tab) == []
  })
}

test "an edit that's stopped by a change in another tab doesn't go on showing that change" {
  play(() => {
    firm = firm_at_work(ann: [bid], bo: [defense, bid])
    note = firm.bo.write(bid, secret)
    tab = Place.editor.open(firm)
    _ = firm.bo.rewrite(note, "Go to 45")
    wait(2s)
    tab.click("Save")
    expect tab.screen().contains("Go to 45")
    tab.hide()
    wait(5s)
    firm.oppose(bid, defense)
    tab.set_network(:late_reply(2s), only: asked_after(1))
    always(
      () => not tab.screen().contains("Go to 45") and not shows_secret(tab),
      () => {
        tab.show()
        wait(10s)
      },
    )
  })
}

// Ann has scrolled down 40 notes, and is halfway through editing one and writing another.
fn halfway_through(firm: Firm) -> BrowserTab {
  firm.put_to_work(firm.ann, bid)
  for number in 1..=40 { _ = firm.ann.write(bid, "Point {number}") }

  tab = firm.ann.client.open_tab("/desk/{bid}")
  tab.type("New note", "Half a thought")
  tab.click(in_row("Point 12", "Change this note"))
  tab.click("Edit")
  tab.type("Note", "Point 12, and")
  tab
}

type Return = at_once | offline | signing_in

fn Return.make(self, firm: Firm, tab: BrowserTab) {
  if self is :signing_in {
    for is_disabled in [true, false] { set_disabled(firm, firm.ann.id, is_disabled) }
    sign_in_by_form(tab, "ann", "a-password")
  } else {
    tab.hide()
    wait(5s)
    if self is :offline { tab.set_network(:offline) }
    tab.show()
  }

  if self is :offline {
    expect not becomes_true(1m, () => tab.screen().contains("Point"))
    expect tab.texts(css(".why-hidden")) == [
      "You're offline. The notes are hidden until the server confirms that you may still see them.",
    ]
    tab.set_network(:ok)
  }

  wait(5s)
}

test "someone who keeps their access finds their notes, their typing and their cursor as they were" {
  set_time_limit(2m)
  play(() => {
    firm = Firm()
    tab = halfway_through(firm)
    notes = tab.texts(css(".note-text"))
    each(Return.all).make(firm, tab)
    expect notes.size == 39 and tab.texts(css(".note-text")) == notes
    expect tab.value("New note") == "Half a thought" and tab.count(css(".why-hidden")) == 0
    expect warnings(tab) == [] and tab.count(css(".toast")) == 0

    tab.press("s")
    tab.click("Save")
    expect tab.is_visible("Point 12, ands")
  })
}

test "if the server is down, the notes are hidden without blaming the network, and an edit is kept" {
  play(() => {
    firm = firm_at_work(ann: [bid])
    _ = firm.ann.write(bid, "An older note")
    _ = firm.ann.write(bid, secret)
    tab = firm.ann.client.open_tab("/desk/{bid}")
    tab.click(in_row(secret, "Change this note"))
    tab.click("Edit")
    tab.type("Note", "{secret} or so")
    tab.hide()
    wait(5s)
    kill()
    tab.show()
    expect not becomes_true(1m, () => shows_secret(tab) or tab.screen().contains("An older note"))
    expect tab.texts(css(".why-hidden"))
      == ["The notes are hidden until the server confirms that you may still see them."]

    start([])
    expect becomes_true(1m, () => tab.is_visible("An older note"))
    wait(5s)
    expect tab.value("Note") == "{secret} or so"
    expect warnings(tab) == [] and tab.count(css(".toast, .why-hidden")) == 0
    tab.click("Save")
    expect tab.texts(css(".note-text")) == ["{secret} or so", "An older note"]
  })
}

test "they keep their place on the page, even if a note has been added above it" {
  set_time_limit(2m)
  play(() => {
    firm = Firm()
    tab = halfway_through(firm)
    tab.scroll_by("Note", 0.0, 900.0)
    wait(1s)
    place = tab.bounding_box("Note")
    expect place.y < 0.0 and tab.bounding_box("New note").y < -2000.0
    each(Return.all).make(firm, tab)
    expect tab.bounding_box("Note") == place

    tab.hide()
    wait(5s)
    signed_in("ann").send(Server.notes.add(bid, "Point 41"))
    tab.show()
    wait(5s)
    expect (tab.bounding_box("Note").y - place.y).abs() < 1.0
  })
}

test "tiles say why their notes are hidden, and have them again with the network" {
  play(() => {
    firm = firm_at_work(ann: [bid], bo: [defense, bid])
    _ = firm.bo.write(bid, secret)
    tab = Place.tile.open(firm)
    tab.hide()
    tab.set_network(:offline)
    tab.show()
    expect not shows_secret(tab) and tab.has_text(css(".why-hidden"), "You're offline")
    expect tab.attribute("Takeover bid", "aria-describedby") is none
    tab.set_network(:ok)
    expect becomes_true(5s, () => shows_secret(tab)) and tab.count(css(".why-hidden")) == 0
  })
}
