// What a search finds. One is never unsaved work, so nothing that becomes of it may bring a
// warning.
import random
import test_tabs { BrowserTab, browser_only, css }
import server/scenarios
import ./account { signed_in }
import ./firm { Firm, bid, defense, lease }
import ./main { Seed, play }
import ./people { id_of }
import ./conflicts
import ./screens { opponent_picker, option, proposed_conflict, warnings }

with scenarios, test_tabs

test "an officer who searches, clicks and records is told only that the conflict is recorded" {
  play(() => {
    tab = opponent_picker(Firm(), bid)
    tab.type("Opposing matter", "Birch")
    tab.click(option("Bid defense"))
    expect proposed_conflict(tab) == "Takeover bid (Acme) opposes Bid defense (Birch)."
    expect warnings(tab) == []

    tab.type("Reason, which only officers see", "Same takeover")
    tab.click("Record conflict")
    expect tab.texts(css(".toast")) == ["The conflict has been recorded. ×"]
    expect warnings(tab) == []
    scenarios.wait(2m)
    expect warnings(tab) == []

    tab.click("Walls")
    expect tab.texts(css(".wall-side > p a")) == ["Takeover bid", "Bid defense"]
    expect tab.has_text(css(".wall"), "Same takeover") and warnings(tab) == []
  })
}

test "an officer goes back, and searches for another matter" {
  play(() => {
    tab = opponent_picker(Firm(), bid)
    tab.type("Opposing matter", "Birch")
    tab.click(option("Bid defense"))
    expect warnings(tab) == []
    tab.click("Back")
    expect tab.value("Opposing matter") == "" and warnings(tab) == []
    tab.type("Opposing matter", "1003")
    expect warnings(tab) == []
    tab.click(option("Dock lease"))
    expect proposed_conflict(tab) == "Takeover bid (Acme) opposes Dock lease (Cedar)."
    expect warnings(tab) == []
  })
}

test "the picker works by the keyboard alone, and tells a screen reader which matter is next" {
  play(() => {
    tab = opponent_picker(Firm(), bid)
    active = css("[role=option][aria-selected=true]")
    expect tab.is_focused("Opposing matter")
    tab.press("down")
    expect tab.has_text(active, "Bid defense")
    expect tab.attribute("Opposing matter", "aria-activedescendant") == tab.attribute(active, "id")

    // Both matters have an "e", and typing starts again from the newest.
    tab.press("e")
    expect tab.count(css("[role=option]")) == 2 and tab.has_text(active, "Dock lease")
    tab.type("Opposing matter", "Birch")
    tab.press("enter")
    expect proposed_conflict(tab) == "Takeover bid (Acme) opposes Bid defense (Birch)."
    expect warnings(tab) == []
  })
}

test "Cancel or one Escape closes the picker after a search, and records nothing" {
  play(() => {
    firm = Firm()
    tab = opponent_picker(firm, bid)
    tab.type("Opposing matter", "Birch")
    if each(false, true) { tab.click("Cancel") } else { tab.press("escape") }
    expect tab.count(css("dialog")) == 0 and warnings(tab) == []
    expect firm.olga.send(Server.conflicts.list()).is_empty()
  })
}

// Each search on the page, with words that find just one result.
pub table Search | path: Str              | field: Str         | words: Str | result: Str {
  picker         | "/matters/1001"        | "Opposing matter"  | "Cedar"    | "[role=option]"
  knower         | "/matters/1001"        | "Person"           | "Ann"      | "[role=option]"
  known          | "/people"              | "Matter"           | "Cedar"    | "[role=option]"
  matters        | "/matters"             | "Search"           | "Cedar"    | "tbody a"
  walls          | "/walls"               | "Search the walls" | "Birch"    | ".wall-side:last-child a"
  lawyers        | "/matters/1001/assign" | "Find a lawyer"    | "Ann"      | "tbody a"
  people         | "/people"              | "Search"           | "Ann"      | "tbody a"
  trail          | "/trail"               | "Search"           | "lease"    | "tbody td:first-child"
}

fn Search.open(self, firm: Firm) -> BrowserTab {
  tab = firm.olga.open_tab("/account")
  tab.visit(@path)
  if self is :picker { tab.click("Record a conflict") }
  if self is :known { tab.click("Ann") }
  if self is :knower | :known { tab.click("Record outside knowledge") }
  tab
}

pub fn Search.begin(self, firm: Firm) -> BrowserTab {
  tab = @open(firm)
  tab.type(@field, @words)
  scenarios.wait(1s)
  expect tab.count(css(@result)) == 1
  tab
}

type Ending = click | enter | escape | back | reload | demotion

test "however any search ends, nobody is warned about its text" {
  set_time_limit(5m)
  ending = each(Ending.all)
  play(() => {
    firm = Firm()
    firm.oppose(bid, defense)
    (admin, olga_id) = (signed_in("admin"), id_of(firm.olga, "olga"))
    for search in Search.all {
      admin.send(Server.people.set_role(olga_id, :officer))
      tab = search.begin(firm)
      match ending {
        :click => tab.click(css(search.result))
        :enter => tab.press("enter")
        :escape => tab.press("escape")
        :back => {
          tab.back()
          tab.forward()
        }
        :reload => tab.reload()
        :demotion => admin.send(Server.people.set_role(olga_id, :lawyer))
      }

      scenarios.wait(5s)
      expect (search, warnings(tab)) == (search, [])
      tab.close()
    }
  })
}

test "when a session ends during a search, the only notice is to sign in" {
  play(() => {
    firm = Firm()
    tab = Search.picker.begin(firm)
    signed_in("admin").send(Server.people.set_disabled(id_of(firm.olga, "olga"), true))
    scenarios.wait(5s)
    expect warnings(tab) == ["Please sign in. Dismiss"]
  })
}

type Typing = nothing | typed | pasted | corrected
type Choosing = click | enter | arrows

test "however an officer searches and chooses, they go straight to the reason, unwarned" {
  set_time_limit(5m)
  (typing, choosing) = (each(Typing.all), each(Choosing.all))
  play(() => {
    tab = opponent_picker(Firm(), bid)
    match typing {
      :nothing => {}
      :typed => tab.type("Opposing matter", "Cedar")
      :pasted => tab.paste("Opposing matter", "Dock lease")
      :corrected => {
        tab.type("Opposing matter", "1009")
        expect tab.is_visible("No matches")
        tab.press("backspace")
      }
    }

    match choosing {
      :click => tab.click(option("Dock lease"))
      :enter => tab.press("enter")
      :arrows => for key in ["down", "up", "enter"] { tab.press(key) }
    }

    expect proposed_conflict(tab) == "Takeover bid (Acme) opposes Dock lease (Cedar)."
    expect tab.is_focused("Reason, which only officers see") and warnings(tab) == []
  })
}

test "a tap chooses a matter as a click does" {
  browser_only()
  set_time_limit(2m)
  play(() => {
    tab = opponent_picker(Firm(), bid)
    tab.type("Opposing matter", "Birch")
    tab.tap(option("Bid defense"))
    expect proposed_conflict(tab) == "Takeover bid (Acme) opposes Bid defense (Birch)."
    expect warnings(tab) == []
  })
}

fn walls_found(tab: BrowserTab, search: Str) -> List<Text> {
  tab.type("Search the walls", search)
  tab.texts(css(".wall-side:first-child > p a"))
}

test "a search finds the walls and the matters that have all of its words" {
  play(() => {
    firm = Firm()
    firm.put_to_work(firm.ann, bid)
    firm.oppose(bid, defense)
    firm.oppose(firm.list("O'Brien  estate", "Dune"), lease)
    tab = firm.olga.open_tab("/walls")
    for search in ["Acme Birch", "takeover ACME", "1002 1001", "Ann ", "ann birch"] {
      expect (search, walls_found(tab, search)) == (search, ["Takeover bid"])
    }

    expect walls_found(tab, "O'Brien estate") == ["O'Brien estate"]
    expect walls_found(tab, "Acme Cedar") == [] and tab.is_visible("No wall matches that.")
    expect walls_found(tab, "   ") == ["O'Brien estate", "Takeover bid"]

    tab.visit("/matters/{lease}")
    tab.click("Record a conflict")
    for search in ["Birch defense", "1002 "] {
      tab.type("Opposing matter", search)
      expect tab.texts(css("[role=option] small")) == ["Birch · No. 1002"]
    }
  })
}

// The words that a search should find each of its results by, in lower case and without accents.
// The lawyers on a wall are a reader, one who hasn't opened it, and one with outside knowledge.
fn Search.findable(self) -> List<Text>? {
  match self {
    :walls => [
      "dock lease cedar 1003 cafe deal dune 1004 cy",
      "takeover bid acme 1001 ann bid defense birch 1002 bo",
    ]
    :picker => ["cafe deal dune 1004", "dock lease cedar 1003"]
    :known => [
      "cafe deal dune 1004",
      "dock lease cedar 1003",
      "bid defense birch 1002",
      "takeover bid acme 1001",
    ]
    :knower => ["admin", "ann", "bo", "cy", "olga"].map(it => "{it} {it}@example.com")
    :matters | :lawyers | :people | :trail => none  // These are the data table's own.
  }
}

// Part of a word that's in one of the results, as someone might type it.
fn draw_word(edit rng: random.Rng, result: Str) -> (Text, Text) {
  words = result.words().list()
  word = words[rng.below(words.size)]
  start = rng.below(word.size)
  part = word[start..start + 1 + rng.below(word.size - start)]
  (part, [Text(part), part.upper_ascii(), part.replace("e", "é")][rng.below(3)])
}

test "each search shows just the results that have every word, in their usual order" (seed: Seed) {
  set_time_limit(5m)
  play(() => {
    var rng = random.new(u64(seed))
    firm = Firm()
    firm.put_to_work(firm.ann, bid)
    firm.assign(firm.bo, defense)
    _ = firm.record(firm.cy, lease)
    firm.oppose(bid, defense)
    firm.oppose(firm.list("Café  deal", "Dune"), lease)
    gaps = [" ", "  ", "\u{a0}", "\u{3000}"]
    for search in Search.all {
      results = search.findable() else continue
      tab = search.open(firm)
      all = tab.texts(css(search.result))
      expect all.size == results.size
      for _ in 1..=6 {
        aim = rng.below(results.size)
        var typed = Text(["", " "][rng.below(2)]), parts = List<Text>()
        for _ in 0..rng.below(4) {
          of = if rng.below(4) == 0 { rng.below(results.size) } else { aim }
          (part, spelling) = draw_word(edit rng, results[of])
          parts.push(part)
          typed.add("{spelling}{gaps[rng.below(gaps.size)]}")
        }

        tab.type(search.field, typed)
        var expected = List<Text>()
        for at, result in results {
          if parts.all(it => result.contains(it)) { expected.push(all[at]) }
        }

        expect (typed, tab.texts(css(search.result))) == (typed, expected)
      }

      tab.close()
    }
  })
}
