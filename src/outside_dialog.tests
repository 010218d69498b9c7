// The dialog in which an officer records outside knowledge.
import test_tabs { BrowserTab, css, open_blank_tab }
import server/scenarios { becomes_true }
import ./account { sign_in_by_form }
import ./firm {
  Colleague, Firm, bid, defense, firm_with_four_notes, firm_with_notes_a_minute_apart, lease,
  opposed_firm,
}
import ./main { play }
import ./notes
import ./people
import ./screens { option, warnings }

with scenarios, test_tabs

fn open_form(firm: Firm, person: Colleague, title: Str) -> BrowserTab {
  tab = firm.olga.open_tab("/people/{person.id}")
  tab.click("Record outside knowledge")
  tab.click(option(title))
  tab
}

fn fill_in(tab: BrowserTab, day: Str, reason: Str = "An email") {
  tab.type("Known since", day)
  tab.type("Reason, which only officers see", reason)
}

fn submit(tab: BrowserTab, day: Str, reason: Str = "An email") {
  fill_in(tab, day, reason: reason)
  tab.click("Record for good")
}

test "an officer sees what a new hire's knowledge would close and who would remain, and records it" {
  play(() => {
    firm = opposed_firm()
    tab = open_form(firm, firm.invite("Di"), "Takeover bid")
    expect tab.texts(css("dialog form > p")) == [
      "Di knows the secrets of Takeover bid (Acme).",
      "It doesn't block them.",
      "This can't be undone.",
      "1 matter would close to them, permanently.",
      "This stops none of their assignments.",
    ]
    expect tab.texts(css(".closure b")) == ["Bid defense"]
    expect tab.texts(css(".closure .name-tag")) == ["Ann", "Bo", "Cy"]

    submit(tab, "2026-06-01", reason: "Advised Acme at her old firm")
    expect tab.texts(css(".toast")) == ["The outside knowledge has been recorded. ×"]
    expect tab.count(css("dialog")) == 0 and warnings(tab) == []
    expect tab.has_text(css("#outside .record"), "Since Jun 1, 2026: Advised Acme at her old firm")
    tab.click(css("#closed a"))
    expect tab.texts(css(".stats dd"))[2..] == ["3", "1"]
  })
}

test "any person and any matter can be chosen" {
  play(() => {
    firm = Firm()
    _ = firm.invite("Di")
    firm.olga.send(Server.people.set_disabled(firm.bo.id, true))
    firm.archive(lease)
    tab = firm.olga.open_tab("/matters/{lease}")
    tab.click("Record outside knowledge")
    expect tab.texts(css("[role=option]")) == [
      "Admin Admin · admin@example.com",
      "Ann Lawyer · ann@example.com",
      "Bo Lawyer · bo@example.com · Disabled",
      "Cy Lawyer · cy@example.com",
      "Di Lawyer · di@example.com · Invited",
      "Olga Conflicts officer · olga@example.com",
    ]
    tab.click(option("Ann"))
    tab.click("Back")
    tab.click(option("Bo"))
    expect tab.is_visible("No more matters would close to them.")
    submit(tab, "2027-03-01")
    expect tab.texts(css("#outside b")) == ["Bo"]

    tab.click("Bo")
    tab.click("Record outside knowledge")
    expect tab.texts(css("[role=option] small"))
      == ["Cedar · No. 1003", "Birch · No. 1002", "Acme · No. 1001"]
  })
}

test "an officer is warned of a block and of withheld notes, and again for an earlier day" {
  play(() => {
    firm = firm_with_four_notes()
    withheld = "Any note that Ann wrote or edited on either side once they knew the other will be withheld from its team."
    tab = open_form(firm, firm.ann, "Bid defense")
    expect tab.texts(css("dialog .alert")) == [
      "Ann will be blocked from “Bid defense” and from “Takeover bid”, knowing both sides.",
      withheld,
      "Ann's assignment to it will stop.",
    ]
    expect tab.texts(css(".closure b, .closure dt, .closure dd"))
      == ["Takeover bid", "On its team", "Bo", "Could join", "Cy"]
    submit(tab, "2027-03-03")
    expect tab.has_text(css(".toast"), "It blocks Ann, who also knows “Takeover bid”.")

    again = open_form(firm, firm.ann, "Bid defense")
    expect again.texts(css("dialog .alert")) == [
      "That's already on record since Mar 3, 2027. You can add an earlier day.",
      "Ann is already blocked from “Bid defense” and from “Takeover bid”.",
      withheld,
    ]
    submit(again, "2027-03-04")
    expect again.has_text(css(".field-error"), "Only an earlier day can be added.")
    submit(again, "2027-03-01")
    expect again.texts(css(".toast")) == ["The outside knowledge has been recorded. ×"]
    expect again.count(css("#outside .record")) == 2
  })
}

test "a form that's out of date is saved, and the officer is told of the block" {
  play(() => {
    firm = opposed_firm()
    firm.assign(firm.bo, defense)
    tab = open_form(firm, firm.bo, "Takeover bid")
    fill_in(tab, "2026-06-01")
    is_told_first = each(false, true)
    if not is_told_first { tab.set_network(:offline) }
    firm.bo.open(defense)
    expect becomes_true(2s, () => tab.screen().contains("will be blocked")) == is_told_first
    tab.click("Record for good")
    tab.set_network(:ok)
    expect becomes_true(45s, () => tab.screen().contains("It blocks Bo"))
    expect firm.standing(firm.bo, defense) is :blocked
  })
}

test "a lost reply doesn't record it twice, or lose the news of a block" {
  play(() => {
    firm = opposed_firm()
    firm.put_to_work(firm.bo, defense)
    tab = open_form(firm, firm.bo, "Takeover bid")
    expect firm.logged_by(() => {
      tab.set_network(:lost_reply(1))
      submit(tab, "2026-06-01")
      expect becomes_true(45s, () => tab.screen().contains("It blocks Bo"))
    }).size == 2
  })
}

test "a reason has 1 to 300 characters, and the day can't be tomorrow" {
  play(() => {
    firm = Firm()
    tab = open_form(firm, firm.ann, "Bid defense")
    expect firm.logged_by(() => {
      for reason in [Text("  "), "é".repeat(301)] {
        submit(tab, "2027-03-01", reason: reason)
        expect tab.texts(css(".field-error")) == ["Give a reason of up to 300 characters."]
      }

      submit(tab, "2027-03-02")
      expect tab.texts(css(".field-error")) == ["The day can't be in the future."]
    }) == []

    submit(tab, "2027-03-01", reason: "é".repeat(300))
    expect tab.count(css("#outside .record")) == 1
  })
}

fn anns_page_in(firm: Firm, zone: Str) -> BrowserTab {
  tab = open_blank_tab()
  tab.set_time_zone(zone)
  tab.visit("/people/{firm.ann.id}")
  sign_in_by_form(tab, "olga", "a-password")
  tab
}

test "the day is the officer's own" {
  play(() => {
    firm = firm_with_notes_a_minute_apart()
    tab = anns_page_in(firm, "Australia/Sydney")
    tab.click("Record outside knowledge")
    tab.click(option("Bid defense"))
    submit(tab, "2027-03-03")
    expect firm.bo.client.send(Server.notes.list(bid)).map(it => it.note?.text else "withheld")
      == ["withheld", "Before"]
  })
}

test "the day reads the same in any other zone" {
  play(() => {
    firm = Firm()
    _ = firm.record(firm.ann, defense, day: "2027-03-01")
    tab = anns_page_in(firm, "America/Los_Angeles")
    expect tab.has_text(css("#outside .record"), "Since Mar 1, 2027")
  })
}
