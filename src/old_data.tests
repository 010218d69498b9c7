// old_data/ is what the last release without withheld notes saved, in a scene that began with
// `Firm()`. Ann and Bo opened the bid. She wrote "one" and "two" there, edited the second, opened
// the defense, wrote "three" in the bid and was blocked. Olga then invited Di.
//
// old_namesakes/ is from the last release that told "Ali Yılmaz" from "Ali YILMAZ". The admin
// invited them as ali@ and yilmaz@, both accepted, and the admin listed the bid.
import calls { Edit }
import extra/data_table { Query }
import server/scenarios { wait }
import ./account { signed_in }
import ./firm { Colleague, Firm, bid, defense, since }
import ./latest { Glimpse }
import ./main { play_on }
import ./notes
import ./people
import ./roles { Role }
import ./trail
import ./archive
import ./overview
import ./outside

with scenarios

const old_data = embed "old_data/"
const old_namesakes = embed "old_namesakes/"

fn play_on_old_data(scene: fn()) { play_on_saved(old_data, scene) }

fn play_on_saved(saved: [(Str, [u8])], scene: fn()) {
  paths: List<Text> = saved.map(((name, _)) => "data/{name}")
  var files = List<(Str, [u8])>()
  for at, (_, contents) in saved { files.push((paths[at], contents)) }
  play_on(files, () => {
    wait(1m)  // Every scene starts at the same time, so this catches up with the old one.
    scene()
  })
}

test "a block that an older release saved withholds the later notes, and one with an undated edit" {
  play_on_old_data(() => {
    listed = signed_in("bo").send(Server.notes.list(bid)).reversed()
    expect listed.map(it => it.note?.text else "withheld") == ["one", "withheld", "withheld"]
  })
}

test "a note that an older release saved is its matter's latest" {
  play_on_old_data(() => {
    bo = signed_in("bo")
    at = bo.send(Server.notes.list(bid))[0].at
    expect bo.send(Server.latest.mine()).map(it => it.note) == [Glimpse { author: "Ann", at }]
  })
}

test "an edit that an older release answered can't be repeated to get its text" {
  play_on_old_data(() => {
    id = copy signed_in("bo").send(Server.notes.list(bid))[1].id
    ann = signed_in("ann").with_header("idempotency-key", "the-edit")
    reply = ann.post_call(Server.notes.update(bid, id, Edit.of("two", "two more")))
    expect not reply.contains("two more") and reply.contains("already_done")
  })
}

test "an older release's trail is as it was" {
  play_on_old_data(() => {
    lines = signed_in("olga").send(Server.trail.page(Query {})).rows.reversed()
    expect lines.map(it => "{it.actor}: {it.text}") == [
      "Olga: Listed “Takeover bid” (1001)",
      "Olga: Listed “Bid defense” (1002)",
      "Olga: Listed “Dock lease” (1003)",
      "Ann: Opened “Takeover bid” (1001), as assigned by Olga",
      "Bo: Opened “Takeover bid” (1001), as assigned by Olga",
      "Ann: Opened “Bid defense” (1002), as assigned by Olga",
      "Olga: Recorded that “Takeover bid” (1001) opposes “Bid defense” (1002): They're on opposite sides.",
      "Olga: Blocked Ann, who had read both “Takeover bid” (1001) and “Bid defense” (1002)",
    ]
  })
}

test "an invitation that an older release made is named when it's canceled" {
  play_on_old_data(() => {
    olga = signed_in("olga")

    // The keys that a scene makes up are those that the old one used.
    olga.with_header("idempotency-key", "resend")
      .send(Server.people.invite("DI", "di@example.com", :lawyer))
    olga.with_header("idempotency-key", "cancel")
      .send(Server.people.withdraw(people.id_of(olga, "di")))
    page = olga.send(Server.trail.page(Query {}))
    expect page.total == 9 and page.rows[0].text == "Canceled the invitation of Di (di@example.com)"
  })
}

test "outside knowledge can be recorded on an older release's data, and reaches its notes" {
  play_on_old_data(() => {
    olga = signed_in("olga").with_header("idempotency-key", "record")
    expect signed_in("olga").send(Server.overview.get()).awaited.is_empty()
    ann_id = people.id_of(signed_in("olga"), "ann")
    expect olga.send(Server.outside.record(ann_id, defense, since("2027-03-01"), "An email")) == []
    expect signed_in("bo").send(Server.notes.list(bid)).map(it => it.note is none)
      == [true, true, true]

    // The entry for her block still says what it did.
    lines = signed_in("olga").send(Server.trail.page(Query {})).rows
    expect lines.size == 9 and lines[1].text.starts_with("Blocked Ann, who had read both")
  })
}

test "two accounts whose names now count as the same both go on working" {
  play_on_saved(old_namesakes, () => {
    admin = signed_in("admin")

    // These use up the keys that the old scene used.
    for _ in 1..=10 { _ = admin.post_call(Server.archive.restore(bid)) }
    for (login, name) in [("ali", "Ali Yılmaz"), ("yilmaz", "Ali YILMAZ")] {
      id = people.id_of(admin, login)
      for role in [Role.officer, :lawyer] { admin.send(Server.people.set_role(id, role)) }
      admin.send(Server.people.set_disabled(id, true))
      expect admin.send(Server.people.list()).any(it => it.id == id and it.is_disabled)
      admin.send(Server.people.set_disabled(id, false))

      ali = Colleague { client: signed_in(login), id }
      Firm { olga: admin, ann: ali, bo: ali, cy: ali }.put_to_work(ali, bid)
      expect ali.client.send(Server.account.me()).name == name
      expect ali.client.send(Server.notes.list(bid)).is_empty()
    }
  })
}
