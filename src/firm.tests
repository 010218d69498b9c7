// A small firm for scenes to start from, and what its people do by calling the server.
import calls { Edit, ExportCall, Seen }
import time
import extra/data_table { Query }
import server/scenarios { TestClient, anonymous, move_clock }
import ./account { signed_in }
import ./archive
import ./conflicts
import ./desk { Warning }
import ./matters { Details }
import ./notes { Written }
import ./outside { Since }
import ./people { id_of, invited }
import ./preview { Preview }
import ./rows { ClientName, MatterId, NoteText, Reason, Title, UserName }
import ./staffing { Place, Receipt }
import ./state { Standing }
import ./ties { Tie }
import ./trail

pub const bid = 1001
pub const defense = 1002
pub const lease = 1003

pub data Colleague { client: TestClient, id: Text }

// Olga is a conflicts officer, and the rest are lawyers.
pub data Firm { olga: TestClient, ann: Colleague, bo: Colleague, cy: Colleague }

pub fn Firm.new() -> Firm {
  firm = Firm {
    olga: invited("Olga", :officer).0,
    ann: hire("Ann"),
    bo: hire("Bo"),
    cy: hire("Cy"),
  }

  expect firm.list("Takeover bid", "Acme") == bid
  expect firm.list("Bid defense", "Birch") == defense
  expect firm.list("Dock lease", "Cedar") == lease
  firm
}

pub fn hire(name: Str) -> Colleague {
  (client, id) = invited(name)
  Colleague { client, id }
}

// A lawyer who hasn't accepted their invitation, and so can't sign in.
pub fn Firm.invite(self, name: UserName) -> Colleague {
  login = name.lower_ascii()
  @olga.send(Server.people.invite(name, "{login}@example.com", :lawyer))
  Colleague { client: anonymous(), id: id_of(@olga, login) }
}

// ## Matters and walls

pub fn Firm.list(self, title: Title, client: ClientName) -> MatterId {
  @olga.send(Server.matters.add(Details { title, client }))
}

pub fn Firm.oppose(self, id: MatterId, other_id: MatterId) {
  _ = @olga.send(Server.conflicts.record(id, other_id, "They're on opposite sides."))
}

// A day such as "2027-03-01", for an officer whose time zone is UTC.
pub fn since(day: Str) -> Since {
  date = time.Date.parse(day) else panic("that isn't a date")
  Since { day: date, starts_at: date.start_of_day() }
}

// Records outside knowledge, and returns the opposing matters over which that blocks them.
pub fn Firm.record(
  self,
  person: Colleague,
  id: MatterId,
  day: Str = "2026-06-01",
  reason: Reason = "Old firm",
) -> List<MatterId> {
  @olga.send(Server.outside.record(person.id, id, since(day), reason)).map(it => it.id)
}

// two_worlds finds no arguments for a record by itself, so each outsider has to try one.
pub fn try_recording(outsiders: [TestClient], person_id: Text, id: MatterId) {
  for outsider in outsiders {
    _ = outsider.post_call(Server.outside.record(person_id, id, since("2026-06-01"), "Old firm"))
  }
}

// ## Staffing

pub fn Firm.propose(self, lawyer: Colleague, id: MatterId) -> (Preview, Receipt) {
  match @olga.send(Server.staffing.propose(id, lawyer.id)) {
    :possible(shown, receipt) => (shown, receipt)
    :refused(reason) => fail calls.invalid(reason)
  }
}

pub fn Firm.receipt(self, lawyer: Colleague, id: MatterId) -> Receipt { @propose(lawyer, id).1 }

pub fn Firm.assign(self, lawyer: Colleague, id: MatterId) {
  @olga.send(Server.staffing.assign(Seen.of(@receipt(lawyer, id))))
}

fn Firm.tie(self, lawyer: Colleague, id: MatterId) -> Tie? {
  @olga.send(Server.ties.of_matter(id)).first_where(it => it.lawyer.id == lawyer.id)
}

pub fn Firm.standing(self, lawyer: Colleague, id: MatterId) -> Standing {
  @tie(lawyer, id)?.standing else :free
}

pub fn Firm.place(self, lawyer: Colleague, id: MatterId) -> Place {
  @tie(lawyer, id)?.place else fail calls.not_found()
}

pub fn Firm.withdraw(self, lawyer: Colleague, id: MatterId) {
  @olga.send(Server.staffing.withdraw(Seen.of(@place(lawyer, id))))
}

pub fn Firm.archive(self, id: MatterId) {
  @olga.send(Server.archive.put_away(Seen.of(@olga.send(Server.matters.one(id)).filing)))
}

// The call that opens a matter, from a screen that shows it as it is now.
pub fn Colleague.opening(self, id: MatterId) -> ExportCall<()> {
  brief = @client.send(Server.desk.mine()).first_where(it => it.matter.id == id)
  Server.desk.open(Seen.of(brief?.warning else Warning { id, closes: [] }))
}

pub fn Colleague.open(self, id: MatterId) { @client.send(@opening(id)) }

pub fn Firm.put_to_work(self, lawyer: Colleague, id: MatterId) {
  @assign(lawyer, id)
  lawyer.open(id)
}

// The ways to lose a matter. The other side is the defense.
pub type Loss = withdrawn | archived | read_other_side | knew_other_side | promoted | disabled

// Takes the bid from a lawyer who is assigned to it.
pub fn Firm.take_bid_from(self, lawyer: Colleague, loss: Loss) {
  match loss {
    :withdrawn => @withdraw(lawyer, bid)
    :archived => @archive(bid)
    :read_other_side => {
      @put_to_work(lawyer, defense)
      @oppose(defense, bid)
    }
    :knew_other_side => {
      _ = @record(lawyer, defense)
      @oppose(bid, defense)
    }
    :promoted => signed_in("admin").send(Server.people.set_role(lawyer.id, :officer))
    :disabled => @olga.send(Server.people.set_disabled(lawyer.id, true))
  }
}

// ## Notes

pub fn Colleague.write(self, id: MatterId, text: Str) -> Written {
  @client.send(Server.notes.add(id, NoteText.of(text) else panic("that isn't a note")))
  copy @client.send(Server.notes.list(id))[0].note else panic("it's withheld")
}

pub fn Colleague.rewrite(self, note: Written, text: NoteText) -> Written {
  _ = @client.send(Server.notes.update(note.matter_id, note.id, Edit.of(note.text, text)))
  Written { ..note, text }
}

// ## The audit trail

// The whole trail or one matter's history, oldest first.
pub fn Firm.history(self, of: MatterId? = none) -> List<Text> {
  page = @olga.send(Server.trail.page(Query { page_size: 100 }, matter_id: of))
  page.rows.reversed().map(it => "{it.actor}: {it.text}")
}

// The trail of a new `Firm()` has its four people and three matters.
pub const setup_entries = 7

// What these steps add to the trail.
pub fn Firm.logged_by(self, steps: fn()) -> List<Text> {
  before = @history().size
  steps()
  @history()[before..]
}

// ## Firms in which something has already happened

pub fn opposed_firm() -> Firm {
  firm = Firm()
  firm.oppose(bid, defense)
  firm
}

// Each lawyer has been assigned to these matters, and has opened them in this order.
pub fn firm_at_work(ann: [MatterId] = [], bo: [MatterId] = []) -> Firm {
  firm = Firm()
  for id in ann { firm.put_to_work(firm.ann, id) }
  for id in bo { firm.put_to_work(firm.bo, id) }
  firm
}

// The bid opposes the defense, and it's March 5. Ann wrote "One" and "Two" in the bid on March 1
// and "Three" on March 3, when Bo wrote "Four". She edited the second on March 4.
pub fn firm_with_four_notes() -> Firm {
  firm = firm_at_work(ann: [bid], bo: [bid])
  firm.oppose(bid, defense)
  _ = firm.ann.write(bid, "One")
  two = firm.ann.write(bid, "Two")
  move_clock(48h)
  _ = firm.ann.write(bid, "Three")
  _ = firm.bo.write(bid, "Four")
  move_clock(24h)
  _ = firm.ann.rewrite(two, "Two more")
  move_clock(24h)
  firm
}

// The bid opposes the defense, and it's 22:00 UTC on March 2. Ann wrote a note in the bid at 12:59,
// and another at 13:00.
pub fn firm_with_notes_a_minute_apart() -> Firm {
  firm = firm_at_work(ann: [bid], bo: [bid])
  firm.oppose(bid, defense)
  set_clock("2027-03-02T12:59:00Z")
  _ = firm.ann.write(bid, "Before")
  set_clock("2027-03-02T13:00:00Z")
  _ = firm.ann.write(bid, "After")
  set_clock("2027-03-02T22:00:00Z")
  firm
}

fn set_clock(to: Str) {
  move_clock((time.parse(to) else panic("that isn't a time")) - Clock.now())
}
