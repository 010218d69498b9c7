// Proves that notes make no difference to the other queries, or to how someone is refused a
// matter's notes. Nothing calls these. Each asks twice, with a note added, rewritten or removed in
// between, and compares the replies or the refusals.
import calls { Edit, Seen }
import extra/data_table
import server/backend { Staff, Tx, User }
import server/private_rows { Private }
import ./account
import ./conflicts
import ./desk { Warning }
import ./matters
import ./notes { Written }
import ./outside
import ./overview
import ./roles { Role }
import ./rows { MatterId, Note, NoteKey, NoteText }
import ./staffing
import ./state { State }
import ./ties
import ./trail

type Outcome<T, E> = replied(T) | refused(E)

fn outcome<T, E>(f: fn() -> T fails E) -> Outcome<T, E> {
  :replied(f() catch failure { return :refused(failure) })
}

fn is_answered_alike<T, E>(one: State, other: State, ask: fn(State) -> T fails E) -> ProofOnly<Bool>
    fails nothing {
  (first, second) = (outcome(() => ask(one)), outcome(() => ask(other)))
  proof_only(identical(first, second))
}

fn with_note(db: State, key: NoteKey, note: Private<Note>?) -> State {
  var other = copy db
  if note is some(stored) { other.notes.put(key, stored) } else { other.notes.remove(key) }
  other
}

// This doesn't ask access.stet, or a mistake there would change the rule along with the code.
fn is_open_to(db: State, user_id: Text, role: Int, id: MatterId) -> Bool {
  role < Role.officer.rank()
    and db.assignments.has((user_id, id))
    and db.readings.has((user_id, id))
    and not db.is_walled(user_id, id)
}

// Every query that's given the firm's data, but for `notes.list` and `latest.mine`, whose own
// claims say what's in their replies. Add a case for each new one.
pub type Query =
  | me
  | my_matters
  | my_matter(MatterId)
  | overview
  | matters
  | matter(MatterId)
  | conflicts
  | conflicts_around(MatterId)
  | possible_opponents(MatterId)
  | impact(MatterId, MatterId)
  | candidates(MatterId)
  | proposal(MatterId, lawyer_id: Text)
  | outside_of_matter(MatterId)
  | outside_of_person(Text)
  | forecast(person_id: Text, MatterId)
  | ties_of_matter(MatterId)
  | ties_of_person(Text)
  | trail(data_table.Query, MatterId?)

pub fn no_other_query_depends_on_a_note(
  user: User,
  staff: Staff,
  db: State,
  query: Query,
  key: NoteKey,
  note: Private<Note>?,
) -> ProofOnly<Bool> fails nothing {
  claim result

  other = with_note(db, key, note)
  match query {
    :me => is_answered_alike(db, other, it => account.me(user, it))
    :my_matters => is_answered_alike(db, other, it => desk.mine(user, it))
    :my_matter(id) => is_answered_alike(db, other, it => desk.one(user, it, id))
    :overview => is_answered_alike(db, other, it => overview.get(staff, it))
    :matters => is_answered_alike(db, other, it => matters.list(staff, it))
    :matter(id) => is_answered_alike(db, other, it => matters.one(staff, it, id))
    :conflicts => is_answered_alike(db, other, it => conflicts.list(staff, it))
    :conflicts_around(id) => is_answered_alike(db, other, it => conflicts.around(staff, it, id))
    :possible_opponents(id) =>
      is_answered_alike(db, other, it => conflicts.candidates(staff, it, id))
    :impact(id, other_id) =>
      is_answered_alike(db, other, it => conflicts.impact_of(staff, it, id, other_id))
    :candidates(id) => is_answered_alike(db, other, it => staffing.candidates(staff, it, id))
    :proposal(id, lawyer_id) =>
      is_answered_alike(db, other, it => staffing.propose(staff, it, id, lawyer_id))
    :outside_of_matter(id) => is_answered_alike(db, other, it => outside.of_matter(staff, it, id))
    :outside_of_person(id) => is_answered_alike(db, other, it => outside.of_person(staff, it, id))
    :forecast(person_id, id) =>
      is_answered_alike(db, other, it => outside.forecast(staff, it, person_id, id))
    :ties_of_matter(id) => is_answered_alike(db, other, it => ties.of_matter(staff, it, id))
    :ties_of_person(id) => is_answered_alike(db, other, it => ties.of_person(staff, it, id))
    :trail(wanted, id) =>
      is_answered_alike(db, other, it => trail.page(staff, it, wanted, matter_id: id))
  }
}

// The claims on `notes.list` say what's in the reply for a matter that is open to them.
pub fn a_refused_reader_learns_nothing(
  user: User,
  db: State,
  id: MatterId,
  key: NoteKey,
  note: Private<Note>?,
) -> ProofOnly<Bool> fails nothing {
  claim result

  if is_open_to(db, user.id, user.role, id) { return proof_only(true) }
  is_answered_alike(db, with_note(db, key, note), it => notes.list(user, it, id))
}

pub type Write =
  | add(MatterId, NoteText)
  | update(MatterId, Text, Edit<NoteText>)
  | delete(Seen<Written>)

fn Write.matter_id(self) -> MatterId {
  match self {
    :add(id, _) | :update(id, _, _) => id
    :delete(seen) => seen.value.matter_id
  }
}

fn Write.make(self, edit db: State, edit tx: Tx) {
  match self {
    :add(id, text) => notes.add(edit db, edit tx, id, text)
    :update(id, note_id, change) => _ = notes.update(edit db, edit tx, id, note_id, change)
    :delete(seen) => notes.delete(edit db, edit tx, seen)
  }
}

// So they can't guess at a note by trying to edit or delete it.
pub fn a_refused_writer_learns_nothing(
  edit db: State,
  edit tx: Tx,
  write: Write,
  key: NoteKey,
  note: Private<Note>?,
) -> ProofOnly<Bool> fails nothing {
  claim result

  if is_open_to(db, tx.user_id, tx.role, write.matter_id()) { return proof_only(true) }
  var other = with_note(db, key, note)
  first = outcome(() => write.make(edit db, edit tx))

  // allow(lost-edit): only the outcome is compared.
  second = outcome(() => write.make(edit other, edit tx))
  proof_only(first is :refused(_) and identical(first, second))
}
