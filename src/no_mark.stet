// Proves that an unread assignment leaves no mark, however long it waits and however it ends.
// Nothing calls these. They compare the firm with a twin in which the assignment was never made.
// Making it changes only its own row, each mutation then treats the two firms alike, and each way
// of ending it removes that row. So after any history, the firm is as it would have been without
// it.
import calls { Edit, Seen }
import server/backend { Staff, Tx }
import server/members { Member }
import server/store
import ./access { Caller }
import ./archive { Filing }
import ./conflicts { Recorded }
import ./desk
import ./matters { Details }
import ./notes { Written }
import ./outside { Since }
import ./people
import ./roles { Role }
import ./rows { Assignment, Entry, Event, MatterId, NoteText, Reason, Seat, UserName }
import ./staffing { Place, Receipt }
import ./state { AssignmentIndexes, State }

// This leaves out the trail, which the claims compare by what each change adds to it.
spec fn are_alike_but_for(seat: Seat, firm: State, twin: State) -> Bool {
  not firm.readings.has(seat)
    and identical(twin, State { ..firm, assignments: twin.assignments, trail: twin.trail })
    and every other: Seat {
      other == seat or identical(firm.assignments.row(other), twin.assignments.row(other))
    }
}

// ## Making it

pub fn assigning_changes_only_its_row(
  staff: Staff,
  edit db: State,
  edit tx: Tx,
  seen: Seen<Receipt>,
) -> ProofOnly<Bool> fails nothing {
  claim result

  before = copy db
  seat = (seen.value.lawyer_id, seen.value.matter_id)
  if db.readings.has(seat) { return proof_only(true) }
  staffing.assign(staff, edit db, edit tx, seen) catch _ { return proof_only(true) }
  proof_only(are_alike_but_for(seat, db, before) and identical(db.trail, before.trail))
}

// ## While it waits
// There's a proof here for each mutation that's given the firm's data. Add one for each new one.

// The twin is the firm with these two tables in place of its own.
pub data Twins {
  seat: Seat,
  firm: State,
  assignments: store.Table<Seat, Assignment, store.InMemory, AssignmentIndexes>,
  trail: store.Table<Int, Entry>,
  staff: Staff,
  tx: Tx,
}

// Both firms refuse the change, or else both log the same events and are still alike.
inline fn Twins.stay_alike<E>(self, change: fn(edit State, edit Tx) fails E) -> ProofOnly<Bool>
    fails nothing {
  twin = State { ..copy @firm, assignments: copy @assignments, trail: copy @trail }
  (one, other) = (after(@firm, @tx, change), after(twin, @tx, change))
  proof_only(
    if are_alike_but_for(@seat, @firm, twin) {
      match (one, other) {
        (some(new_firm), some(new_twin)) => are_alike_but_for(@seat, new_firm, new_twin)
          and every event: Event {
            new_firm.has_logged(@firm, event) == new_twin.has_logged(twin, event)
          }
        (none, none) => true
        else => false
      }
    }
  )
}

// Returns none if the change is refused.
inline fn after<E>(db: State, tx: Tx, change: fn(edit State, edit Tx) fails E) -> State?
    fails nothing {
  var changed = copy db, own_tx = copy tx

  // allow(lost-edit): nothing is saved, and only the tables are compared.
  change(edit changed, edit own_tx) catch _ { return none }
  changed
}

pub fn adding_a_matter(twins: Twins, details: Details) -> ProofOnly<Bool> {
  claim result

  twins.stay_alike((db, tx) => { _ = matters.add(twins.staff, edit db, edit tx, details) })
}

pub fn editing_a_matter(twins: Twins, id: MatterId, change: Edit<Details>) -> ProofOnly<Bool> {
  claim result

  twins.stay_alike((db, tx) => {
    _ = matters.update(twins.staff, edit db, edit tx, id, change)
  })
}

// A waiting assignment does show on some screens, so each firm decides from its own.
pub fn archiving(twins: Twins, id: MatterId) -> ProofOnly<Bool> {
  claim result

  twins.stay_alike(
    (db, tx) => archive.put_away(twins.staff, edit db, edit tx, Seen.of(archive.filing(db, id)))
  )
}

pub fn restoring(twins: Twins, id: MatterId) -> ProofOnly<Bool> {
  claim result

  twins.stay_alike((db, tx) => archive.restore(twins.staff, edit db, edit tx, id))
}

pub fn recording(twins: Twins, id: MatterId, other: MatterId, reason: Reason) -> ProofOnly<Bool> {
  claim result

  twins.stay_alike((db, tx) => {
    _ = conflicts.record(twins.staff, edit db, edit tx, id, other, reason)
  })
}

pub fn retracting(twins: Twins, seen: Seen<Recorded>) -> ProofOnly<Bool> {
  claim result

  twins.stay_alike((db, tx) => conflicts.retract(twins.staff, edit db, edit tx, seen))
}

pub fn recording_outside_knowledge(
  twins: Twins,
  person_id: Text,
  id: MatterId,
  since: Since,
  reason: Reason,
) -> ProofOnly<Bool> {
  claim result

  twins.stay_alike((db, tx) => {
    _ = outside.record(twins.staff, edit db, edit tx, person_id, id, since, reason)
  })
}

pub fn acknowledging(twins: Twins, id: MatterId) -> ProofOnly<Bool> {
  claim result

  twins.stay_alike((db, tx) => desk.acknowledge(edit db, edit tx, id))
}

pub fn making_another_assignment(twins: Twins, lawyer_id: Text, id: MatterId) -> ProofOnly<Bool> {
  claim result

  if (lawyer_id, id) == twins.seat { return proof_only(true) }
  twins.stay_alike((db, tx) => assign_as_previewed(twins.staff, edit db, edit tx, lawyer_id, id))
}

fn assign_as_previewed(staff: Staff, edit db: State, edit tx: Tx, lawyer_id: Text, id: MatterId) {
  claim succeeds == staffing.may_be_assigned(old db, lawyer_id, id)

  :possible(_, receipt) = staffing.propose(staff, db, id, lawyer_id) else fail calls.not_found()
  staffing.assign(staff, edit db, edit tx, Seen.of(receipt))
}

pub fn withdrawing_another(twins: Twins, seat: Seat) -> ProofOnly<Bool> {
  claim result

  if seat == twins.seat { return proof_only(true) }
  twins.stay_alike((db, tx) => {
    place = staffing.place(db, seat.0, seat.1) else fail calls.not_found()
    staffing.withdraw(twins.staff, edit db, edit tx, Seen.of(place))
  })
}

pub fn opening_another(twins: Twins, id: MatterId) -> ProofOnly<Bool> {
  claim result

  if (twins.tx.user_id, id) == twins.seat { return proof_only(true) }
  twins.stay_alike(
    (db, tx) => desk.open(edit db, edit tx, Seen.of(desk.warning(db, Caller.of_change(tx), id)))
  )
}

pub fn adding_a_note(twins: Twins, id: MatterId, text: NoteText) -> ProofOnly<Bool> {
  claim result

  twins.stay_alike((db, tx) => notes.add(edit db, edit tx, id, text))
}

pub fn editing_a_note(
  twins: Twins,
  id: MatterId,
  note_id: Text,
  change: Edit<NoteText>,
) -> ProofOnly<Bool> {
  claim result

  twins.stay_alike((db, tx) => { _ = notes.update(edit db, edit tx, id, note_id, change) })
}

pub fn deleting_a_note(twins: Twins, seen: Seen<Written>) -> ProofOnly<Bool> {
  claim result

  twins.stay_alike((db, tx) => notes.delete(edit db, edit tx, seen))
}

pub fn inviting(twins: Twins, was: Member, name: UserName) -> ProofOnly<Bool> {
  claim result

  if twins.firm.profiles.has(was.id) { return proof_only(true) }
  twins.stay_alike((db, tx) => people.admit(edit db, tx, was, name))
}

pub fn inviting_again(twins: Twins, was: Member, name: UserName) -> ProofOnly<Bool> {
  claim result

  if not twins.firm.profiles.has(was.id) { return proof_only(true) }
  twins.stay_alike((db, tx) => people.admit(edit db, tx, was, name))
}

pub fn canceling_an_invitation(twins: Twins, id: Text) -> ProofOnly<Bool> {
  claim result

  twins.stay_alike((db, tx) => people.withdraw(twins.staff, edit db, edit tx, id))
}

pub fn setting_a_role(twins: Twins, id: Text, role: Role) -> ProofOnly<Bool> {
  claim result

  twins.stay_alike((db, tx) => people.set_role(twins.staff, edit db, edit tx, id, role))
}

pub fn disabling(twins: Twins, id: Text, is_disabled: Bool) -> ProofOnly<Bool> {
  claim result

  twins.stay_alike((db, tx) => people.set_disabled(twins.staff, edit db, edit tx, id, is_disabled))
}

// ## Ending it
// The proofs above cover all else that archiving and canceling an invitation do.

pub fn withdrawing_removes_its_row_and_no_more(
  staff: Staff,
  edit db: State,
  edit tx: Tx,
  seen: Seen<Place>,
) -> ProofOnly<Bool> fails nothing {
  claim result

  before = copy db
  seat = (seen.value.lawyer_id, seen.value.matter_id)
  if db.readings.has(seat) { return proof_only(true) }
  staffing.withdraw(staff, edit db, edit tx, seen) catch _ { return proof_only(true) }
  proof_only(
    not db.assignments.has(seat)
      and are_alike_but_for(seat, db, before)
      and identical(db.trail, before.trail)
  )
}

pub fn archiving_removes_its_row(
  staff: Staff,
  edit db: State,
  edit tx: Tx,
  seen: Seen<Filing>,
  lawyer_id: Text,
) -> ProofOnly<Bool> fails nothing {
  claim result

  before = copy db
  archive.put_away(staff, edit db, edit tx, seen) catch _ { return proof_only(true) }
  proof_only(if before.is_valid() { not db.assignments.has((lawyer_id, seen.value.id)) })
}

pub fn canceling_an_invitation_removes_its_row(
  staff: Staff,
  edit db: State,
  edit tx: Tx,
  seat: Seat,
) -> Bool fails nothing {
  claim result

  people.withdraw(staff, edit db, edit tx, seat.0) catch _ { return true }
  not db.assignments.has(seat)
}
