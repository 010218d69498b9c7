// What a lawyer may see and do. An export that takes `Staff` needs nothing from here, since an
// officer may see everything but notes.
import calls
import server/backend { Tx, User }
import ./roles { Role }
import ./rows { MatterId }
import ./state { Standing, State }

// Who is asking. Only this module can make one, so an export can't ask as someone else.
pub check Caller { pub readonly id: Text, pub readonly is_lawyer: Bool }

pub fn Caller.of_query(user: User) -> Caller {
  Caller { id: user.id, is_lawyer: user.role == Role.lawyer.rank() }
}

pub fn Caller.of_change(tx: Tx) -> Caller {
  Caller { id: tx.user_id, is_lawyer: tx.role == Role.lawyer.rank() }
}

const not_yours = "That isn't one of your matters."

// Someone with no tie to a matter can't tell it from one that doesn't exist.
pub fn check_knows_of(db: State, caller: Caller, id: MatterId) {
  if db.standing(caller.id, id) is :free { fail calls.not_found(not_yours) }
}

pub fn check_may_acknowledge(db: State, caller: Caller, id: MatterId) {
  if not db.knows_outside(caller.id, id) {
    fail calls.not_found("You have nothing to acknowledge for that matter.")
  }
}

pub fn check_may_open(db: State, caller: Caller, id: MatterId) {
  // The rules would all hold if everyone were refused, so this claims exactly who is let in.
  claim succeeds
    == (caller.is_lawyer and db.is_assigned(caller.id, id) and not db.is_walled(caller.id, id))

  if not caller.is_lawyer {
    fail calls.forbidden("Only a lawyer can open a matter's notes.")
  }

  check_knows_of(db, caller, id)
  standing = db.standing(caller.id, id)
  by_reading = standing is :walled | :blocked and db.cause_of_wall(caller.id, id).is_reading_enough
  if refusal(standing, by_reading) is some(reason) { fail calls.forbidden(reason) }
}

table refusal(standing: Standing, by_reading: Bool) -> Str? {
  :assigned or :working | _     => none
  :free                 | _     => not_yours
  :outside              | _     => "You aren't assigned to this matter."
  :left                 | _     => "You're no longer on this matter."
  :walled               | true  => "This matter is closed to you, because you've opened the other side."
  :walled               | false => "This matter is closed to you, because you have outside knowledge of the other side."
  :blocked              | true  => "You've read both sides of a conflict, so you're blocked from this matter."
  :blocked              | false => "You know both sides of a conflict, so you're blocked from this matter."
}

pub fn check_has_opened(db: State, caller: Caller, id: MatterId) {
  check_may_open(db, caller, id)
  if not db.has_read(caller.id, id) { fail calls.forbidden("Open this matter's notes first.") }
}

// The matters whose notes they may see.
pub fn matters_open_to(db: State, caller: Caller) -> List<MatterId> {
  claim every id: MatterId {
    result.has(id)
      == (caller.is_lawyer
        and db.is_assigned(caller.id, id)
        and db.has_read(caller.id, id)
        and not db.is_walled(caller.id, id))
  }

  assigned = db.assignments.all().under(caller.id).keys().map(seat => seat.1)
  prove every id: MatterId { assigned.has(id) == db.is_assigned(caller.id, id) }
  assigned.filter(id => caller.is_lawyer and db.standing(caller.id, id) is :working)
}
