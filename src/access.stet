// What a lawyer may see and do. An export that takes `Staff` needs nothing from here, since an
// officer may see everything but notes.
import calls
import server/backend { Tx, User }
import server/private_rows { Private }
import ./roles { Role }
import ./rows { MatterId, Note, NoteKey }
import ./state { Standing, State }

// Who is asking. Only this module can make one, so an export can't ask as someone else.
pub check Caller { pub readonly id: Text, pub readonly is_lawyer: Bool }

pub fn Caller.of_query(user: User) -> Caller {
  Caller { id: user.id, is_lawyer: user.role == Role.lawyer.rank() }
}

pub fn Caller.of_change(tx: Tx) -> Caller {
  Caller { id: tx.user_id, is_lawyer: tx.role == Role.lawyer.rank() }
}

const not_yours = "That isn't one of your matters."

// Someone with no tie to a matter can't tell it from one that doesn't exist.
pub fn check_knows_of(db: State, caller: Caller, id: MatterId) {
  if db.standing(caller.id, id) is :free { fail calls.not_found(not_yours) }
}

pub fn check_may_open(db: State, caller: Caller, id: MatterId) {
  // The rules would all hold if everyone were refused, so this claims exactly who is let in.
  claim succeeds
    == (caller.is_lawyer and db.is_assigned(caller.id, id) and not db.is_walled(caller.id, id))

  if not caller.is_lawyer {
    fail calls.forbidden("Only a lawyer can open a matter's notes.")
  }

  check_knows_of(db, caller, id)
  if refusal(db.standing(caller.id, id)) is some(reason) { fail calls.forbidden(reason) }
}

table refusal(standing: Standing) -> Str? {
  :assigned or :working => none
  :free                 => not_yours
  :left                 => "You're no longer on this matter."
  :walled               => "This matter is closed to you, because you've opened the other side."
  :blocked              => "You've read both sides of a conflict, so you're blocked from this matter."
}

pub fn check_has_opened(db: State, caller: Caller, id: MatterId) {
  check_may_open(db, caller, id)
  if not db.has_read(caller.id, id) { fail calls.forbidden("Open this matter's notes first.") }
}

// A matter's notes, newest first. No other code can look inside one, as a claim in main.stet says.
pub fn notes(db: State, caller: Caller, id: MatterId) -> List<(NoteKey, Note)> {
  claim succeeds
    == (caller.is_lawyer
      and db.is_assigned(caller.id, id)
      and db.has_read(caller.id, id)
      and not db.is_walled(caller.id, id))

  // They get that matter's notes as they were saved, all of them, and no others.
  claim if succeeds {
    every (key, note) in result {
      key.0 == id and identical(db.notes.row(key), some(sealed(id, note)))
    }
  }

  claim if succeeds {
    every key: NoteKey {
      if key.0 == id and db.notes.has(key) { result.any(it => it.0 == key) }
    }
  }

  claim if succeeds { result.size == db.notes.count_under(id) }

  check_has_opened(db, caller, id)
  unsealed(db, id)
}

fn unsealed(db: State, id: MatterId) -> List<(NoteKey, Note)> {
  reader = private_rows.read_as("{id}")
  db.notes.all().under(id).reversed().to_list().map(((key, stored)) => {
    (key, copy (stored.read(reader) else panic("a note is kept under the matter that owns it")))
  })
}

// A note's owner is its matter.
pub fn sealed(id: MatterId, take note: Note) -> Private<Note> { Private("{id}", note) }
