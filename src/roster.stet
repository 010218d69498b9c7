// Lists of the firm's people, in order of name: everyone, the practicing lawyers, and those who are
// tied to a matter.
import extra/text_order
import server/backend { Tx }
import ./labels { PersonLabel }
import ./roles { Role }
import ./rows { MatterId }
import ./state { State }

// A query can't read the accounts, so each profile says whether its person can be assigned, and
// people.stet calls this whenever it changes an account. Someone who has been invited counts, so
// that their work can be ready when they arrive.
pub fn refresh(edit db: State, tx: Tx, id: Text) {
  is_practicing =
    tx.members.get(id) is some(member) and member.role == Role.lawyer.rank() and not member.disabled
  _ = db.profiles.update(id, profile => { profile.is_practicing = is_practicing })
}

pub fn is_practicing(db: State, id: Text) -> Bool { db.profiles.get(id)?.is_practicing else false }

pub fn can_work(db: State, lawyer_id: Text, id: MatterId) -> Bool {
  is_practicing(db, lawyer_id) and not db.is_walled(lawyer_id, id)
}

pub fn everyone(db: State) -> List<PersonLabel> { by_name(db, db.profiles.all().keys()) }

pub fn practicing(db: State) -> List<PersonLabel> {
  claim every id: Text {
    result.count(it => it.id == id)
      == if db.profiles.row(id)?.is_practicing == true { 1 } else { 0 }
  }

  claim every lawyer in result { db.profiles.row(lawyer.id)?.name == lawyer.name }

  everyone(db).filter(it => is_practicing(db, it.id))
}

pub fn assigned(db: State, id: MatterId) -> List<PersonLabel> {
  claim every lawyer_id: Text {
    result.any(it => it.id == lawyer_id) == db.is_assigned(lawyer_id, id)
  }

  ids = db.assignments.all_with_key(it => it.matter, id).keys().map(seat => seat.0)
  prove every lawyer_id: Text { ids.has(lawyer_id) == db.is_assigned(lawyer_id, id) }
  by_name(db, ids)
}

// Those who are assigned to a matter, and can work on it.
pub fn team(db: State, id: MatterId) -> List<PersonLabel> {
  assigned(db, id).filter(it => can_work(db, it.id, id))
}

// Everyone who has ever opened a matter or knows it from outside, even if they've left the firm.
pub fn knowers(db: State, id: MatterId) -> List<PersonLabel> {
  claim every person_id: Text {
    result.any(it => it.id == person_id) == db.knows(person_id, id)
  }

  opened = db.readings.all_with_key(it => it.matter, id).keys().map(seat => seat.0)
  outside = db.outside.all_with_key(it => it.matter, id).keys().map(seat => seat.0)
  only_outside = outside.filter(it => db.knows_outside(it, id) and not db.has_read(it, id))
  prove every person_id: Text { opened.has(person_id) == db.has_read(person_id, id) }
  prove every person_id: Text {
    only_outside.has(person_id)
      == (db.knows_outside(person_id, id) and not db.has_read(person_id, id))
  }

  ids = opened + only_outside
  prove every person_id: Text { ids.has(person_id) == db.knows(person_id, id) }
  by_name(db, ids)
}

// How many matters a lawyer is assigned to, and can work on.
pub fn workload(db: State, id: Text) -> Int {
  db.assignments.all().under(id).keys().count(seat => not db.is_walled(id, seat.1))
}

fn by_name(db: State, ids: [Text]) -> List<PersonLabel> {
  claim every id: Text { result.any(it => it.id == id) == ids.has(id) }
  claim every id: Text { result.count(it => it.id == id) == ids.count(it => it == id) }
  claim every person in result { person == labels.person(db, person.id) }

  var people = ids.map(id => labels.person(db, id))
  text_order.sort_by(edit people, person => person.name)
  people
}
