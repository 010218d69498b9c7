// The lawyers whom the firm can assign today. A query can't read the accounts, so each person's row
// says whether they're one, and people.stet refreshes that whenever it changes an account.
import extra/text_order
import server/backend { Tx }
import ./labels { Lawyer }
import ./roles { Role }
import ./rows { MatterId }
import ./state { State }

// Someone who has been invited counts, so that their work can be ready when they arrive.
pub fn refresh(edit db: State, tx: Tx, id: Text) {
  is_practicing =
    tx.members.get(id) is some(member) and member.role == Role.lawyer.rank() and not member.disabled
  _ = db.profiles.update(id, profile => { profile.is_practicing = is_practicing })
}

pub fn is_practicing(db: State, id: Text) -> Bool { db.profiles.get(id)?.is_practicing else false }

pub fn can_work(db: State, lawyer_id: Text, id: MatterId) -> Bool {
  is_practicing(db, lawyer_id) and not db.is_walled(lawyer_id, id)
}

pub fn everyone(db: State) -> List<Lawyer> { by_name(db, db.profiles.all().keys()) }

pub fn practicing(db: State) -> List<Lawyer> {
  claim every id: Text {
    result.count(it => it.id == id)
      == if db.profiles.row(id)?.is_practicing == true { 1 } else { 0 }
  }

  claim every lawyer in result { db.profiles.row(lawyer.id)?.name == lawyer.name }

  everyone(db).filter(it => is_practicing(db, it.id))
}

pub fn assigned(db: State, id: MatterId) -> List<Lawyer> {
  claim every lawyer_id: Text {
    result.any(it => it.id == lawyer_id) == db.is_assigned(lawyer_id, id)
  }

  ids = db.assignments.all_with_key(it => it.matter, id).keys().map(seat => seat.0)
  prove every lawyer_id: Text { ids.has(lawyer_id) == db.is_assigned(lawyer_id, id) }
  by_name(db, ids)
}

// Those who are assigned to a matter, and can work on it.
pub fn team(db: State, id: MatterId) -> List<Lawyer> {
  assigned(db, id).filter(it => can_work(db, it.id, id))
}

// Everyone who has ever opened a matter or knows it from outside, even if they've left the firm.
pub fn knowers(db: State, id: MatterId) -> List<Lawyer> {
  claim every lawyer_id: Text {
    result.any(it => it.id == lawyer_id) == db.knows(lawyer_id, id)
  }

  opened = db.readings.all_with_key(it => it.matter, id).keys().map(seat => seat.0)
  outside = db.outside.all_with_key(it => it.matter, id).keys().map(seat => seat.0)
  only_outside = outside.filter(it => db.knows_outside(it, id) and not db.has_read(it, id))
  prove every lawyer_id: Text { opened.has(lawyer_id) == db.has_read(lawyer_id, id) }
  prove every lawyer_id: Text {
    only_outside.has(lawyer_id)
      == (db.knows_outside(lawyer_id, id) and not db.has_read(lawyer_id, id))
  }

  ids = opened + only_outside
  prove every lawyer_id: Text { ids.has(lawyer_id) == db.knows(lawyer_id, id) }
  by_name(db, ids)
}

// How many matters a lawyer is assigned to, and can work on.
pub fn workload(db: State, id: Text) -> Int {
  db.assignments.all().under(id).keys().count(seat => not db.is_walled(id, seat.1))
}

fn by_name(db: State, ids: [Text]) -> List<Lawyer> {
  claim every id: Text { result.any(it => it.id == id) == ids.has(id) }
  claim every id: Text { result.count(it => it.id == id) == ids.count(it => it == id) }
  claim every lawyer in result { lawyer == labels.lawyer(db, lawyer.id) }

  var lawyers = ids.map(id => labels.lawyer(db, id))
  text_order.sort_by(edit lawyers, lawyer => lawyer.name)
  lawyers
}
