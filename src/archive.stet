// Putting a finished matter away. Its conflicts and its readers stay, so its walls do too.
import calls { Seen }
import server/backend { Staff, Tx }
import ./labels { Lawyer }
import ./matters
import ./roster
import ./rows { Matter, MatterId, Seat }
import ./staffing
import ./state { State }

// A matter as an officer saw it, when they chose to archive it.
pub data Filing { id: MatterId, is_archived: Bool, assigned: List<Lawyer> }

pub fn filing(db: State, id: MatterId) -> Filing {
  Filing { id, is_archived: matters.find(db, id).is_archived, assigned: roster.assigned(db, id) }
}

export mutation put_away(_: Staff, edit db: State, edit tx: Tx, seen: Seen<Filing>) {
  id = seen.value.id
  current = filing(db, id)
  seen.check_unchanged(current)
  for done, lawyer in current.assigned {
    invariant db.keeps_trail_of(old db)
    invariant every seat: Seat {
      if db.assignments.has(seat) { (old db).assignments.has(seat) }
    }

    invariant every i in 0..done { not db.is_assigned(current.assigned[i].id, id) }

    staffing.release(edit db, tx, lawyer.id, id)
  }

  db.matters.put(id, Matter { ..db.matter(id), is_archived: true })
  db.log(tx, :archived(id))
}

export mutation restore(_: Staff, edit db: State, edit tx: Tx, id: MatterId) {
  saved = matters.find(db, id)
  if not saved.is_archived { return }
  db.matters.put(id, Matter { ..saved, is_archived: false })
  db.log(tx, :restored(id))
}
