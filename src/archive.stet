// Putting a finished matter away. Its conflicts and its readers stay, so its walls do too.
import calls { Seen }
import server/backend { Staff, Tx }
import ./labels { PersonLabel }
import ./matters
import ./roster
import ./rows { Event, Matter, MatterId, Seat }
import ./staffing
import ./state { State }

// A matter as an officer saw it, when they chose to archive it. `readers` are those of `assigned`
// who had opened it, and so won't walk away free.
pub data Filing {
  id: MatterId,
  is_archived: Bool,
  assigned: List<PersonLabel>,
  readers: List<PersonLabel>,
}

pub fn filing(db: State, id: MatterId) -> Filing {
  assigned = roster.assigned(db, id)
  readers = assigned.filter(it => db.has_read(it.id, id))
  Filing { id, is_archived: matters.find(db, id).is_archived, assigned, readers }
}

export mutation put_away(_: Staff, edit db: State, edit tx: Tx, seen: Seen<Filing>) {
  id = seen.value.id
  current = filing(db, id)
  if current.readers.any(it => not seen.value.readers.has(it)) {
    fail calls.invalid(
      "This matter has changed, since someone on its team has just opened the notes. You can still archive it, but their walls will stay."
    )
  }

  seen.check_unchanged(current)
  if current.is_archived { return }
  release_team(edit db, tx, id)
  db.matters.put(id, Matter { ..db.matter(id), is_archived: true })
  db.log(tx, :archived(id))
}

fn release_team(edit db: State, tx: Tx, id: MatterId) {
  claim db.extends_trail_of(old db, tx)
  claim every seat: Seat {
    identical(
      db.assignments.row(seat),
      if seat.1 == id { none } else { (old db).assignments.row(seat) },
    )
  }

  claim every event: Event {
    db.has_logged(old db, event)
      == (event is :withdrew(lawyer_id, left_id)
        and left_id == id
        and (old db).is_assigned(lawyer_id, id)
        and db.has_read(lawyer_id, id))
  }

  team = roster.assigned(db, id)
  for done, lawyer in team {
    invariant db.extends_trail_of(old db, tx)
    invariant every seat: Seat {
      identical(db.assignments.row(seat), (old db).assignments.row(seat))
        or (seat.1 == id and not db.assignments.has(seat))
    }

    invariant every i in 0..done { not db.is_assigned(team[i].id, id) }
    invariant every event: Event {
      db.has_logged(old db, event)
        == (event is :withdrew(_, _) and state.has_happened(old db, db, tx, event))
    }

    staffing.release(edit db, tx, lawyer.id, id)
  }
}

export mutation restore(_: Staff, edit db: State, edit tx: Tx, id: MatterId) {
  saved = matters.find(db, id)
  if not saved.is_archived { return }
  db.matters.put(id, Matter { ..saved, is_archived: false })
  db.log(tx, :restored(id))
}
