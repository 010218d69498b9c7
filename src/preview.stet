// What an assignment would cost the firm, which an officer sees before making it.
import json { Json }
import ./labels { Lawyer, MatterLabel }
import ./rows { MatterId }
import ./state { State }

pub data Preview {
  matter: MatterLabel,
  lawyer: Lawyer,
  has_read: Bool,  // They'd be returning to the matter.
  closures: List<Closure>,
  already_closed: List<MatterLabel>,
}

// A matter that would close to the lawyer. Each colleague who'd remain is in one of the three
// lists.
pub data Closure {
  matter: MatterLabel,
  is_archived: Bool,
  lawyers_needed: Int,
  loses_place: Bool,  // The lawyer is assigned to this one too.
  on_team: List<Lawyer>,
  free: List<Lawyer>,
  at_risk: List<Lawyer>,  // They've been assigned against it, and may open that side at any time.
}

pub Preview is Json
pub Closure is Json

// `lawyers` is everyone who is practicing.
pub fn of(db: State, lawyers: [Lawyer], lawyer: Lawyer, id: MatterId) -> Preview {
  already_closed = db.opponents(id).filter(other => db.is_walled(lawyer.id, other))
  Preview {
    matter: labels.matter(db, id),
    lawyer,
    has_read: db.has_read(lawyer.id, id),
    closures: would_close(db, lawyer.id, id).map(other => closure(db, lawyers, lawyer.id, other)),
    already_closed: labels.matters(db, already_closed),
  }
}

// The matters that would newly close to a lawyer who opened this one.
pub fn would_close(db: State, lawyer_id: Text, id: MatterId) -> List<MatterId> {
  claim every other: MatterId {
    result.has(other) == (db.opposes(id, other) and not db.is_walled(lawyer_id, other))
  }

  db.opponents(id).filter(other => not db.is_walled(lawyer_id, other))
}

fn closure(db: State, lawyers: [Lawyer], lawyer_id: Text, id: MatterId) -> Closure {
  remaining = lawyers.filter(it => it.id != lawyer_id and not db.is_walled(it.id, id))
  safe = remaining.filter(it => not db.is_assigned_against(it.id, id))
  Closure {
    matter: labels.matter(db, id),
    is_archived: db.matter(id).is_archived,
    lawyers_needed: db.matter(id).lawyers_needed,
    loses_place: db.is_assigned(lawyer_id, id),
    on_team: safe.filter(it => db.is_assigned(it.id, id)),
    free: safe.filter(it => not db.is_assigned(it.id, id)),
    at_risk: remaining.filter(it => db.is_assigned_against(it.id, id)),
  }
}
