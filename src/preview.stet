// What an assignment would cost the firm, which an officer sees before making it.
import json { Json }
import ./labels { Lawyer, MatterLabel }
import ./rows { MatterId }
import ./state { State }

pub data Preview {
  matter: MatterLabel,
  lawyer: Lawyer,
  has_read: Bool,  // They'd be returning to the matter.
  closures: List<Closure>,
  already_closed: List<MatterLabel>,
}

// A matter that would close to the lawyer. Each colleague who'd remain is in one of the three
// lists.
pub data Closure {
  matter: MatterLabel,
  is_archived: Bool,
  lawyers_needed: Int,
  loses_place: Bool,  // The lawyer is assigned to this one too.
  on_team: List<Lawyer>,
  free: List<Lawyer>,
  at_risk: List<Lawyer>,  // They've been assigned against it, and may open that side at any time.
}

pub Preview is Json
pub Closure is Json

pub fn of(db: State, lawyers: [Lawyer], lawyer: Lawyer, id: MatterId) -> Preview {
  proved require are_all_practicing(db, lawyers)
  claim result.is_right(db, lawyer.id, id)

  already_closed = db.opponents(id).filter(other => db.is_walled(lawyer.id, other))
  Preview {
    matter: labels.matter(db, id),
    lawyer,
    has_read: db.has_read(lawyer.id, id),
    closures: would_close(db, lawyer.id, id).map(other => closure(db, lawyers, lawyer.id, other)),
    already_closed: labels.matters(db, already_closed),
  }
}

// The matters that would newly close to a lawyer who opened this one.
pub fn would_close(db: State, lawyer_id: Text, id: MatterId) -> List<MatterId> {
  claim every other: MatterId {
    result.has(other) == (db.opposes(id, other) and not db.is_walled(lawyer_id, other))
  }

  db.opponents(id).filter(other => not db.is_walled(lawyer_id, other))
}

fn closure(db: State, lawyers: [Lawyer], lawyer_id: Text, id: MatterId) -> Closure {
  proved require are_all_practicing(db, lawyers)
  claim result.matter.id == id and result.is_right(db, lawyer_id)

  remaining = lawyers.filter(it => it.id != lawyer_id and not db.is_walled(it.id, id))
  safe = remaining.filter(it => not db.is_assigned_against(it.id, id))
  found = Closure {
    matter: labels.matter(db, id),
    is_archived: db.matter(id).is_archived,
    lawyers_needed: db.matter(id).lawyers_needed,
    loses_place: db.is_assigned(lawyer_id, id),
    on_team: safe.filter(it => db.is_assigned(it.id, id)),
    free: safe.filter(it => not db.is_assigned(it.id, id)),
    at_risk: remaining.filter(it => db.is_assigned_against(it.id, id)),
  }

  prove every it: Text {
    lists(remaining, it, prospect(db, lawyer_id, it, id) is not :unavailable)
  }

  prove every it: Text {
    lists(safe, it, prospect(db, lawyer_id, it, id) is :free | :on_team)
  }

  prove every it: Text {
    lists(found.free, it, prospect(db, lawyer_id, it, id) is :free)
  }

  prove every it: Text {
    lists(found.on_team, it, prospect(db, lawyer_id, it, id) is :on_team)
  }

  prove every it: Text {
    lists(found.at_risk, it, prospect(db, lawyer_id, it, id) is :at_risk)
  }

  prove every it in found.on_team + found.free + found.at_risk { lawyers.has(it) }
  found
}

// ## What a preview has to say

// This is written from the brief and NOTES.md, and `staffing.propose` claims it.
pub spec fn Preview.is_right(self, db: State, lawyer_id: Text, id: MatterId) -> Bool {
  @lawyer.id == lawyer_id
    and @matter.id == id
    and @has_read == db.has_read(lawyer_id, id)
    and (every other: MatterId {
      @closures.any(it => it.matter.id == other)
        == (db.opposes(id, other) and not db.is_walled(lawyer_id, other))
    })
    and (every other: MatterId {
      @already_closed.any(it => it.id == other)
        == (db.opposes(id, other) and db.is_walled(lawyer_id, other))
    })
    and every closure in @closures { closure.is_right(db, lawyer_id) }
}

// Each colleague who would remain is named once, in the right list, and nobody else is named.
pub spec fn Closure.is_right(self, db: State, lawyer_id: Text) -> Bool {
  db.matters.row(@matter.id) is some(saved)
    and @matter.title == saved.title
    and @matter.client == saved.client
    and @is_archived == saved.is_archived
    and @lawyers_needed == saved.lawyers_needed
    and @loses_place == db.is_assigned(lawyer_id, @matter.id)
    and (every id: Text {
      lists(@on_team, id, prospect(db, lawyer_id, id, @matter.id) is :on_team)
    })
    and (every id: Text {
      lists(@free, id, prospect(db, lawyer_id, id, @matter.id) is :free)
    })
    and (every id: Text {
      lists(@at_risk, id, prospect(db, lawyer_id, id, @matter.id) is :at_risk)
    })
    and every it in @on_team + @free + @at_risk { db.profiles.row(it.id)?.name == it.name }
}

spec fn lists(lawyers: [Lawyer], id: Text, belongs: Bool) -> Bool {
  lawyers.count(it => it.id == id) == if belongs { 1 } else { 0 }
}

type Prospect = unavailable | at_risk | on_team | free

spec fn prospect(db: State, lawyer_id: Text, colleague_id: Text, id: MatterId) -> Prospect {
  if colleague_id == lawyer_id
      or db.profiles.row(colleague_id)?.is_practicing != true
      or db.is_walled(colleague_id, id) {
    return :unavailable
  }

  if db.is_assigned_against(colleague_id, id) { return :at_risk }
  if db.is_assigned(colleague_id, id) { :on_team } else { :free }
}

spec fn are_all_practicing(db: State, lawyers: [Lawyer]) -> Bool {
  (every id: Text {
    lists(lawyers, id, db.profiles.row(id)?.is_practicing == true)
  }) and every it in lawyers { db.profiles.row(it.id)?.name == it.name }
}
