// What it would cost the firm for one person to know a matter. An officer sees this before
// assigning a lawyer, and before recording anyone's outside knowledge.
import json { Json }
import ./labels { MatterLabel, PersonLabel }
import ./rows { MatterId }
import ./state { State }

pub data Preview {
  matter: MatterLabel,
  lawyer: PersonLabel,  // They may not be one, but replies keep this name.
  has_read: Bool,       // They'd be returning to the matter.
  closures: List<Closure>,
  already_closed: List<MatterLabel>,
}

// A matter that would close to them. Each colleague who'd remain is in one of the three
// lists.
pub data Closure {
  matter: MatterLabel,
  is_archived: Bool,
  lawyers_needed: Int,
  loses_place: Bool,  // They're assigned to this one too.
  on_team: List<PersonLabel>,
  free: List<PersonLabel>,
  // They've been assigned against it, and may open that side at any time.
  at_risk: List<PersonLabel>,
}

pub Preview is Json
pub Closure is Json

pub fn of(db: State, lawyers: [PersonLabel], person: PersonLabel, id: MatterId) -> Preview {
  proved require are_all_practicing(db, lawyers)
  claim result.is_right(db, person.id, id)

  already_closed = db.opponents(id).filter(other => db.is_walled(person.id, other))
  Preview {
    matter: labels.matter(db, id),
    lawyer: person,
    has_read: db.has_read(person.id, id),
    closures: would_close(db, person.id, id).map(other => closure(db, lawyers, person.id, other)),
    already_closed: labels.matters(db, already_closed),
  }
}

// The matters that would newly close to someone who came to know this one.
pub fn would_close(db: State, person_id: Text, id: MatterId) -> List<MatterId> {
  claim every other: MatterId {
    result.has(other) == (db.opposes(id, other) and not db.is_walled(person_id, other))
  }

  db.opponents(id).filter(other => not db.is_walled(person_id, other))
}

fn closure(db: State, lawyers: [PersonLabel], person_id: Text, id: MatterId) -> Closure {
  proved require are_all_practicing(db, lawyers)
  claim result.matter.id == id and result.is_right(db, person_id)

  remaining = lawyers.filter(it => it.id != person_id and not db.is_walled(it.id, id))
  safe = remaining.filter(it => not db.is_assigned_against(it.id, id))
  found = Closure {
    matter: labels.matter(db, id),
    is_archived: db.matter(id).is_archived,
    lawyers_needed: db.matter(id).lawyers_needed,
    loses_place: db.is_assigned(person_id, id),
    on_team: safe.filter(it => db.is_assigned(it.id, id)),
    free: safe.filter(it => not db.is_assigned(it.id, id)),
    at_risk: remaining.filter(it => db.is_assigned_against(it.id, id)),
  }

  prove every it: Text {
    lists(remaining, it, prospect(db, person_id, it, id) is not :unavailable)
  }

  prove every it: Text {
    lists(safe, it, prospect(db, person_id, it, id) is :free | :on_team)
  }

  prove every it: Text {
    lists(found.free, it, prospect(db, person_id, it, id) is :free)
  }

  prove every it: Text {
    lists(found.on_team, it, prospect(db, person_id, it, id) is :on_team)
  }

  prove every it: Text {
    lists(found.at_risk, it, prospect(db, person_id, it, id) is :at_risk)
  }

  prove every it in found.on_team + found.free + found.at_risk { lawyers.has(it) }
  found
}

// ## What a preview has to say

// This is written from the brief and NOTES.md, and `staffing.propose` claims it.
pub spec fn Preview.is_right(self, db: State, person_id: Text, id: MatterId) -> Bool {
  @lawyer.id == person_id
    and @matter.id == id
    and @has_read == db.has_read(person_id, id)
    and (every other: MatterId {
      @closures.any(it => it.matter.id == other)
        == (db.opposes(id, other) and not db.is_walled(person_id, other))
    })
    and (every other: MatterId {
      @already_closed.any(it => it.id == other)
        == (db.opposes(id, other) and db.is_walled(person_id, other))
    })
    and every closure in @closures { closure.is_right(db, person_id) }
}

// Each colleague who would remain is named once, in the right list, and nobody else is named.
pub spec fn Closure.is_right(self, db: State, person_id: Text) -> Bool {
  db.matters.row(@matter.id) is some(saved)
    and @matter.title == saved.title
    and @matter.client == saved.client
    and @is_archived == saved.is_archived
    and @lawyers_needed == saved.lawyers_needed
    and @loses_place == db.is_assigned(person_id, @matter.id)
    and (every id: Text {
      lists(@on_team, id, prospect(db, person_id, id, @matter.id) is :on_team)
    })
    and (every id: Text {
      lists(@free, id, prospect(db, person_id, id, @matter.id) is :free)
    })
    and (every id: Text {
      lists(@at_risk, id, prospect(db, person_id, id, @matter.id) is :at_risk)
    })
    and every it in @on_team + @free + @at_risk { db.profiles.row(it.id)?.name == it.name }
}

spec fn lists(lawyers: [PersonLabel], id: Text, belongs: Bool) -> Bool {
  lawyers.count(it => it.id == id) == if belongs { 1 } else { 0 }
}

type Prospect = unavailable | at_risk | on_team | free

spec fn prospect(db: State, person_id: Text, colleague_id: Text, id: MatterId) -> Prospect {
  if colleague_id == person_id
      or db.profiles.row(colleague_id)?.is_practicing != true
      or db.is_walled(colleague_id, id) {
    return :unavailable
  }

  if db.is_assigned_against(colleague_id, id) { return :at_risk }
  if db.is_assigned(colleague_id, id) { :on_team } else { :free }
}

spec fn are_all_practicing(db: State, lawyers: [PersonLabel]) -> Bool {
  (every id: Text {
    lists(lawyers, id, db.profiles.row(id)?.is_practicing == true)
  }) and every it in lawyers { db.profiles.row(it.id)?.name == it.name }
}
