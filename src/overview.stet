// The state of the firm, and what in it needs an officer.
import server/backend { Staff }
import ./labels { MatterLabel, PersonLabel }
import ./matters { ListedMatter }
import ./roster
import ./rows { MatterId }
import ./state { State }
import ./ties { Tie }
import ./trail { Line }

const recent_lines = 6
const max_short = 50

// A lawyer who is assigned to both sides of a conflict, and has opened neither.
pub data Straddle { lawyer: PersonLabel, one: MatterLabel, other: MatterLabel }

// Outside knowledge that a lawyer has yet to acknowledge, and when it was first recorded.
pub data Awaited { lawyer: PersonLabel, matter: MatterLabel, recorded_at: Moment }

pub data Overview {
  has_matters: Bool,  // Archived ones count.
  active_matters: Int,
  conflicts: Int,
  lawyers: Int,
  unopened: Int,
  stranded: List<Tie>,  // These assignments can't be worked on. The blocked come first.
  straddles: List<Straddle>,
  awaited: List<Awaited>,     // The oldest come first.
  short: List<ListedMatter>,  // The lowest-numbered. `more_short` counts the rest.
  more_short: Int,
  recent: List<Line>,
}

export query get(_: Staff, db: State) -> Overview {
  active = db.matters.all().keys().filter(id => not db.matter(id).is_archived)
  seats = db.assignments.all().keys()
  unopened = seats.filter(
    ((lawyer_id, id)) => roster.can_work(db, lawyer_id, id) and not db.has_read(lawyer_id, id)
  )
  stranded = seats
    .filter(((lawyer_id, id)) => not roster.can_work(db, lawyer_id, id))
    .filter_map(((lawyer_id, id)) => ties.tie(db, labels.person(db, lawyer_id), id))
  short = active.map(id => matters.listed(db, id)).filter(it => it.status is :short)
  shown = min(short.size, max_short)

  Overview {
    has_matters: db.matters.size() > 0,
    active_matters: active.size,
    conflicts: db.conflicts.size(),
    lawyers: roster.practicing(db).size,
    unopened: unopened.size,
    stranded: stranded.sorted_by(tie => tie.standing is not :blocked),
    straddles: unopened.flat_map(((lawyer_id, id)) => straddles(db, lawyer_id, id)),
    awaited: awaited(db),
    short: short[..shown],
    more_short: short.size - shown,
    recent: trail.latest(db, recent_lines),
  }
}

fn awaited(db: State) -> List<Awaited> {
  waiting = db.outside.all().to_list().filter((((person_id, id), _)) => {
    roster.is_practicing(db, person_id) and db.awaits_acknowledgment(person_id, id)
  })

  waiting
    .map((((person_id, id), known)) => Awaited {
      lawyer: labels.person(db, person_id),
      matter: labels.matter(db, id),
      recorded_at: known.superseded.first()?.at else known.earliest.at,
    })
    .sorted_by(it => it.recorded_at)
}

// Each is found from its lower-numbered side, so that it's listed once.
fn straddles(db: State, lawyer_id: Text, id: MatterId) -> List<Straddle> {
  others =
    db.opponents(id).filter(other => id < other and db.standing(lawyer_id, other) is :assigned)
  others.map(other => Straddle {
    lawyer: labels.person(db, lawyer_id),
    one: labels.matter(db, id),
    other: labels.matter(db, other),
  })
}
