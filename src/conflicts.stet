// Which matters oppose each other.
import calls { Seen }
import logging
import server/backend { Staff, Tx }
import server/rules
import ./account
import ./labels { MatterLabel, PersonLabel }
import ./matters
import ./roster
import ./rows { Conflict, Event, MatterId, Reason, Sides }
import ./state { database, State }

pub data Side {
  matter: MatterLabel,
  readers: List<PersonLabel>,
  // Everyone with outside knowledge, even if they're in another list too.
  outside: List<PersonLabel>,
  unopened: List<PersonLabel>,
  blocked: List<PersonLabel>,
}

// A conflict as an officer saw it, when they chose to retract it.
pub data Recorded { sides: Sides, reason: Text, at: Moment }

pub data Wall {
  conflict: Recorded,
  officer: Text,
  near: Side,
  far: Side,
  is_read: Bool,
  may_retract: Bool,
}

// Whom a conflict affects: those who know both of its matters, and those who know one.
pub data Impact {
  know_both: List<PersonLabel>,
  know_near: List<PersonLabel>,
  know_far: List<PersonLabel>,

  // None of those who know both has outside knowledge of either. Having read both isn't enough,
  // since outside knowledge can withhold notes from before an opening.
  blocks_by_reading: Bool,
}

// The newest come first.
export query list(_: Staff, db: State) -> List<Wall> {
  walls =
    db.conflicts.all().to_list().map(((sides, saved)) => wall(db, sides, saved, near_id: sides.0))
  walls.sorted_by(it => it.conflict.at).reversed()
}

// A matter's conflicts, with that matter as the near side of each.
export query around(_: Staff, db: State, id: MatterId) -> List<Wall> {
  found = db.conflicts.all_with_key(it => it.side, id).to_list()
  found.map(((sides, saved)) => wall(db, sides, saved, near_id: id))
}

fn wall(db: State, sides: Sides, saved: Conflict, near_id: MatterId) -> Wall {
  Wall {
    conflict: Recorded { sides, reason: saved.reason, at: saved.at },
    officer: account.name_of(db, saved.officer_id),
    near: side(db, near_id),
    far: side(db, if sides.0 == near_id { sides.1 } else { sides.0 }),
    is_read: is_read(db, sides),
    may_retract: may_retract(db, sides),
  }
}

fn side(db: State, id: MatterId) -> Side {
  knowers = roster.knowers(db, id)
  Side {
    matter: labels.matter(db, id),
    readers: knowers.filter(it => db.has_read(it.id, id) and not db.is_walled(it.id, id)),
    outside: knowers.filter(it => db.knows_outside(it.id, id)),
    unopened: roster.assigned(db, id).filter(it => db.standing(it.id, id) is :assigned),
    blocked: knowers.filter(it => db.is_walled(it.id, id)),
  }
}

fn may_retract(db: State, sides: Sides) -> Bool {
  db.is_unknown(sides.0) and db.is_unknown(sides.1)
}

fn is_read(db: State, sides: Sides) -> Bool {
  not db.is_unread(sides.0) or not db.is_unread(sides.1)
}

// The matters that could be recorded as opposing this one, newest first.
export query candidates(_: Staff, db: State, id: MatterId) -> List<MatterLabel> {
  others =
    db.matters.all().reversed().keys().filter(other => other != id and not db.opposes(id, other))
  labels.matters(db, others)
}

export query impact_of(_: Staff, db: State, id: MatterId, other_id: MatterId) -> Impact {
  impact(db, id, other_id)
}

fn impact(db: State, near_id: MatterId, far_id: MatterId) -> Impact {
  know_both = who_knows_both(db, (near_id, far_id))
  Impact {
    blocks_by_reading: not know_both.any(
      it => db.knows_outside(it.id, near_id) or db.knows_outside(it.id, far_id)
    ),
    know_both,
    know_near: roster.knowers(db, near_id).filter(it => not db.knows(it.id, far_id)),
    know_far: roster.knowers(db, far_id).filter(it => not db.knows(it.id, near_id)),
  }
}

// audit.stet works this out for itself, so that a mistake here wouldn't change its rule too.
fn who_knows_both(db: State, sides: Sides) -> List<PersonLabel> {
  roster.knowers(db, sides.0).filter(it => db.knows(it.id, sides.1))
}

// A conflict is a fact whomever it blocks, so an outdated screen doesn't hold up its wall. This
// returns those whom it did block.
export mutation record(
  _: Staff,
  edit db: State,
  edit tx: Tx,
  id: MatterId,
  other_id: MatterId,
  reason: Reason,
) -> List<PersonLabel> {
  claim if succeeds {
    every event: Event {
      db.has_logged(old db, event)
        == (event == :recorded((id, other_id), reason)
          or (event is :blocked(person_id, between)
            and between == (id, other_id)
            and db.knows_both(person_id, between)))
    }
  }

  _ = matters.find(db, id)
  _ = matters.find(db, other_id)
  if id == other_id { fail calls.invalid("A matter can't oppose itself.") }
  if db.opposes(id, other_id) {
    fail calls.invalid("That conflict has already been recorded.")
  }

  sides = (id, other_id)
  db.conflicts.insert(sides, Conflict { reason, officer_id: tx.user_id, at: tx.now })
  blocked = who_knows_both(db, sides)
  withhold_replies(edit tx, blocked)
  db.log_with_blocks(tx, :recorded(sides, reason), blocked.map(it => (it.id, sides)))
  blocked
}

// The reply to an edit has the note's text, and would be sent again if the edit were repeated.
fn withhold_replies(edit tx: Tx, blocked: [PersonLabel]) {
  for person in blocked { tx.withhold_stored_responses(person.id) }
}

// For the blocks that an older release saved. A server whose disk is full should still start, so a
// failure is left for the next start to mend.
pub fn withhold_earlier_replies() {
  database.change(rules.no_caller(), (db, tx) => {
    for sides in db.conflicts.all().keys() { withhold_replies(edit tx, who_knows_both(db, sides)) }
  }) catch e {
    logging.warn("a blocked lawyer may still be sent the reply to an earlier edit: {e}")
  }
}

// For a conflict that was recorded by mistake.
export mutation retract(_: Staff, edit db: State, edit tx: Tx, seen: Seen<Recorded>) {
  sides = seen.value.sides
  saved =
    db.conflicts.get(sides) else fail calls.not_found("That conflict has already been retracted.")
  seen.check_unchanged(Recorded { sides, reason: saved.reason, at: saved.at })
  if is_read(db, sides) {
    fail calls.forbidden("Someone has read one of its sides, so this conflict is permanent.")
  }

  if not may_retract(db, sides) {
    fail calls.forbidden(
      "Someone has outside knowledge of one of its sides, so this conflict is permanent."
    )
  }

  db.conflicts.remove(sides)
  db.log(tx, :retracted(sides))
}
