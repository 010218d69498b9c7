// A lawyer's own matters, and the steps of opening one and of acknowledging outside knowledge.
import calls { Seen }
import server/backend { Tx, User }
import ./access { Caller }
import ./labels { MatterLabel }
import ./preview
import ./roster
import ./rows { Acknowledgment, MatterId, Reading }
import ./state { Standing, State }

// What a lawyer gives up by opening a matter.
pub data Warning { id: MatterId, closes: List<Forfeit> }

pub data Forfeit { matter: MatterLabel, is_assigned: Bool }

// Asks a lawyer to acknowledge their outside knowledge of a matter. Its records are for officers.
pub data Request { closes: List<MatterLabel> }

pub data Brief {
  matter: MatterLabel,
  standing: Standing,
  is_assigned: Bool,
  read_at: Moment?,
  read_against: List<MatterLabel>,
  outside_against: List<MatterLabel>,
  warning: Warning?,  // This is there while the matter is waiting to be opened.
  request: Request?,  // This is there until they've acknowledged it.
  colleagues: List<Text>,
}

// Every matter that they're assigned to, know or are walled off from, newest first.
export query mine(user: User, db: State) -> List<Brief> {
  caller = Caller.of_query(user)
  db.matters_tied_to(caller.id).map(id => brief(db, caller, id))
}

export query one(user: User, db: State, id: MatterId) -> Brief {
  caller = Caller.of_query(user)
  access.check_knows_of(db, caller, id)
  brief(db, caller, id)
}

fn brief(db: State, caller: Caller, id: MatterId) -> Brief {
  standing = db.standing(caller.id, id)
  team = if standing is :assigned | :working { roster.team(db, id) } else { [] }
  Brief {
    matter: labels.matter(db, id),
    standing,
    is_assigned: db.is_assigned(caller.id, id),
    read_at: db.readings.get((caller.id, id))?.at,
    read_against: labels.matters(db, db.read_against(caller.id, id)),
    outside_against: labels.matters(db, db.outside_against(caller.id, id)),
    warning: if standing is :assigned { warning(db, caller, id) } else { none },
    request: if db.awaits_acknowledgment(caller.id, id) {
      Request { closes: labels.matters(db, db.opponents(id)) }
    } else {
      none
    },
    colleagues: team.filter(it => it.id != caller.id).map(it => it.name),
  }
}

pub fn warning(db: State, caller: Caller, id: MatterId) -> Warning {
  closes = preview.would_close(db, caller.id, id).map(other => Forfeit {
    matter: labels.matter(db, other),
    is_assigned: db.is_assigned(caller.id, other),
  })

  Warning { id, closes }
}

// This returns no notes. A mutation's reply is kept, and sent again if the call is repeated, which
// could be after its caller has been blocked.
export mutation open(edit db: State, edit tx: Tx, seen: Seen<Warning>) {
  (caller, id) = (Caller.of_change(tx), seen.value.id)
  access.check_may_open(db, caller, id)
  if db.has_read(caller.id, id) { return }  // They've opened it on another screen.

  seen.check_unchanged(
    warning(db, caller, id),
    "What this would close to you has just changed. Look again before you open it.",
  )
  db.readings.insert((caller.id, id), Reading { at: tx.now })
  assignment = db.assignments.get((caller.id, id)) else panic("check_may_open has found it")
  db.log(tx, :opened(id, assignment.officer_id))
}

export mutation acknowledge(edit db: State, edit tx: Tx, id: MatterId) {
  caller = Caller.of_change(tx)
  access.check_may_acknowledge(db, caller, id)
  if not db.awaits_acknowledgment(caller.id, id) { return }
  db.acknowledgments.insert((caller.id, id), Acknowledgment { at: tx.now })
  db.log(tx, :acknowledged(id))
}
