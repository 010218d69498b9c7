// What the server saves, and the rules that every change has to follow. Rows are held in memory,
// and each change is synced to a log on disk before the reply is sent.
part audit
part table_rules
part walls

import server/members
import server/private_rows { Private }
import server/saved_state
import server/store
import /share/cause { Cause }
import ./names
import ./roles { Role }
import ./rows {
  Acknowledgment, Assignment, Conflict, Entry, Event, Matter, MatterId, Note, NoteKey,
  OutsideKnowledge, Profile, Reading, Seat, Sides,
}

pub type State {
  pub profiles: store.Table<Text, Profile> = store.Table(),  // by account
  pub matters: store.Table<MatterId, Matter> = store.Table(),
  pub conflicts: store.Table<Sides, Conflict, store.InMemory, ConflictIndexes> = store.Table(),
  pub assignments: store.Table<Seat, Assignment, store.InMemory, AssignmentIndexes> = store.Table(),
  pub readings: store.Table<Seat, Reading, store.InMemory, ReadingIndexes> = store.Table(),
  pub outside: store.Table<Seat, OutsideKnowledge, store.InMemory, OutsideIndexes> = store.Table(),
  pub acknowledgments: store.Table<Seat, Acknowledgment> = store.Table(),
  pub notes: store.Table<NoteKey, Private<Note>> = store.Table(),
  pub trail: store.Table<Int, Entry> = store.Table(),  // numbered from 1
}

pub State is store.Tables

// For an id that came from a saved row. `matters.find` is for one that came from a caller.
pub fn State.matter(self, id: MatterId) -> Matter {
  @matters.get(id) else panic("a matter is never removed")
}

// Whether anyone but this account has this name.
pub fn State.has_namesake(self, id: Str, name: Str) -> Bool {
  key = names.key(name)
  @profiles.all()
    .to_list()
    .any(((other_id, other)) => { other_id != id and names.key(other.name) == key })
}

pub fn State.awaits_acknowledgment(self, person_id: Text, id: MatterId) -> Bool {
  @outside.has((person_id, id)) and not @acknowledgments.has((person_id, id))
}

pub fn State.log(edit self, tx: saved_state.Tx, take event: Event) {
  @trail.insert(@trail.size() + 1, Entry { at: tx.now, actor_id: tx.user_id, event })
}

// Logs what an officer has recorded, and then each block that it brings.
pub fn State.log_with_blocks(
  edit self,
  tx: saved_state.Tx,
  recorded: Event,
  blocks: [(Text, Sides)],
) {
  claim @extends_trail_of(old self, tx)
  claim every event: Event {
    @has_logged(old self, event)
      == (event == recorded or (event is :blocked(id, sides) and blocks.has((id, sides))))
  }

  @log(tx, recorded)
  for done, (person_id, between) in blocks {
    invariant @extends_trail_of(old self, tx)
    invariant every event: Event {
      @has_logged(old self, event)
        == (event == recorded or (event is :blocked(id, sides) and blocks[..done].has((id, sides))))
    }

    @log(tx, :blocked(person_id, between))
  }
}

pub data ConflictIndexes { side: store.Index<MatterId> }

pub ConflictIndexes is store.Indexes<Sides, Conflict> {
  fn add_keys(edit self, sides: Sides, _conflict: Conflict) {
    @side.add(sides.0)
    @side.add(sides.1)
  }
}

pub data AssignmentIndexes { matter: store.Index<MatterId> }

pub AssignmentIndexes is store.Indexes<Seat, Assignment> {
  fn add_keys(edit self, seat: Seat, _assignment: Assignment) { @matter.add(seat.1) }
}

pub data ReadingIndexes { matter: store.Index<MatterId> }

pub ReadingIndexes is store.Indexes<Seat, Reading> {
  fn add_keys(edit self, seat: Seat, _reading: Reading) { @matter.add(seat.1) }
}

pub data OutsideIndexes { matter: store.Index<MatterId> }

pub OutsideIndexes is store.Indexes<Seat, OutsideKnowledge> {
  fn add_keys(edit self, seat: Seat, _knowledge: OutsideKnowledge) { @matter.add(seat.1) }
}

pub const database = saved_state.Database<State>.new()

// Users sign in with an email address that they've shown is theirs. Their session is in a cookie.
pub const store_options: saved_state.Options = saved_state.Options {
  members: members.Options {
    token_transport: :cookie,
    names: :confirmed_emails,
    top_role: Role.admin.rank(),  // This lets one admin remove another who has left.
  },
}

pub State is saved_state.Stored {
  keeps_members = true
  keeps_jobs = true
  staff_role = Role.officer.rank()  // The lowest rank for an export that takes `Staff`.

  // These run after every change, and nothing is saved if one is broken. Each `proved require` also
  // has `stet prove` show that no mutation can break its rule.
  fn rules(before: State, after: State, edit tx: saved_state.Tx) {
    // A new table won't compile until it's listed here, as a reminder to give it rules.
    State {
      profiles: _,
      matters: _,
      conflicts: _,
      assignments: _,
      readings: _,
      outside: _,
      acknowledgments: _,
      notes: _,
      trail: _,
    } = after

    keep_profile_rules(before, after, edit tx)
    keep_matter_rules(before, after, edit tx)
    keep_conflict_rules(before, after, edit tx)
    keep_assignment_rules(before, after, edit tx)
    keep_reading_rules(before, after, edit tx)
    keep_outside_rules(before, after, edit tx)
    keep_acknowledgment_rules(before, after, edit tx)
    keep_note_rules(before, after, edit tx)
    keep_trail_true(before, after, edit tx)
    keep_trail_complete(before, after, edit tx)

    // The harm that those rules are there to prevent: no change takes a wall down.
    if not tx.skips_proof {
      proved require every person_id: Text, known: MatterId, closed: MatterId {
        if before.has_wall(person_id, known, closed) { after.has_wall(person_id, known, closed) }
      }

      // Nor does one leave the rows at odds with each other.
      proved require if before.is_valid() { after.is_valid() }
    }
  }

  // These guard `is_valid`. They also run on all the rows, if another release may have saved them.
  fn invariants(before: State, after: State, edit checks: saved_state.Checks) {
    State { profiles, matters, conflicts, assignments, readings, outside, notes, .. } = after

    matters_stay = matters.all_changes(before.matters, (_, _, matter) => matter is not none)
    kept_matters_stay = checks.keeps_rule("a matter is never removed", matters_stay)
    proved require kept_matters_stay

    sides_exist = conflicts.all_changes(before.conflicts, ((one, other), _, conflict) => {
      conflict is none
        or (matters.has(one) and matters.has(other) and not conflicts.has((other, one)))
    })

    checks.guard_rule("a conflict is between two matters, and is recorded once", sides_exist)

    seats_exist = assignments.all_changes(before.assignments, (seat, _, assignment) => {
      assignment is none or (profiles.has(seat.0) and matters.has(seat.1))
    })
      and readings.all_changes(before.readings, (seat, _, reading) => {
        reading is none or (profiles.has(seat.0) and matters.has(seat.1))
      })
      and profiles.all_changes(before.profiles, (id, _, profile) => {
        profile is not none or (after.has_read_nothing(id) and after.is_assigned_nothing(id))
      })

    checks.guard_rule("an assignment or a reading has its person and its matter", seats_exist)

    knowers_exist = outside.all_changes(before.outside, (seat, _, knowledge) => {
      knowledge is not none and profiles.has(seat.0) and matters.has(seat.1)
    })
      and profiles.all_changes(before.profiles, (id, _, profile) => {
        profile is not none or after.knows_nothing(id)
      })

    checks.guard_rule("outside knowledge has its person and its matter", knowers_exist)

    no_archived_team = assignments.all_changes(before.assignments, (seat, _, assignment) => {
      assignment is none or matters.get(seat.1)?.is_archived != true
    })
      and matters.all_changes(before.matters, (id, _, matter) => {
        matter?.is_archived != true or after.is_unstaffed(id)
      })

    checks.guard_rule("an archived matter has no team", no_archived_team)

    notes_belong = notes.all_changes(before.notes, ((id, _, author_id), _, note) => {
      note is not some(stored) or (stored.owner == "{id}" and readings.has((author_id, id)))
    }) and readings.all_changes(before.readings, (_, _, reading) => reading is not none)

    checks.guard_rule("a note is sealed for its matter, which its author has read", notes_belong)
  }
}

// Whether someone's account is a lawyer's, and enabled. roster.stet works this out for itself, so
// that a mistake there wouldn't change the rule too.
pub fn has_lawyers_account(tx: saved_state.Tx, id: Str) -> Bool {
  member = tx.members.get(id) else return false
  member.role == Role.lawyer.rank() and not member.disabled
}

// Whether a person's profile, if they have one, says what their account does.
pub spec fn State.mirrors_account(self, tx: saved_state.Tx, id: Text) -> Bool {
  if @profiles.row(id) is some(profile) { profile.is_practicing == has_lawyers_account(tx, id) }
}

// How the rows agree with each other, which the code relies on.
pub spec fn State.is_valid(self) -> Bool {
  @has_valid_conflicts()
    and @has_valid_assignments()
    and @has_valid_readings()
    and @has_valid_outside_knowledge()
    and @has_valid_notes()
}

spec fn State.has_valid_conflicts(self) -> Bool {
  every sides: Sides {
    if @conflicts.has(sides) {
      @matters.has(sides.0) and @matters.has(sides.1) and not @conflicts.has((sides.1, sides.0))
    }
  }
}

spec fn State.has_valid_assignments(self) -> Bool {
  every seat: Seat {
    if @assignments.has(seat) {
      @profiles.has(seat.0) and @matters.row(seat.1)?.is_archived == false
    }
  }
}

spec fn State.has_valid_readings(self) -> Bool {
  every seat: Seat {
    if @readings.has(seat) { @profiles.has(seat.0) and @matters.has(seat.1) }
  }
}

spec fn State.has_valid_outside_knowledge(self) -> Bool {
  every seat: Seat {
    if @outside.has(seat) { @profiles.has(seat.0) and @matters.has(seat.1) }
  }
}

spec fn State.has_valid_notes(self) -> Bool {
  every key: NoteKey {
    if @notes.row(key) is some(stored) {
      stored.owner == "{key.0}" and @readings.has((key.2, key.0))
    }
  }
}

pub proof fn new_state_is_valid() { claim State {}.is_valid() }
