// The part of `State.rules` that says how each table may change, and who may change it. audit.stet
// has the same for the trail, and `State.invariants` says how the tables agree with each other.
part of state

fn is_by_officer(tx: saved_state.Tx) -> Bool { tx.role >= Role.officer.rank() }

const only_officers = "only an officer changes matters, conflicts and assignments"

inline fn keep_profile_rules(before: State, after: State, edit tx: saved_state.Tx) {
  State { profiles, .. } = after

  only_own_profile = profiles.all_changes(before.profiles, (id, _, _) => id == tx.user_id)
  tx.guard_rule(
    "only an officer sets someone else's profile",
    only_own_profile or is_by_officer(tx),
  )

  // This isn't an invariant, since an older release may have saved two people with one name.
  names_differ = profiles.all_changes(before.profiles, (id, old_profile, profile) => {
    profile is not some(saved)
      or old_profile?.name == saved.name
      or not after.has_namesake(id, saved.name)
  })

  tx.guard_rule("nobody is given a name that someone else has", names_differ)

  names_stay = profiles.all_changes(before.profiles, (_, old_profile, profile) => {
    old_profile is none or profile is none or profile?.name == old_profile?.name
  })

  kept_names_stay = tx.keeps_rule("nobody's name ever changes", names_stay)
  proved require kept_names_stay

  // Otherwise one change could remove a profile, and the next put it back under another name.
  goes_with_account = profiles.all_changes(before.profiles, (id, _, profile) => {
    profile is not none or tx.members.get(id) is none
  })

  tx.guard_rule("a profile only goes when its account does", goes_with_account)

  knowers_stay = profiles.all_changes(before.profiles, (id, _, profile) => {
    profile is not none or after.knows_nothing(id)
  })

  kept_knowers_stay = tx.keeps_rule("whoever knows a matter keeps their profile", knowers_stay)
  proved require kept_knowers_stay

  mirrors_account = profiles.all_changes(before.profiles, (id, _, profile) => {
    profile is not some(saved) or saved.is_practicing == has_lawyers_account(tx, id)
  })

  kept_mirrors_account = tx.keeps_rule("a profile agrees with its account", mirrors_account)
  proved require kept_mirrors_account
}

inline fn keep_matter_rules(before: State, after: State, edit tx: saved_state.Tx) {
  State { matters, .. } = after

  by_officer = matters.all_changes(before.matters, (_, _, _) => is_by_officer(tx))
  kept_by_officer = tx.keeps_rule(only_officers, by_officer)
  proved require kept_by_officer
}

inline fn keep_conflict_rules(before: State, after: State, edit tx: saved_state.Tx) {
  State { conflicts, .. } = after

  by_officer = conflicts.all_changes(before.conflicts, (_, _, _) => is_by_officer(tx))
  kept_by_officer = tx.keeps_rule(only_officers, by_officer)
  proved require kept_by_officer

  conflicts_stay = conflicts.all_changes(before.conflicts, (sides, recorded, _) => {
    recorded is none or (after.is_unknown(sides.0) and after.is_unknown(sides.1))
  })

  kept_conflicts_stay = tx.keeps_rule("a conflict stays once someone knows a side", conflicts_stay)
  proved require kept_conflicts_stay
}

inline fn keep_assignment_rules(before: State, after: State, edit tx: saved_state.Tx) {
  State { assignments, profiles, .. } = after

  by_officer = assignments.all_changes(before.assignments, (_, _, _) => is_by_officer(tx))
  kept_by_officer = tx.keeps_rule(only_officers, by_officer)
  proved require kept_by_officer

  outside_walls = assignments.all_changes(before.assignments, (seat, _, assignment) => {
    assignment is none or not after.is_walled(seat.0, seat.1)
  })

  kept_outside_walls =
    tx.keeps_rule("nobody is given a matter that's closed to them", outside_walls)
  proved require kept_outside_walls

  only_lawyers = assignments.all_changes(before.assignments, (seat, _, assignment) => {
    assignment is none or profiles.get(seat.0)?.is_practicing == true
  })

  kept_only_lawyers = tx.keeps_rule("only a practicing lawyer is assigned", only_lawyers)
  proved require kept_only_lawyers

  // Otherwise an old one could be copied to another lawyer or matter, with no preview.
  made_afresh = assignments.all_changes(before.assignments, (_, _, assignment) => {
    assignment is not some(made) or (made.officer_id == tx.user_id and made.at == tx.now)
  })

  kept_made_afresh = tx.keeps_rule("an assignment is made by the change that saves it", made_afresh)
  proved require kept_made_afresh
}

inline fn keep_reading_rules(before: State, after: State, edit tx: saved_state.Tx) {
  State { readings, .. } = after

  readings_stay = readings.all_old_rows(before.readings, _ => false)
  kept_readings_stay = tx.keeps_rule("a reading is never erased", readings_stay)
  proved require kept_readings_stay

  opens_own = readings.all_changes(before.readings, (seat, _, _) => {
    seat.0 == tx.user_id and not is_by_officer(tx) and before.assignments.has(seat)
  })

  kept_opens_own = tx.keeps_rule("lawyers only open their own matters", opens_own)
  proved require kept_opens_own

  one_side =
    readings.all_changes(before.readings, (seat, _, _) => not after.is_walled(seat.0, seat.1))
  kept_one_side = tx.keeps_rule("nobody opens both sides", one_side)
  proved require kept_one_side
}

inline fn keep_outside_rules(before: State, after: State, edit tx: saved_state.Tx) {
  State { outside, .. } = after

  // The only change is to add a record that starts earlier than the rest.
  records_stay = outside.all_changes(before.outside, (_, old_knowledge, knowledge) => {
    now = knowledge else return false
    was = old_knowledge else return now.superseded.is_empty()
    now.superseded == was.records() and now.earliest.starts_at < was.earliest.starts_at
  })

  kept_records_stay = tx.keeps_rule("outside knowledge is never erased", records_stay)
  proved require kept_records_stay

  recorded_by_officer = outside.all_changes(before.outside, (_, _, knowledge) => {
    is_by_officer(tx)
      and knowledge?.earliest is some(record)
      and record.officer_id == tx.user_id
      and record.starts_at <= record.at
      and record.at == tx.now
  })

  kept_recorded_by_officer = tx.keeps_rule(
    "an officer records outside knowledge in their own name, once it has begun",
    recorded_by_officer,
  )
  proved require kept_recorded_by_officer
}

inline fn keep_acknowledgment_rules(before: State, after: State, edit tx: saved_state.Tx) {
  State { acknowledgments, outside, .. } = after

  acknowledges_own = acknowledgments.all_changes(before.acknowledgments, (seat, was, now) => {
    seat.0 == tx.user_id and outside.has(seat) and was is none and now?.at == tx.now
  })

  kept_acknowledges_own = tx.keeps_rule(
    "people only acknowledge their own outside knowledge, once and for good",
    acknowledges_own,
  )
  proved require kept_acknowledges_own
}

inline fn keep_note_rules(before: State, after: State, edit tx: saved_state.Tx) {
  State { notes, .. } = after

  by_author = notes.all_changes(before.notes, (key, _, _) => {
    key.2 == tx.user_id and not is_by_officer(tx) and before.standing(tx.user_id, key.0) is :working
  })

  kept_by_author = tx.keeps_rule(
    "a note is only written by its author, in a matter that's open to them",
    by_author,
  )
  proved require kept_by_author
}
