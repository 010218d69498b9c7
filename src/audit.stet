// The part of `State.rules` that's about the audit trail. It looks only at the rows before and
// after a change, and shares nothing with the code that writes the entries.
part of state

// Nothing is in the trail that didn't happen.
inline fn keep_trail_true(before: State, after: State, edit tx: saved_state.Tx) {
  State { trail, .. } = after

  trail_stays = trail.all_old_rows(before.trail, _ => false)
  kept_trail_stays = tx.keeps_rule("the audit trail is only added to", trail_stays)
  proved require kept_trail_stays

  in_order =
    trail.all_changes(before.trail, (number, _, _) => before.trail.size() < number <= trail.size())
  kept_in_order = tx.keeps_rule("the audit trail has no gaps", in_order)
  proved require kept_in_order

  entries_are_true = trail.all_changes(before.trail, (_, _, entry) => {
    entry is not some(added)
      or (added.at == tx.now
        and added.actor_id == tx.user_id
        and has_happened(before, after, tx, added.event))
  })

  kept_entries_are_true =
    tx.keeps_rule("an entry says what happened, when and by whom", entries_are_true)
  proved require kept_entries_are_true
}

// Everything that happens is in the trail, apart from an assignment that's still unread.
inline fn keep_trail_complete(before: State, after: State, edit tx: saved_state.Tx) {
  State { profiles, matters, conflicts, assignments, readings, outside, acknowledgments, .. } =
    after
  logged = after.events_since(before)

  openings_logged = readings.all_changes(before.readings, (seat, _, _) => {
    before.assignments.get(seat) is some(assignment)
      and logged.has(:opened(seat.1, assignment.officer_id))
  })

  kept_openings_logged = tx.keeps_rule("each first opening is in the trail", openings_logged)
  proved require kept_openings_logged

  conflicts_logged = conflicts.all_changes(before.conflicts, (sides, _, conflict) => {
    logged.has(
      if conflict is some(saved) { :recorded(sides, saved.reason) } else { :retracted(sides) }
    )
  })

  kept_conflicts_logged =
    tx.keeps_rule("each conflict and retraction is in the trail", conflicts_logged)
  proved require kept_conflicts_logged

  records_logged = outside.all_changes(before.outside, ((person_id, id), _, knowledge) => {
    knowledge?.earliest is some(record)
      and logged.has(:knew_outside(person_id, id, record.day, record.reason))
  })

  kept_records_logged =
    tx.keeps_rule("each record of outside knowledge is in the trail", records_logged)
  proved require kept_records_logged

  acknowledgments_logged = acknowledgments.all_changes(
    before.acknowledgments,
    (seat, _, _) => logged.has(:acknowledged(seat.1)),
  )
  kept_acknowledgments_logged =
    tx.keeps_rule("each acknowledgment is in the trail", acknowledgments_logged)
  proved require kept_acknowledgments_logged

  blocks_logged = conflicts.all_changes(before.conflicts, (sides, _, conflict) => {
    conflict is none or after.knowers_of_both(sides).all(id => logged.has(:blocked(id, sides)))
  })
    and outside.all_changes(before.outside, ((person_id, id), _, _) => {
      before.knows(person_id, id) or conflicts.all_with_key(it => it.side, id).keys().all(sides => {
        not after.knows_both(person_id, sides) or logged.has(:blocked(person_id, sides))
      })
    })

  kept_blocks_logged = tx.keeps_rule("each block is in the trail", blocks_logged)
  proved require kept_blocks_logged

  moves_logged = assignments.all_changes(before.assignments, ((lawyer_id, id), _, assignment) => {
    not before.has_read(lawyer_id, id)
      or logged.has(
        if assignment is none { :withdrew(lawyer_id, id) } else { :reassigned(lawyer_id, id) }
      )
  })

  kept_moves_logged =
    tx.keeps_rule("each time that a reader leaves or returns is in the trail", moves_logged)
  proved require kept_moves_logged

  matters_logged = matters.all_changes(before.matters, (id, old_matter, matter) => {
    was = old_matter else return logged.has(:listed(id))
    now = matter else return true  // `State.invariants` refuses this.
    is_renamed = now.title != was.title or now.client != was.client
    (not is_renamed or logged.has(:renamed(id, was.title, was.client)))
      and (now.is_archived == was.is_archived
        or logged.has(if now.is_archived { :archived(id) } else { :restored(id) }))
  })

  kept_matters_logged = tx.keeps_rule("what's done to a matter is in the trail", matters_logged)
  proved require kept_matters_logged

  // An admin who is added at a start makes their own profile, and isn't logged.
  invitations_logged = profiles.all_changes(before.profiles, (id, old_profile, profile) => {
    if profile is none {
      return logged.any(it => it is :canceled(named, _, _) and named == id)
    }

    old_profile is not none
      or id == tx.user_id
      or logged.any(it => it is :invited(named, _, _, _) and named == id)
  })

  kept_invitations_logged =
    tx.keeps_rule("each invitation and cancellation is in the trail", invitations_logged)
  proved require kept_invitations_logged
}

// The events that have been added to the trail.
fn State.events_since(self, before: State) -> List<Event> {
  claim every event: Event { result.has(event) == @has_logged(before, event) }

  var events = List<Event>()
  for last in before.trail.size()..@trail.size() {
    invariant every event: Event {
      events.has(event)
        == any number in before.trail.size() + 1..=last { @trail.row(number)?.event == event }
    }

    if @trail.get(last + 1) is some(entry) { events.push(entry.event) }
  }

  events
}

pub spec fn State.has_logged(self, before: State, event: Event) -> Bool {
  any number in before.trail.size() + 1..=@trail.size() { @trail.row(number)?.event == event }
}

// The trail is as it was, but for this change's entries at its end. A loop that logs needs this as
// its invariant.
pub spec fn State.extends_trail_of(self, before: State, tx: saved_state.Tx) -> Bool {
  before.trail.size() <= @trail.size() and every number: Int {
    if before.trail.size() < number <= @trail.size() {
      before.trail.row(number) is none
        and @trail.row(number) is some(entry)
        and entry.at == tx.now
        and entry.actor_id == tx.user_id
    } else {
      identical(@trail.row(number), before.trail.row(number))
    }
  }
}

// Whether this is something that the change did. Each event about an assignment needs its lawyer to
// have read the matter, which is why an unread assignment can leave no mark here.
pub fn has_happened(before: State, after: State, tx: saved_state.Tx, event: Event) -> Bool {
  match event {
    :listed(id) => not before.matters.has(id) and after.matters.has(id)
    :renamed(id, title, client) => before.matters.get(id) is some(was)
      and after.matters.get(id) is some(now)
      and was.title == title
      and was.client == client
      and (now.title != title or now.client != client)
    :archived(id) =>
      before.matters.get(id)?.is_archived == false and after.matters.get(id)?.is_archived == true
    :restored(id) =>
      before.matters.get(id)?.is_archived == true and after.matters.get(id)?.is_archived == false
    :recorded(sides, reason) => not before.conflicts.has(sides)
      and after.conflicts.get(sides) is some(conflict)
      and conflict.reason == reason
    :retracted(sides) => before.conflicts.has(sides) and not after.conflicts.has(sides)
    :blocked(person_id, sides) => after.conflicts.has(sides)
      and after.knows_both(person_id, sides)
      and not (before.conflicts.has(sides) and before.knows_both(person_id, sides))
    :knew_outside(person_id, id, day, reason) => after.outside.get((person_id, id)) is some(now)
      and now.earliest.day == day
      and now.earliest.reason == reason
      and before.outside.get((person_id, id))?.earliest.starts_at != now.earliest.starts_at
    :acknowledged(id) => not before.acknowledgments.has((tx.user_id, id))
      and after.acknowledgments.has((tx.user_id, id))
    :opened(id, officer_id) => not before.has_read(tx.user_id, id)
      and after.has_read(tx.user_id, id)
      and before.assignments.get((tx.user_id, id))?.officer_id == officer_id
    :withdrew(lawyer_id, id) => before.has_read(lawyer_id, id)
      and before.is_assigned(lawyer_id, id)
      and not after.is_assigned(lawyer_id, id)
    :reassigned(lawyer_id, id) => before.has_read(lawyer_id, id)
      and not before.is_assigned(lawyer_id, id)
      and after.is_assigned(lawyer_id, id)
    :invited(id, name, email, rank) => not before.profiles.has(id)
      and after.profiles.get(id)?.name == name
      and tx.members.get(id) is some(member)
      and member.name == email
      and member.role == rank
    :canceled(id, name, _) => before.profiles.get(id)?.name == name and not after.profiles.has(id)

    // A rule can't see an account as it was, so the claims in people.stet cover that half.
    :changed_role(id, name, old_rank, rank) =>
      after.profiles.get(id)?.name == name and tx.members.get(id)?.role == rank and rank != old_rank
    :disabled(id, name) =>
      after.profiles.get(id)?.name == name and tx.members.get(id)?.disabled == true
    :enabled(id, name) =>
      after.profiles.get(id)?.name == name and tx.members.get(id)?.disabled == false
  }
}

pub fn State.knows_both(self, id: Text, sides: Sides) -> Bool {
  @knows(id, sides.0) and @knows(id, sides.1)
}

fn State.knowers_of_both(self, sides: Sides) -> List<Text> {
  claim every id: Text { result.has(id) == @knows_both(id, sides) }

  readers = @readings.all_with_key(it => it.matter, sides.0).keys().map(seat => seat.0)
  outsiders = @outside.all_with_key(it => it.matter, sides.0).keys().map(seat => seat.0)
  prove every id: Text { readers.has(id) == @has_read(id, sides.0) }
  prove every id: Text { outsiders.has(id) == @knows_outside(id, sides.0) }
  knowers = readers + outsiders
  prove every id: Text { knowers.has(id) == @knows(id, sides.0) }
  knowers.filter(id => @knows(id, sides.1))
}
