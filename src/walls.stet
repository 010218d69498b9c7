// What follows from the conflicts, and from who knows what. A wall is never saved. It's worked out
// from the conflicts, readings and outside knowledge each time, so it can't fall behind them.
part of state

pub fn State.opposes(self, one: MatterId, other: MatterId) -> Bool {
  one != other and (@conflicts.has((one, other)) or @conflicts.has((other, one)))
}

pub fn State.has_read(self, person_id: Text, id: MatterId) -> Bool {
  @readings.has((person_id, id))
}

pub fn State.knows_outside(self, person_id: Text, id: MatterId) -> Bool {
  @outside.has((person_id, id))
}

// This is what raises a wall. Only `has_read` gives access to notes, or marks an assignment.
pub fn State.knows(self, person_id: Text, id: MatterId) -> Bool {
  @has_read(person_id, id) or @knows_outside(person_id, id)
}

pub fn State.is_assigned(self, person_id: Text, id: MatterId) -> Bool {
  @assignments.has((person_id, id))
}

// The matters that oppose this one.
pub fn State.opponents(self, id: MatterId) -> List<MatterId> {
  claim every other: MatterId { result.has(other) == @opposes(id, other) }

  pairs = @conflicts.all_with_key(it => it.side, id).keys()
  pairs
    .map(sides => if sides.0 == id { sides.1 } else { sides.0 })
    .filter(other => @opposes(id, other))
}

// Whether a matter is closed to someone.
pub fn State.is_walled(self, person_id: Text, id: MatterId) -> Bool {
  // The rules and the code both call this, so only this claim would notice a mistake in it.
  claim result == any other: MatterId {
    @opposes(id, other) and (@readings.has((person_id, other)) or @outside.has((person_id, other)))
  }

  @opponents(id).any(other => @knows(person_id, other))
}

// A wall as the brief describes it, for claims that shouldn't depend on the code above.
spec fn State.has_wall(self, person_id: Text, known: MatterId, closed: MatterId) -> Bool {
  (@readings.row((person_id, known)) is not none or @outside.row((person_id, known)) is not none)
    and (@conflicts.row((known, closed)) is not none or @conflicts.row((closed, known)) is not none)
}

// The opposing matters that someone has read, which are why this one is closed to them.
pub fn State.read_against(self, person_id: Text, id: MatterId) -> List<MatterId> {
  @opponents(id).filter(other => @has_read(person_id, other))
}

// The rest of why: the opposing matters that they know only from outside the app.
pub fn State.outside_against(self, person_id: Text, id: MatterId) -> List<MatterId> {
  @opponents(id)
    .filter(other => @knows_outside(person_id, other) and not @has_read(person_id, other))
}

// For the words about a matter that's closed to someone.
pub fn State.cause_of_wall(self, person_id: Text, id: MatterId) -> Cause {
  cause.of(
    is_blocked: @knows(person_id, id),
    read_this: @has_read(person_id, id),
    read_other: not @read_against(person_id, id).is_empty(),
    outside_other: not @outside_against(person_id, id).is_empty(),
  )
}

// The matters that someone is assigned to, knows or is walled off from, newest first.
pub fn State.matters_tied_to(self, person_id: Text) -> List<MatterId> {
  assigned = @assignments.all().under(person_id).keys().map(seat => seat.1)
  opened = @readings.all().under(person_id).keys().map(seat => seat.1)
  known = opened + @outside.all().under(person_id).keys().map(seat => seat.1)
  Set.of(assigned + known + known.flat_map(id => @opponents(id))).into_list().sorted().reversed()
}

pub fn State.is_assigned_against(self, person_id: Text, id: MatterId) -> Bool {
  claim result == any other: MatterId {
    @opposes(id, other)
      and @is_assigned(person_id, other)
      and not @has_read(person_id, other)
      and not @is_walled(person_id, other)
  }

  // An assignment that's already closed to them can never be opened, so it doesn't count. A
  // preview asks this of every colleague, so the cheap test comes first.
  @opponents(id)
    .any(other => @is_assigned(person_id, other) and @standing(person_id, other) is :assigned)
}

pub fn State.is_unread(self, id: MatterId) -> Bool {
  claim result == every person_id: Text { not @has_read(person_id, id) }

  @readings.all_with_key(it => it.matter, id).keys().is_empty()
}

pub fn State.is_unknown(self, id: MatterId) -> Bool {
  claim result == every person_id: Text { not @knows(person_id, id) }

  @is_unread(id) and @outside.all_with_key(it => it.matter, id).keys().is_empty()
}

pub fn State.is_unstaffed(self, id: MatterId) -> Bool {
  claim result == every person_id: Text { not @is_assigned(person_id, id) }

  @assignments.all_with_key(it => it.matter, id).keys().is_empty()
}

pub fn State.has_read_nothing(self, person_id: Text) -> Bool {
  claim result == every id: MatterId { not @has_read(person_id, id) }

  seats = @readings.all().under(person_id).keys()
  prove every seat in seats { @has_read(person_id, seat.1) }
  seats.is_empty()
}

pub fn State.knows_nothing(self, person_id: Text) -> Bool {
  claim result == every id: MatterId { not @knows(person_id, id) }

  seats = @outside.all().under(person_id).keys()
  prove every seat in seats { @knows_outside(person_id, seat.1) }
  seats.is_empty() and @has_read_nothing(person_id)
}

pub fn State.is_assigned_nothing(self, person_id: Text) -> Bool {
  claim result == every id: MatterId { not @is_assigned(person_id, id) }

  seats = @assignments.all().under(person_id).keys()
  prove every seat in seats { @is_assigned(person_id, seat.1) }
  seats.is_empty()
}

// Where someone stands with a matter.
pub type Standing =
  | free      // They could be assigned.
  | outside   // So could they. They know it from outside the app, and have never opened it.
  | assigned  // They haven't opened its notes yet.
  | working
  | left     // They read it, and were then withdrawn.
  | walled   // They know an opposing matter.
  | blocked  // They know both sides of a conflict.

pub fn State.standing(self, person_id: Text, id: MatterId) -> Standing {
  standing_for(
    @is_walled(person_id, id),
    @knows(person_id, id),
    @has_read(person_id, id),
    @is_assigned(person_id, id),
  )
}

table standing_for(is_walled: Bool, knows: Bool, has_read: Bool, is_assigned: Bool) -> Standing {
  true  | true  | _     | _     => :blocked
  true  | false | _     | _     => :walled
  false | _     | true  | true  => :working
  false | _     | true  | false => :left
  false | _     | false | true  => :assigned
  false | true  | false | false => :outside
  false | false | false | false => :free
}
