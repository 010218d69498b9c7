// What follows from the conflicts, and from who has read what. A wall is never saved. It's worked
// out from those two tables each time, so it can't fall behind either of them.
part of state

pub fn State.opposes(self, one: MatterId, other: MatterId) -> Bool {
  one != other and (@conflicts.has((one, other)) or @conflicts.has((other, one)))
}

pub fn State.has_read(self, lawyer_id: Text, id: MatterId) -> Bool {
  @readings.has((lawyer_id, id))
}

pub fn State.is_assigned(self, lawyer_id: Text, id: MatterId) -> Bool {
  @assignments.has((lawyer_id, id))
}

// The matters that oppose this one.
pub fn State.opponents(self, id: MatterId) -> List<MatterId> {
  claim every other: MatterId { result.has(other) == @opposes(id, other) }

  pairs = @conflicts.all_with_key(it => it.side, id).keys()
  pairs
    .map(sides => if sides.0 == id { sides.1 } else { sides.0 })
    .filter(other => @opposes(id, other))
}

// Whether a matter is closed to a lawyer.
pub fn State.is_walled(self, lawyer_id: Text, id: MatterId) -> Bool {
  // The rules and the code both call this, so only this claim would notice a mistake in it.
  claim result == any other: MatterId { @opposes(id, other) and @has_read(lawyer_id, other) }

  @opponents(id).any(other => @has_read(lawyer_id, other))
}

// A wall as the brief describes it, for claims that shouldn't depend on the code above.
spec fn State.has_wall(self, lawyer_id: Text, opened: MatterId, closed: MatterId) -> Bool {
  @readings.row((lawyer_id, opened)) is not none
    and (@conflicts.row((opened, closed)) is not none
      or @conflicts.row((closed, opened)) is not none)
}

// The opposing matters that a lawyer has read, which are why this one is closed to them.
pub fn State.read_against(self, lawyer_id: Text, id: MatterId) -> List<MatterId> {
  @opponents(id).filter(other => @has_read(lawyer_id, other))
}

// The matters that a lawyer is assigned to, has read or is walled off from, newest first.
pub fn State.matters_tied_to(self, lawyer_id: Text) -> List<MatterId> {
  assigned = @assignments.all().under(lawyer_id).keys().map(seat => seat.1)
  opened = @readings.all().under(lawyer_id).keys().map(seat => seat.1)
  Set.of(assigned + opened + opened.flat_map(id => @opponents(id))).into_list().sorted().reversed()
}

pub fn State.is_assigned_against(self, lawyer_id: Text, id: MatterId) -> Bool {
  claim result == any other: MatterId {
    @opposes(id, other)
      and @is_assigned(lawyer_id, other)
      and not @has_read(lawyer_id, other)
      and not @is_walled(lawyer_id, other)
  }

  // An assignment that's already closed to them can never be opened, so it doesn't count.
  @opponents(id).any(other => @standing(lawyer_id, other) is :assigned)
}

pub fn State.is_unread(self, id: MatterId) -> Bool {
  claim result == every lawyer_id: Text { not @has_read(lawyer_id, id) }

  @readings.all_with_key(it => it.matter, id).keys().is_empty()
}

pub fn State.is_unstaffed(self, id: MatterId) -> Bool {
  claim result == every lawyer_id: Text { not @is_assigned(lawyer_id, id) }

  @assignments.all_with_key(it => it.matter, id).keys().is_empty()
}

pub fn State.has_read_nothing(self, lawyer_id: Text) -> Bool {
  claim result == every id: MatterId { not @has_read(lawyer_id, id) }

  seats = @readings.all().under(lawyer_id).keys()
  prove every seat in seats { @has_read(lawyer_id, seat.1) }
  seats.is_empty()
}

pub fn State.is_assigned_nothing(self, lawyer_id: Text) -> Bool {
  claim result == every id: MatterId { not @is_assigned(lawyer_id, id) }

  seats = @assignments.all().under(lawyer_id).keys()
  prove every seat in seats { @is_assigned(lawyer_id, seat.1) }
  seats.is_empty()
}

// Where a lawyer stands with a matter.
pub type Standing =
  | free      // They could be assigned.
  | assigned  // They haven't opened its notes yet.
  | working
  | left     // They read it, and were then withdrawn.
  | walled   // They've read an opposing matter.
  | blocked  // They had read both sides when the conflict was recorded.

pub fn State.standing(self, lawyer_id: Text, id: MatterId) -> Standing {
  standing_for(@is_walled(lawyer_id, id), @has_read(lawyer_id, id), @is_assigned(lawyer_id, id))
}

table standing_for(is_walled: Bool, has_read: Bool, is_assigned: Bool) -> Standing {
  true  | true  | _     => :blocked
  true  | false | _     => :walled
  false | true  | true  => :working
  false | true  | false => :left
  false | false | true  => :assigned
  false | false | false => :free
}
