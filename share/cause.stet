// Whether the words about a wall or a block may say "read". The server and the page both ask here,
// and the column to use depends on what the sentence is about:
// - `has_read_other`, if it's only about "the other side", and names no matter there.
// - `is_reading_enough`, if it's about the whole wall or block, and names no matter.
// - `is_all_reading`, if it lists the opposing matters, since "read" has to be true of each.
//
// Two other places ask about a single conflict, and not about a matter and all of its opponents.
// They are `Impact.blocks_by_reading` in src/conflicts.stet, and `how_known` in src/trail.stet.

// Why a matter is closed to someone.
pub table Cause | has_read_other: Bool | is_reading_enough: Bool | is_all_reading: Bool {
  reading       | true                 | true                    | true
  also_outside  | true                 | true                    | false
  this_outside  | true                 | false                   | false
  other_outside | false                | false                   | false
}

// `read_this` and `read_other` are whether they've read the matter, and any that opposes it.
// `outside_other` is whether they know one that opposes it only from outside the app.
pub table of(is_blocked: Bool, read_this: Bool, read_other: Bool, outside_other: Bool) -> Cause {
  _    | _     | false | _     => :other_outside
  true | false | true  | _     => :this_outside
  _    | _     | true  | true  => :also_outside
  _    | _     | true  | false => :reading
}
