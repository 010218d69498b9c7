// What ties a person to a matter, or keeps them from it, as an officer sees that.
import calls
import server/backend { Staff }
import ./labels { MatterLabel, PersonLabel }
import ./matters
import ./roster
import ./rows { MatterId }
import ./staffing { Place }
import ./state { Standing, State }

pub data Tie {
  lawyer: PersonLabel,  // Outside knowledge can tie anyone to a matter, but replies keep this name.
  matter: MatterLabel,
  standing: Standing,
  is_practicing: Bool,
  place: Place?,
  read_at: Moment?,
  read_against: List<MatterLabel>,     // The opposing matters that they've read.
  outside_against: List<MatterLabel>,  // Those that they know only from outside the app.
}

// Everyone who is assigned to a matter, knows it or is walled off from it.
export query of_matter(_: Staff, db: State, id: MatterId) -> List<Tie> {
  _ = matters.find(db, id)
  roster.everyone(db).filter_map(person => tie(db, person, id))
}

pub data PersonFile { name: Text, ties: List<Tie> }

export query of_person(_: Staff, db: State, id: Text) -> PersonFile {
  if not db.profiles.has(id) { fail calls.not_found("There's no such person.") }
  person = labels.person(db, id)
  PersonFile {
    name: person.name,
    ties: db.matters_tied_to(id).filter_map(it => tie(db, person, it)),
  }
}

// Returns none if there's nothing between them.
pub fn tie(db: State, person: PersonLabel, id: MatterId) -> Tie? {
  standing = db.standing(person.id, id)
  if standing is :free { return none }
  Tie {
    lawyer: person,
    matter: labels.matter(db, id),
    standing,
    is_practicing: roster.is_practicing(db, person.id),
    place: staffing.place(db, person.id, id),
    read_at: db.readings.get((person.id, id))?.at,
    read_against: labels.matters(db, db.read_against(person.id, id)),
    outside_against: labels.matters(db, db.outside_against(person.id, id)),
  }
}
