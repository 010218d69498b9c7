// The firm's matters, as an officer lists them.
import calls { Edit }
import fields
import server/backend { Staff }
import ./labels { MatterLabel }
import ./roster
import ./rows { ClientName, Matter, MatterId, TeamSize, Title }
import ./state { State }

const first_number = 1001

pub data Details { title: Title, client: ClientName, lawyers_needed: TeamSize = 1 }

pub data ListedMatter { matter: MatterLabel, lawyers_needed: Int }

pub ListedMatter is fields.Fields

// The counts are of practicing lawyers, and those who are available include the team.
pub data MatterFile {
  label: MatterLabel,
  details: Details,
  team_size: Int,
  available: Int,
  closed_to: Int,
}

fn Details.of(saved: Matter) -> Details {
  Details { title: saved.title, client: saved.client, lawyers_needed: saved.lawyers_needed }
}

pub fn find(db: State, id: MatterId) -> Matter {
  db.matters.get(id) else fail calls.not_found("There's no matter with that number.")
}

// The newest come first.
export query list(_: Staff, db: State) -> List<ListedMatter> {
  db.matters.all().reversed().to_list().map(((id, saved)) => ListedMatter {
    matter: labels.matter(db, id),
    lawyers_needed: saved.lawyers_needed,
  })
}

export query one(_: Staff, db: State, id: MatterId) -> MatterFile {
  saved = find(db, id)
  lawyers = roster.practicing(db)
  closed_to = lawyers.count(lawyer => db.is_walled(lawyer.id, id))
  MatterFile {
    label: labels.matter(db, id),
    details: Details.of(saved),
    team_size: roster.team(db, id).size,
    available: lawyers.size - closed_to,
    closed_to,
  }
}

export mutation add(_: Staff, edit db: State, details: Details) -> MatterId {
  Details { title, client, lawyers_needed } = details
  id = first_number + db.matters.size()
  db.matters.insert(id, Matter { title, client, lawyers_needed })
  id
}

export mutation update(_: Staff, edit db: State, id: MatterId, change: Edit<Details>) -> Details {
  Details { title, client, lawyers_needed } = change.over(Details.of(find(db, id)))
  edited = Matter { title, client, lawyers_needed }
  db.matters.put(id, edited)
  Details.of(edited)
}
