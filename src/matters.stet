// The firm's matters, as an officer lists them.
import calls { Edit }
import fields
import server/backend { Staff, Tx }
import ./archive { Filing }
import ./labels { MatterLabel }
import ./roster
import ./rows { ClientName, Matter, MatterId, TeamSize, Title }
import ./state { State }

const first_number = 1001

pub data Details { title: Title, client: ClientName, lawyers_needed: TeamSize = 1 }

pub type Status = staffed | short | archived

pub Status is fields.Fields

pub data ListedMatter {
  matter: MatterLabel,
  status: Status,
  team_size: Int,
  lawyers_needed: Int,
  conflicts: Int,
}

pub ListedMatter is fields.Fields

// The counts are of practicing lawyers, and those who are available include the team.
pub data MatterFile {
  label: MatterLabel,
  details: Details,
  filing: Filing,
  team_size: Int,
  available: Int,
  closed_to: Int,
}

fn Details.of(saved: Matter) -> Details {
  Details { title: saved.title, client: saved.client, lawyers_needed: saved.lawyers_needed }
}

pub fn find(db: State, id: MatterId) -> Matter {
  db.matters.get(id) else fail calls.not_found("There's no matter with that number.")
}

// The newest come first.
export query list(_: Staff, db: State) -> List<ListedMatter> {
  db.matters.all().reversed().keys().map(id => listed(db, id))
}

pub fn listed(db: State, id: MatterId) -> ListedMatter {
  Matter { lawyers_needed, is_archived, .. } = db.matter(id)
  team_size = roster.team(db, id).size
  ListedMatter {
    matter: labels.matter(db, id),
    status: if is_archived {
      :archived
    } else if team_size < lawyers_needed {
      :short
    } else {
      :staffed
    },
    team_size,
    lawyers_needed,
    conflicts: db.opponents(id).size,
  }
}

export query one(_: Staff, db: State, id: MatterId) -> MatterFile {
  saved = find(db, id)
  lawyers = roster.practicing(db)
  closed_to = lawyers.count(lawyer => db.is_walled(lawyer.id, id))
  MatterFile {
    label: labels.matter(db, id),
    details: Details.of(saved),
    filing: archive.filing(db, id),
    team_size: roster.team(db, id).size,
    available: lawyers.size - closed_to,
    closed_to,
  }
}

export mutation add(_: Staff, edit db: State, edit tx: Tx, details: Details) -> MatterId {
  Details { title, client, lawyers_needed } = details
  id = first_number + db.matters.size()
  db.matters.insert(id, Matter { title, client, lawyers_needed })
  db.log(tx, :listed(id))
  id
}

export mutation update(
  _: Staff,
  edit db: State,
  edit tx: Tx,
  id: MatterId,
  change: Edit<Details>,
) -> Details {
  saved = find(db, id)
  Details { title, client, lawyers_needed } = change.over(Details.of(saved))
  edited = Matter { ..saved, title, client, lawyers_needed }
  db.matters.put(id, edited)
  if title != saved.title or client != saved.client {
    db.log(tx, :renamed(id, saved.title, saved.client))
  }

  Details.of(edited)
}
