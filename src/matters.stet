// The firm's matters, as an officer lists them.
import fields
import server/backend { Staff }
import ./labels { MatterLabel }
import ./rows { ClientName, Matter, MatterId, TeamSize, Title }
import ./state { State }

const first_number = 1001

pub data Details { title: Title, client: ClientName, lawyers_needed: TeamSize = 1 }

pub data ListedMatter { matter: MatterLabel, lawyers_needed: Int }

pub ListedMatter is fields.Fields

// The newest come first.
export query list(_: Staff, db: State) -> List<ListedMatter> {
  db.matters.all().reversed().to_list().map(((id, saved)) => ListedMatter {
    matter: labels.matter(db, id),
    lawyers_needed: saved.lawyers_needed,
  })
}

export mutation add(_: Staff, edit db: State, details: Details) -> MatterId {
  Details { title, client, lawyers_needed } = details
  id = first_number + db.matters.size()
  db.matters.insert(id, Matter { title, client, lawyers_needed })
  id
}
