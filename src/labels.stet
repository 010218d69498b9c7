// How matters and people are named on a screen.
import fields
import json { Json }
import ./account
import ./rows { MatterId }
import ./state { State }

pub data MatterLabel { key id: MatterId, title: Text, client: Text }

pub MatterLabel is fields.Fields, Json

pub fn matter(db: State, id: MatterId) -> MatterLabel {
  saved = db.matter(id)
  MatterLabel { id, title: saved.title, client: saved.client }
}

pub fn matters(db: State, ids: [MatterId]) -> List<MatterLabel> { ids.map(id => matter(db, id)) }

pub data PersonLabel { key id: Text, name: Text }

pub PersonLabel is fields.Fields, Json

pub fn person(db: State, id: Str) -> PersonLabel {
  PersonLabel { id, name: account.name_of(db, id) }
}
