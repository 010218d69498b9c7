// How matters and lawyers are named on a screen.
import fields
import json { Json }
import ./account
import ./rows { MatterId }
import ./state { State }

pub data MatterLabel { key id: MatterId, title: Text, client: Text }

pub MatterLabel is fields.Fields, Json

pub fn matter(db: State, id: MatterId) -> MatterLabel {
  saved = db.matter(id)
  MatterLabel { id, title: saved.title, client: saved.client }
}

pub fn matters(db: State, ids: [MatterId]) -> List<MatterLabel> { ids.map(id => matter(db, id)) }

pub data Lawyer { key id: Text, name: Text }

pub Lawyer is fields.Fields, Json

pub fn lawyer(db: State, id: Str) -> Lawyer { Lawyer { id, name: account.name_of(db, id) } }
