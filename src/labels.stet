// How a matter is named on a screen.
import fields
import ./rows { MatterId }
import ./state { State }

pub data MatterLabel { key id: MatterId, title: Text, client: Text }

pub MatterLabel is fields.Fields

pub fn matter(db: State, id: MatterId) -> MatterLabel {
  saved = db.matters.get(id) else panic("a matter is never removed")
  MatterLabel { id, title: saved.title, client: saved.client }
}
