// The lawyers whom the firm can assign today. A query can't read the accounts, so each person's row
// says whether they're one, and people.stet refreshes that whenever it changes an account.
import extra/text_order
import server/backend { Tx }
import ./labels { Lawyer }
import ./roles { Role }
import ./state { State }

// Someone who has been invited counts, so that their work can be ready when they arrive.
pub fn refresh(edit db: State, tx: Tx, id: Text) {
  is_practicing =
    tx.members.get(id) is some(member) and member.role == Role.lawyer.rank() and not member.disabled
  _ = db.profiles.update(id, profile => { profile.is_practicing = is_practicing })
}

pub fn is_practicing(db: State, id: Text) -> Bool { db.profiles.get(id)?.is_practicing else false }

// Everyone who has an account, in order of name.
pub fn everyone(db: State) -> List<Lawyer> {
  var people = db.profiles.all().keys().map(id => labels.lawyer(db, id))
  text_order.sort_by(edit people, person => person.name)
  people
}

pub fn practicing(db: State) -> List<Lawyer> { everyone(db).filter(it => is_practicing(db, it.id)) }
