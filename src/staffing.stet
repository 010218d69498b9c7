// Assigning lawyers to matters, and withdrawing them.
import calls { Seen }
import codec
import fields
import json
import sha256
import server/backend { Staff, Tx }
import ./labels { PersonLabel }
import ./matters
import ./preview { Preview }
import ./roster
import ./rows { Assignment, MatterId }
import ./state { Standing, State }

// `would_close` counts matters, and is none for someone who can't be assigned.
pub data Candidate { lawyer: PersonLabel, standing: Standing, workload: Int, would_close: Int? }

pub Candidate is fields.Fields

// Those who would give up the least come first, and the least busy of those.
export query candidates(_: Staff, db: State, id: MatterId) -> List<Candidate> {
  _ = matters.find(db, id)
  listed = roster.practicing(db).map(lawyer => candidate(db, lawyer, id))
  listed.sorted_by(it => (it.would_close is none, it.would_close else 0, it.workload))
}

fn candidate(db: State, lawyer: PersonLabel, id: MatterId) -> Candidate {
  standing = db.standing(lawyer.id, id)
  Candidate {
    lawyer,
    standing,
    workload: roster.workload(db, lawyer.id),
    would_close: if standing is :free | :outside | :left {
      preview.would_close(db, lawyer.id, id).size
    } else {
      none
    },
  }
}

// Stands for a preview that an officer has seen. The page sends this back in its place, since a
// preview names every free lawyer for each opposing matter, and can be too large for a request.
pub data Receipt { lawyer_id: Text, matter_id: MatterId, digest: Text }

fn Receipt.of(shown: Preview) -> Receipt {
  claim result.lawyer_id == shown.lawyer.id and result.matter_id == shown.matter.id
  claim result.digest == codec.hex(sha256.sha256(json.encode(shown)))

  digest = codec.hex(sha256.sha256(json.encode(shown)))
  Receipt { lawyer_id: shown.lawyer.id, matter_id: shown.matter.id, digest }
}

// So two previews have the same receipt only if they're the same, or if SHA-256 collides.
pub proof fn a_digest_covers_the_whole_preview(shown: Preview) {
  claim json.try_decode<Preview>(json.encode(shown)) == some(shown)
}

pub type Proposal = possible(Preview, Receipt) | refused(reason: Text)

export query propose(_: Staff, db: State, id: MatterId, lawyer_id: Text) -> Proposal {
  claim succeeds and (result is :possible(_, _)) == may_be_assigned(db, lawyer_id, id)
  claim if succeeds and result is :possible(shown, receipt) {
    shown.is_right(db, lawyer_id, id) and receipt == Receipt.of(shown)
  }

  shown = checked_preview(db, lawyer_id, id) catch e { return :refused(e.message) }
  receipt = Receipt.of(shown)
  :possible(shown, receipt)
}

pub spec fn may_be_assigned(db: State, lawyer_id: Text, id: MatterId) -> Bool {
  db.matters.row(id)?.is_archived == false
    and db.profiles.row(lawyer_id)?.is_practicing == true
    and not db.is_walled(lawyer_id, id)
    and not db.is_assigned(lawyer_id, id)
}

// Fails, with the reason, if the lawyer can't be assigned.
fn checked_preview(db: State, lawyer_id: Text, id: MatterId) -> Preview {
  claim succeeds == may_be_assigned(db, lawyer_id, id)
  claim if succeeds { result.is_right(db, lawyer_id, id) }

  if matters.find(db, id).is_archived {
    fail calls.invalid("This matter has been archived. Restore it to assign someone.")
  }

  lawyers = roster.practicing(db)
  lawyer = lawyers.first_where(it => it.id == lawyer_id)
    else fail calls.invalid("Only a lawyer who is with the firm can be assigned.")
  if db.is_walled(lawyer_id, id) {
    how = if db.cause_of_wall(lawyer_id, id).has_read_other {
      "read"
    } else {
      "outside knowledge of"
    }

    fail calls.forbidden("This matter is closed to {lawyer.name}, who has {how} the other side.")
  }

  if db.is_assigned(lawyer_id, id) {
    fail calls.invalid("{lawyer.name} is already on this matter.")
  }

  preview.of(db, lawyers, lawyer, id)
}

export mutation assign(_: Staff, edit db: State, edit tx: Tx, seen: Seen<Receipt>) {
  (lawyer_id, id) = (seen.value.lawyer_id, seen.value.matter_id)
  current = Receipt.of(checked_preview(db, lawyer_id, id))
  seen.check_unchanged(
    current,
    "This preview has just changed. Look it over, and then assign again.",
  )
  db.assignments.insert((lawyer_id, id), Assignment(tx.user_id, tx.now))
  if db.has_read(lawyer_id, id) { db.log(tx, :reassigned(lawyer_id, id)) }
}

// An assignment as an officer saw it, when they chose to withdraw it. Whether it had been read
// decides if the lawyer walks away free, so they're stopped if that has changed.
pub data Place { lawyer_id: Text, matter_id: MatterId, assigned_at: Moment, is_read: Bool }

pub fn place(db: State, lawyer_id: Text, id: MatterId) -> Place? {
  saved = try db.assignments.get((lawyer_id, id))
  Place { lawyer_id, matter_id: id, assigned_at: saved.at, is_read: db.has_read(lawyer_id, id) }
}

export mutation withdraw(_: Staff, edit db: State, edit tx: Tx, seen: Seen<Place>) {
  Place { lawyer_id, matter_id, .. } = seen.value
  current =
    place(db, lawyer_id, matter_id) else fail calls.not_found("They've already been withdrawn.")
  if current.is_read and not seen.value.is_read {
    fail calls.invalid(
      "They've just opened the notes. You can still withdraw them, but their walls will stay."
    )
  }

  seen.check_unchanged(current)
  release(edit db, tx, lawyer_id, matter_id)
}

pub fn release(edit db: State, tx: Tx, lawyer_id: Text, id: MatterId) {
  db.assignments.remove((lawyer_id, id))
  if db.has_read(lawyer_id, id) { db.log(tx, :withdrew(lawyer_id, id)) }
}
