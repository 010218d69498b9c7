// The rows that the server saves. A form shows the message that follows each `where`.
import time
import server/store

pub type UserName = Text
  where not it.is_blank() and it.char_count() <= 100, "Enter a name of up to 100 characters."

// `is_practicing` means that they're a lawyer, and their account is enabled.
pub data Profile { name: UserName, is_practicing: Bool = false }

// A matter is known by its number, which people also quote to each other.
pub type MatterId = Int

pub type Title = Text
  where not it.is_blank() and it.char_count() <= 120, "Enter a title of up to 120 characters."

pub type ClientName = Text
  where not it.is_blank() and it.char_count() <= 100, "Enter a client of up to 100 characters."

pub type TeamSize = Int where 1 <= it <= 99, "Enter a number from 1 to 99."

pub data Matter {
  title: Title,
  client: ClientName,
  lawyers_needed: TeamSize,
  is_archived: Bool = false,
}

pub type Reason = Text
  where not it.is_blank() and it.char_count() <= 300, "Give a reason of up to 300 characters."

// Two matters that oppose each other. Their order means nothing.
pub type Sides = (MatterId, MatterId)

pub data Conflict { reason: Reason, officer_id: Text, at: Moment }

// A person's account, and a matter.
pub type Seat = (Text, MatterId)

// Its fields are readonly so that main.stet can say which code may make one.
pub type Assignment { pub readonly officer_id: Text, pub readonly at: Moment }

pub Assignment is store.Row

pub fn Assignment.new(officer_id: Str, at: Moment) -> Assignment { Assignment { officer_id, at } }

// The first time that a lawyer opened a matter's notes.
pub data Reading { at: Moment }

// An officer's word that someone has known a matter's secrets since `day`, which began at
// `starts_at` in that officer's time zone. `at` is when it was recorded.
pub data OutsideRecord {
  day: time.Date,
  starts_at: Moment,
  reason: Reason,
  officer_id: Text,
  at: Moment,
}

// What one person knows of one matter from outside the app. `superseded` has the records that were
// made before the one that starts earliest, in the order that they were made.
pub data OutsideKnowledge { earliest: OutsideRecord, superseded: List<OutsideRecord> = [] }

pub fn OutsideKnowledge.records(self) -> List<OutsideRecord> { @superseded + [copy @earliest] }

// When someone acknowledged that they won't share their outside knowledge of a matter.
pub data Acknowledgment { at: Moment }

pub type NoteText = Text
  where not it.is_blank() and it.char_count() <= 10_000, "Write a note of up to 10,000 characters."

// The matter, the note's id and its author. Rules can read a key, though the row is private.
pub type NoteKey = (MatterId, Text, Text)

// `saved_at` is when it was written or last edited. Older releases didn't keep that.
pub data Note { text: NoteText, at: Moment, is_edited: Bool = false, saved_at: Moment? = none }

// There's no event for an assignment that's still unread, since that has to leave no mark. One
// about an account has the person's name, since a canceled invitation takes their profile with it.
// Anyone can be blocked, but that entry's `lawyer_id` is saved, so it keeps its name.
pub type Event =
  | listed(id: MatterId)
  | renamed(id: MatterId, old_title: Text, old_client: Text)
  | archived(id: MatterId)
  | restored(id: MatterId)
  | recorded(sides: Sides, reason: Text)
  | retracted(sides: Sides)
  | blocked(lawyer_id: Text, sides: Sides)
  | opened(id: MatterId, assigned_by: Text)
  | withdrew(lawyer_id: Text, id: MatterId)
  | reassigned(lawyer_id: Text, id: MatterId)
  | invited(account_id: Text, name: Text, email: Text, rank: Int)
  | canceled(account_id: Text, name: Text, email: Text)
  | changed_role(account_id: Text, name: Text, old_rank: Int, rank: Int)
  | disabled(account_id: Text, name: Text)
  | enabled(account_id: Text, name: Text)
  | knew_outside(person_id: Text, id: MatterId, day: time.Date, reason: Text)
  | acknowledged(id: MatterId)

pub data Entry { at: Moment, actor_id: Text, event: Event }
