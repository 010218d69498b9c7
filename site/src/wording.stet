// The words that several screens use for the same thing.
import locale
import time
import ../../share/cause { Cause }
import ../../src/labels { MatterLabel, PersonLabel }
import ../../src/roles { Role }
import ../../src/state { Standing }

pub table role(role: Role) -> Str {
  :lawyer  => "Lawyer"
  :officer => "Conflicts officer"
  :admin   => "Admin"
}

pub table powers(role: Role) -> Str {
  :lawyer  => "A lawyer can be assigned to matters, and open their notes."
  :officer => "A conflicts officer staffs every matter, and can't open any notes."
  :admin   => "An admin is a conflicts officer who can also demote or disable anyone, including you."
}

pub fn reference(matter: MatterLabel) -> Text { "{matter.client} · No. {matter.id}" }

pub table standing(standing: Standing) -> Str {
  :free     => "Available"
  :outside  => "Outside knowledge"
  :assigned => "Not yet opened"
  :working  => "Opened"
  :left     => "Read, then left"
  :walled   => "Walled off"
  :blocked  => "Blocked"
}

// Gives "Ann, Bo and Cy".
pub fn series(items: [Text]) -> Text {
  last = items.last() else return ""
  if items.size == 1 { last } else { "{items[..items.size - 1].join(", ")} and {last}" }
}

expect series([]) == "" and series(["Ann"]) == "Ann"
expect series(["Ann", "Bo", "Cy"]) == "Ann, Bo and Cy"

pub fn names(people: [PersonLabel]) -> Text { series(people.map(it => it.name)) }

pub fn titles(matters: [MatterLabel]) -> Text { series(matters.map(it => "“{it.title}”")) }

// Why a matter is closed to someone, to follow "You've" or "They've". It's empty if it isn't.
pub fn grounds(read: [MatterLabel], outside: [MatterLabel]) -> Text {
  var parts = List<Text>()
  if not read.is_empty() { parts.push("read {titles(read)}") }
  if not outside.is_empty() { parts.push("had outside knowledge of {titles(outside)}") }
  parts.join(", and ")
}

// Takes these fields of a Brief or a Tie whose matter is closed.
pub fn cause_of(
  standing: Standing,
  read_at: Moment?,
  read_against: [MatterLabel],
  outside_against: [MatterLabel],
) -> Cause {
  cause.of(
    is_blocked: standing is :blocked,
    read_this: read_at is not none,
    read_other: not read_against.is_empty(),
    outside_other: not outside_against.is_empty(),
  )
}

pub fn day(at: Moment) -> Text { locale.date(locale.local_date(at) else time.date(at)) }
