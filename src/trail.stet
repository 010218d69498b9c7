// The audit trail, put into words for officers.
import csv
import fields
import text_search
import time
import extra/data_table { Query, ServerPage }
import server/backend { Staff }
import server/http
import server/sheets
import ./account { name_of }
import ./roles { Role }
import ./rows { Entry, Event, MatterId }
import ./state { State, database }

pub data Line { number: Int, at: Moment, actor: Text, text: Text, is_alarming: Bool }

pub Line is fields.Fields

// The newest come first. With a `matter_id`, this is that matter's history. Only a search has to
// put the whole trail into words.
export query page(
  _: Staff,
  db: State,
  query: Query,
  matter_id: MatterId? = none,
) -> ServerPage<Line> {
  words = query.search_words()
  var numbers = db.trail.all().reversed().keys()
  if matter_id is some(id) {
    numbers.retain(number => is_about(entry(db, number).event, id))
  }

  if not words.is_empty() { numbers.retain(number => line(db, number).has_all(words)) }
  found = query.page_of(numbers)
  ServerPage {
    rows: found.rows.map(number => line(db, number)),
    total: found.total,
    query: found.query,
  }
}

pub fn latest(db: State, count: Int) -> List<Line> {
  db.trail.all().reversed().limit(count).keys().map(number => line(db, number))
}

pub fn download(_: Staff, request: http.Request) -> http.Response {
  database.read(request, db => {
    var sheet = csv.Writer.for_people(',', [:words, :words, :words])
    sheet.write_row(["When", "Who", "What"])
    for number in db.trail.all().keys() {
      Line { at, actor, text, .. } = line(db, number)
      sheet.write_row(["{at}", actor, text])
    }

    sheets.download("audit-trail.csv", sheet)
  })
}

fn Line.has_all(self, words: [Text]) -> Bool {
  folded = text_search.fold("{@actor} {@text}")
  words.all(word => folded.contains(word))
}

fn entry(db: State, number: Int) -> Entry {
  db.trail.get(number) else panic("the trail has no gaps")
}

fn is_about(event: Event, matter_id: MatterId) -> Bool {
  match event {
    :listed(id) | :renamed(id, _, _) | :archived(id) | :restored(id) => id == matter_id
    :opened(id, _) | :withdrew(_, id) | :reassigned(_, id) => id == matter_id
    :knew_outside(_, id, _, _) | :acknowledged(id) => id == matter_id
    :recorded(sides, _) | :retracted(sides) | :blocked(_, sides) =>
      sides.0 == matter_id or sides.1 == matter_id
    :invited(_, _, _, _) | :canceled(_, _, _) | :changed_role(_, _, _, _) => false
    :disabled(_, _) | :enabled(_, _) => false
  }
}

fn line(db: State, number: Int) -> Line {
  Entry { at, actor_id, event } = entry(db, number)
  Line {
    number,
    at,
    actor: name_of(db, actor_id),
    text: describe(db, event),
    is_alarming: event is :blocked(_, _),
  }
}

fn describe(db: State, event: Event) -> Text {
  match event {
    :listed(id) => "Listed {cite(db, id)}"
    :renamed(id, title, client) => "Renamed {cite(db, id)}, which was “{title}” for {client}"
    :archived(id) => "Archived {cite(db, id)}"
    :restored(id) => "Restored {cite(db, id)}"
    :recorded((one, other), reason) =>
      "Recorded that {cite(db, one)} opposes {cite(db, other)}: {reason}"
    :retracted((one, other)) =>
      "Retracted the conflict between {cite(db, one)} and {cite(db, other)}"
    :blocked(person_id, (one, other)) =>
      "Blocked {name_of(db, person_id)}, who {how_known(db, person_id, one, other)}"
    :knew_outside(person_id, id, day, reason) => "Recorded that {name_of(db, person_id)} has had outside knowledge of {cite(db, id)} since {in_words(day)}: {reason}"
    :acknowledged(id) => "Acknowledged that they won't share what they know of {cite(db, id)}"
    :opened(id, officer_id) => "Opened {cite(db, id)}, as assigned by {name_of(db, officer_id)}"
    :withdrew(lawyer_id, id) => "Withdrew {name_of(db, lawyer_id)} from {cite(db, id)}"
    :reassigned(lawyer_id, id) => "Put {name_of(db, lawyer_id)} back on {cite(db, id)}"
    :invited(_, name, email, rank) => "Invited {name} ({email}) as {if rank == Role.admin.rank() { "an" } else { "a" }} {noun(rank)}"
    :canceled(_, name, email) => "Canceled the invitation of {name} ({email})"
    :changed_role(_, name, old_rank, rank) =>
      "Changed {name}'s role from {noun(old_rank)} to {noun(rank)}"
    :disabled(_, name) => "Disabled {name}"
    :enabled(_, name) => "Enabled {name}"
  }
}

// Someone who is blocked can never open either side, so these words never change.
fn how_known(db: State, person_id: Text, one: MatterId, other: MatterId) -> Text {
  match (db.has_read(person_id, one), db.has_read(person_id, other)) {
    (true, true) => "had read both {cite(db, one)} and {cite(db, other)}"
    (true, false) => "had read {cite(db, one)} and had outside knowledge of {cite(db, other)}"
    (false, true) => "had read {cite(db, other)} and had outside knowledge of {cite(db, one)}"
    (false, false) => "had outside knowledge of both {cite(db, one)} and {cite(db, other)}"
  }
}

fn in_words(day: time.Date) -> Text { "{time.month_names[day.month - 1]} {day.day}, {day.year}" }

fn noun(rank: Int) -> Str {
  match roles.with_rank(rank) {
    :lawyer => "lawyer"
    :officer => "conflicts officer"
    :admin => "admin"
  }
}

fn cite(db: State, id: MatterId) -> Text { "“{db.matter(id).title}” ({id})" }
