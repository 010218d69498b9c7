// Small pieces that several screens draw.
import avatar { Avatar }
import fields
import icons { Icon }
import extra/data_table
import ../../src/labels { MatterLabel, PersonLabel }
import ../../src/state { Standing }
import ./wording

pub view MatterName(matter: MatterLabel) {
  <span class="two-lines">
    <b>{matter.title}</b> " " <small>{wording.reference(matter)}</small>
  </span>
}

// Whether a list names the person or the matter in each row. Its screen is about the other.
pub type Subject = person | matter

// A row of such a list. `details` go under the name, and the children at the row's end.
pub view SubjectRow(
  subject: Subject,
  person: PersonLabel,
  matter: MatterLabel,
  details: view(),
  children: view(),
) {
  <li>
    if subject is :person { <Avatar name={person.name}/> }
    <div>
      match subject {
        :person => <a href="/people/{person.id}"><b>{person.name}</b></a>
        :matter => <a href="/matters/{matter.id}"><b>{matter.title}</b> " · {matter.client}"</a>
      }
      details()
    </div>
    children()
  </li>
}

// A line of a `<dl class="name-groups">`. It's left out if there's nobody in it.
pub view NameGroup(label: Str, people: [PersonLabel], ...dd) {
  if not people.is_empty() {
    <dt>{label}</dt>
    <dd ...>
      for person in people { <span class="name-tag">{person.name}</span> }
    </dd>
  }
}

// This takes the place of DataTable, whose search the browser would keep. The toolbar's field can't
// be given attributes, so it gets `autocomplete` from a form.
pub view SearchableTable<T: fields.Fields + Owned + Copy>(
  table: data_table.table<T>,
  label: Str,
  empty: Str = "",
  cell: view(T, Text),
) {
  <div class="stack">
    <form role="search" autocomplete="off" on.submit={}><data_table.Toolbar table={table}/></form>
    <data_table.Table table={table} label={label} empty={empty} cell={cell}/>
    <data_table.Footer table={table}/>
  </div>
}

pub view StandingBadge(standing: Standing) {
  <span class="badge {tone(standing)}">
    match standing {
      :free => <Icon name={icons.check}/>
      :outside => <Icon name={icons.ear}/>
      :assigned => <Icon name={icons.mail}/>
      :working => <Icon name={icons.book_open}/>
      :left => <Icon name={icons.history}/>
      :walled => <Icon name={icons.brick_wall}/>
      :blocked => <Icon name={icons.ban}/>
    }
    {wording.standing(standing)}
  </span>
}

table tone(standing: Standing) -> Literal {
  :free or :outside or :left => ""
  :assigned                  => "warning"
  :working                   => "success"
  :walled                    => "primary"
  :blocked                   => "danger"
}
