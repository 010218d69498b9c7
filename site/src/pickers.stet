// Searching for something in a dialog, and choosing it.
import widgets/combobox { Listbox }
import ../../src/labels { MatterLabel }
import ../../src/people { Person }
import ./finding { has_words }
import ./wording

const max_suggestions = 50

pub view MatterPicker(label: Str, matters: [MatterLabel], on.pick: MatterLabel, on.close) {
  var search = ""
  live matches = matters.filter(it => has_words("{it.title} {it.client} {it.id}", @search))

  <Picker
    label={label}
    placeholder="Search by title, client or number"
    search={edit @search}
    matches={@matches}
    on.pick={on.pick(value)}
    on.close={on.close()}
  >
    view row(matter) {
      <span class="two-lines">{matter.title} <small>{wording.reference(matter)}</small></span>
    }
  </Picker>
}

pub view PersonPicker(people: [Person], on.pick: Person, on.close) {
  var search = ""
  live matches = people.filter(it => has_words("{it.name} {it.email}", @search))

  <Picker
    label="Person"
    placeholder="Search by name or email"
    search={edit @search}
    matches={@matches}
    on.pick={on.pick(value)}
    on.close={on.close()}
  >
    view row(person) {
      <span class="two-lines">
        "{person.name} "
        <small>
          "{wording.role(person.role)} · {person.email}"
          if person.is_disabled { " · Disabled" } else if person.is_invited { " · Invited" }
        </small>
      </span>
    }
  </Picker>
}

view Picker<T: Copy + Equal + Owned>(
  label: Str,
  placeholder: Str,
  edit search: Text,
  matches: [T],
  row: view(T),
  on.pick: T,
  on.close,
) {
  live hidden = matches.size - max_suggestions
  live list = combobox.choices(
    matches[..min(matches.size, max_suggestions)],
    mode: :always_open,
    on.pick: on.pick(value),
  )

  // Stet warns of lost typing when a field goes, unless its type is "search". Combobox can't be
  // given that type, so this field takes its place.
  <input
    type="search"
    role="combobox"
    aria-label={label}
    placeholder={placeholder}
    autocomplete="off"
    autofocus
    aria-autocomplete="list"
    aria-expanded={@list.is_showing}
    aria-controls={@list.id}
    aria-activedescendant={@list.active_id}
    value={edit @search}
    on.input={@list.start_over()}
    on.keydown={_ = @list.press(event)}
    // The browser would only clear the search.
    on.keydown.escape={on.close()}
  />
  <Listbox list={@list} no_options={if @search.is_empty() { "" } else { "No matches" }} row={row}/>
  if @hidden > 0 {
    <p id="more-matches" class="muted" role="status">
      <span>"{@hidden.with_noun("more matches", "more match")}."</span>
      " Keep typing to narrow the list."
    </p>
  }
}
