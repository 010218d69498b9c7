import server/saved_state
import ./people
import ./roles { Role }
import ./rows { UserName }
import ./state { State }

// What a keyboard, autocorrect or a paste may make of one name.
type Spelling {
  gap: Choice,
  apostrophe: Choice,
  hyphen: Choice,
  ending: Choice,
  first_name: Choice,
  strays: List<(Choice, Choice)>,
  is_shouted: Bool,
}

type Choice = u8

fn pick(options: [Str], choice: Choice) -> Text { options[Int(choice) % options.size] }

const gaps: [Str] = [" ", "  ", "\t", "\n", "\u{a0}", "\u{202f}", "\u{3000}", ""]

const unseen: [Str] = [
  "\u{0}",
  "\u{ad}",
  "\u{200b}",
  "\u{200d}",
  "\u{200e}",
  "\u{202a}",
  "\u{3164}",
  "\u{fe0f}",
  "\u{feff}",
]

fn Spelling.of(self, surname: Str) -> UserName {
  var parts: List<Text> = [
    pick(["Zoë", "Zoe\u{308}", "\u{ff3a}oë"], @first_name),
    pick(gaps, @gap),
    "O",
    pick(["'", "’", "‘", "`", "´", "\u{2bc}", ""], @apostrophe),
    "Neil",
    pick(["-", "\u{2010}", "\u{2011}", "–", " ", " - "], @hyphen),
    surname,
    pick([" Jr", " Jr.", ", Jr.", " Jr "], @ending),
  ]
  for (at, stray) in @strays[..min(@strays.size, 5)] {
    parts.insert(Int(at) % (parts.size + 1), pick(unseen, stray))
  }

  name = parts.join("")
  UserName.of(if @is_shouted { unicode.upper(name) } else { name })
    else panic("that's short enough")
}

fn may_both_join(first: UserName, second: UserName) -> Bool {
  var db = State {}
  tx = saved_state.fake_tx("olga", Moment.epoch(), Role.officer.rank())
  people.enroll(edit db, tx, "first", first)
  people.enroll(edit db, tx, "second", second) catch _ { return false }
  true
}

test "a name gets one account, however it's typed" (one: Spelling, other: Spelling) {
  expect not may_both_join(one.of("Diaz"), other.of("Diaz"))
}

test "names that differ by a letter, an accent or a digit each get an account" (
  one: Spelling,
  other: Spelling,
) {
  for surname in ["Dias", "Diaze", "Díaz", "Diaz 2", "Diaz 李"] {
    expect may_both_join(one.of("Diaz"), other.of(surname))
  }
}
