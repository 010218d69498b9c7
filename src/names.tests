import server/saved_state
import ./people
import ./roles { Role }
import ./rows { UserName }
import ./state { State }

// What a keyboard, autocorrect or a paste may make of one name.
type Spelling {
  gap: Choice,
  apostrophe: Choice,
  hyphen: Choice,
  ending: Choice,
  first_name: Choice,
  strays: List<(Choice, Choice)>,
  is_shouted: Bool,
}

type Choice = u8

fn pick(options: [Str], choice: Choice) -> Text { options[Int(choice) % options.size] }

const gaps: [Str] = [" ", "  ", "\t", "\n", "\u{a0}", "\u{202f}", "\u{3000}", ""]

const unseen: [Str] = [
  "\u{0}",
  "\u{ad}",
  "\u{200b}",
  "\u{200d}",
  "\u{200e}",
  "\u{202a}",
  "\u{3164}",
  "\u{fe0f}",
  "\u{feff}",
]

fn Spelling.of(self, surname: Str) -> UserName {
  var parts: List<Text> = [
    pick(["Zoë", "Zoe\u{308}", "\u{ff3a}oë"], @first_name),
    pick(gaps, @gap),
    "O",
    pick(["'", "’", "‘", "`", "´", "\u{2bc}", ""], @apostrophe),
    "Neil",
    pick(["-", "\u{2010}", "\u{2011}", "–", " ", " - "], @hyphen),
    surname,
    pick([" Jr", " Jr.", ", Jr.", " Jr "], @ending),
  ]
  for (at, stray) in @strays[..min(@strays.size, 5)] {
    parts.insert(Int(at) % (parts.size + 1), pick(unseen, stray))
  }

  name = parts.join("")
  UserName.of(if @is_shouted { unicode.upper(name) } else { name })
    else panic("that's short enough")
}

fn may_both_join(first: UserName, second: UserName) -> Bool {
  var db = State {}
  tx = saved_state.fake_tx("olga", Moment.epoch(), Role.officer.rank())
  people.enroll(edit db, tx, "first", first)
  people.enroll(edit db, tx, "second", second) catch _ { return false }
  true
}

test "a name gets one account, however it's typed" (one: Spelling, other: Spelling) {
  expect not may_both_join(one.of("Diaz"), other.of("Diaz"))
}

test "names that differ by a letter, an accent or a digit each get an account" (
  one: Spelling,
  other: Spelling,
) {
  for surname in ["Dias", "Diaze", "Díaz", "Diaz 2", "Diaz 李"] {
    expect may_both_join(one.of("Diaz"), other.of(surname))
  }
}

// Every way to write the one letter, with its dot built in, added or left off.
const letter_i: [Str] = [
  "i",
  "I",
  "ı",
  "İ",
  "i\u{307}",
  "I\u{307}",
  "ı\u{307}",
  "\u{ff29}",
  "\u{1d6a4}",
]

// A macron, an acute, a diaeresis, a dot below and an ogonek. The last two are encoded before a
// dot.
const accents: [Str] = ["", "\u{304}", "\u{301}", "\u{308}", "\u{323}", "\u{328}"]

test "two names with an i are the same exactly when its other accents are" {
  var spellings = List<(Str, UserName)>()
  for letter in letter_i {
    for accent in accents {
      typed = "Al{letter}{accent}m"
      for name in [unicode.nfc(typed), unicode.nfd(typed)] {
        spellings.push((accent, UserName.of(name) else never))
      }
    }
  }

  for (accent, name) in spellings {
    for (other_accent, other) in spellings {
      expect (name, other, may_both_join(name, other)) == (name, other, accent != other_accent)
    }
  }
}

test "no letter gets a second account in another case" {
  var missed = ""
  for code in 0..0x20000 {
    letter = Char.of(code) else continue
    if not unicode.is_upper(letter) and not unicode.is_lower(letter) { continue }
    name = UserName.of("Al{letter}m") else never
    for other in [unicode.upper(name), unicode.lower(name)] {
      if may_both_join(name, UserName.of(other) else never) { missed.push_char(letter) }
    }
  }

  expect missed == ""
}

test "a dot on any other letter still tells names apart, even after an i" {
  expect may_both_join("Liza", "Liża") and may_both_join("Aiste", "Aistė")
}
