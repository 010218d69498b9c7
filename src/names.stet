// When two people's names count as the same. Someone who came back under a new address would have
// none of their walls, and the screens and the audit trail tell people apart only by name.
import unicode

// Two names are the same if they have the same key. Only letters, accents and digits count, since
// one person's spaces, hyphens and apostrophes vary with who types them, and on what.
pub fn key(name: Str) -> Text {
  var kept = ""
  for c in name.chars {
    if unicode.is_word_char(c) and not unicode.is_default_ignorable(c) and not is_apostrophe(c) {
      kept.push_char(c)
    }
  }

  // This takes each letter apart from its accents, and ŉ from its apostrophe.
  with_one_i(unicode.nfd(unicode.name_key(unicode.nfkc(kept))).replace("\u{2bc}", ""))
}

// Turkish pairs I with ı and İ with i, where other languages pair I with i, so all four count as
// one. `folded` is in lower case, and an i's dot may come after another of its accents.
fn with_one_i(folded: Str) -> Text {
  var kept = "", is_on_i = false
  for c in folded.replace("ı", "i").chars {
    if unicode.mark_category(c) is none { is_on_i = c == 'i' }
    if not (is_on_i and c == dot_above) { kept.push_char(c) }
  }

  kept
}

const dot_above: Char = '\u{307}'

// Unicode counts these apostrophes as letters.
fn is_apostrophe(c: Char) -> Bool { c is '\u{2bb}' | '\u{2bc}' }
