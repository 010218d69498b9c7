// When two people's names count as the same. Someone who came back under a new address would have
// none of their walls, and the screens and the audit trail tell people apart only by name.
import unicode

// Two names are the same if they have the same key. Only letters, accents and digits count, since
// one person's spaces, hyphens and apostrophes vary with who types them, and on what.
pub fn key(name: Str) -> Text {
  var kept = ""
  for c in name.chars {
    if unicode.is_word_char(c) and not unicode.is_default_ignorable(c) and not is_apostrophe(c) {
      kept.push_char(c)
    }
  }

  unicode.name_key(unicode.nfkc(kept))
}

// Unicode counts these apostrophes as letters.
fn is_apostrophe(c: Char) -> Bool { c is '\u{2bb}' | '\u{2bc}' }
