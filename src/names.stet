// When two people's names count as the same. Someone who came back under a new address would have
// none of their walls, and the screens and the audit trail tell people apart only by name.
import unicode

// Two names are the same if they have the same key.
pub fn key(name: Str) -> Text { unicode.name_key(name) }
