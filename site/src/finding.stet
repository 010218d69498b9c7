// What a search finds, outside the data tables.
import text_search
import unicode

// Whether each word of the search is in the text, in any order, ignoring case and accents.
pub fn has_words(text: Str, search: Str) -> Bool {
  unicode.words(search).all(word => text_search.contains(text, word))
}
