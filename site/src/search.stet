// How a search treats spaces. Those around its text don't count, and a run of any kind is one.
import text_search
import unicode
import extra/data_table { Query }

// Case and accents don't count either.
pub fn finds(typed: Str, name: Str) -> Bool {
  text_search.contains(single_spaced(name), single_spaced(typed))
}

fn single_spaced(text: Str) -> Text { unicode.words(text).join(" ") }

// A table looks for each word by itself, but takes a thin space and the like for part of a word.
// The spaces are all kept, since this is also what its search box shows.
pub fn with_plain_spaces(query: Query) -> Query {
  var search = ""
  for character in query.search.chars {
    search.push_char(if character.is_space() { ' ' } else { character })
  }

  Query { ..query, search }
}
