// How a search treats spaces. Those around its text don't count, and a run of any kind is one.
import fields
import text_search
import unicode
import extra/data_table { Column, Query }

// Case and accents don't count either.
pub fn finds(typed: Str, name: Str) -> Bool {
  text_search.contains(single_spaced(name), single_spaced(typed))
}

fn single_spaced(text: Str) -> Text { unicode.words(text).join(" ") }

// The state of a table that has a search box. It's a data_table's, whose search follows this file.
pub helper searchable<T: fields.Fields + Owned + Copy>(
  rows: List<T>?,
  id_of: fn(T) -> Text,
  columns: [Column],
  default_sort: Str = "",
) {
  var query = Query {}
  pub live table = data_table.table(
    rows,
    id_of,
    columns,
    @query,
    default_sort: default_sort,
    on.query: @query = with_plain_spaces(value),
  )
}

// A table looks for each word by itself, but takes a thin space and the like for part of a word.
// The spaces are all kept, since this is also what its search box shows.
fn with_plain_spaces(query: Query) -> Query {
  var search = ""
  for character in query.search.chars {
    search.push_char(if character.is_space() { ' ' } else { character })
  }

  Query { ..query, search }
}
