// When two names count as the same, and how names are sorted.
import unicode
import extra/text_order

// Names that read the same have the same key. One that's pasted from a paper often has spaces and
// hyphens of other kinds, or characters that don't show.
pub fn key(name: Str) -> Text {
  var shown = ""
  for character in name.chars {
    if unicode.is_default_ignorable(character) { continue }
    shown.push_char(if character is '\u{2010}' | '\u{2011}' { '-' } else { character })
  }

  unicode.name_key(unicode.words(shown).join(" "))
}

// What to sort names by, so that "Core 2" comes before "Core 10". The tables sort in this way too.
pub fn order(name: Str) -> Text { text_order.sort_key(key(name)) }

expect order("Core 2") < order(" core\u{a0} 10") and order("S\u{ad}10") < order("S100")
