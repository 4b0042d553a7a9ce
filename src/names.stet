// When two markers, or two cores, count as having the same name.
import unicode

// Names that read the same have the same key. One that's pasted from a paper often has spaces and
// hyphens of other kinds, or characters that don't show.
pub fn key(name: Str) -> Text {
  var shown = ""
  for character in name.chars {
    if unicode.is_default_ignorable(character) { continue }
    shown.push_char(if character is '\u{2010}' | '\u{2011}' { '-' } else { character })
  }

  unicode.name_key(unicode.words(shown).join(" "))
}
