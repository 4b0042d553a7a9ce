// When a name can be read, when two count as the same, and how names are sorted.
import unicode
import extra/text_order

// Whether any character shows. `is_blank` misses a direction mark, a soft hyphen and the like.
// Older data may have such text, so this is asked of what's new, and isn't part of a saved type.
pub fn is_readable(text: Str) -> Bool {
  for character in text.chars {
    is_control = character is '\u{0}'..='\u{1f}' | '\u{7f}'..='\u{9f}'
    if not (is_control or character.is_space() or unicode.is_default_ignorable(character)) {
      return true
    }
  }

  false
}

// Names that read the same have the same key. One that's pasted from a paper often has spaces and
// hyphens of other kinds, or characters that don't show.
pub fn key(name: Str) -> Text {
  var shown = ""
  for character in name.chars {
    if unicode.is_default_ignorable(character) { continue }
    shown.push_char(if character is '\u{2010}' | '\u{2011}' { '-' } else { character })
  }

  unicode.name_key(unicode.words(shown).join(" "))
}

// What to sort names by, so that "Core 2" comes before "Core 10". A table whose columns can
// be sorted, as on the Cores screen, doesn't use this. It goes by each name as it was typed, so
// there a stray space or a no-break hyphen counts.
pub fn order(name: Str) -> Text { text_order.sort_key(key(name)) }

expect order("Core 2") < order(" core\u{a0} 10") and order("S\u{ad}10") < order("S100")

test "text can be read just if it has more than spaces, controls and ignorable characters" {
  for code in 0..=0x10_ffff {
    character = Char.of(u32(code)) else continue
    is_unseen = unicode.category(character).label is "Cc" | "Zs" | "Zl" | "Zp"
      or unicode.is_default_ignorable(character)
    expect is_readable(" {character}\u{200e}") == not is_unseen
  }
}
