// Where a sample was taken: at one depth, or as a slice between two.
import unicode
import ./age_model { FineCentimeters, Level }

pub type SampleCentimeters = Decimal(2)
pub type SampleDepth = SampleCentimeters where 0 <= it <= 100_000

// At a single depth, the two are equal.
pub data Span { top: SampleDepth, bottom: SampleDepth } where top <= bottom

// This is where it's dated.
pub fn Span.middle(self) -> Level {
  claim result.units - 10 * @top.units == 10 * @bottom.units - result.units

  Level(FineCentimeters.units(5 * (@top.units + @bottom.units)))
}

// `read_span` reads this back.
pub fn Span.text(self) -> Text {
  if @top == @bottom { depth_text(@top) } else { "{depth_text(@top)}–{depth_text(@bottom)}" }
}

// With one decimal, as a marker's depth has, unless it needs two.
pub fn depth_text(depth: SampleDepth) -> Text {
  text = "{depth}"
  text.strip_suffix("0") else text
}

pub table Misreading | reason: Str {
  not_a_depth        | "Give a depth such as 20.25 or a slice such as 60-61, from 0 to 100,000 cm and to two decimals."
  upside_down        | "A slice's top comes first, and has to be above its bottom."
}

// A comma isn't read, since it could mean a decimal point, thousands or another depth. Nor is a
// tab, since 20 with -28 in the next column would pass for a slice.
pub fn read_span(text: Str) -> Span fails Misreading {
  if read_depth(text) is some(depth) { return Span { top: depth, bottom: depth } }
  if text.has('\t') { fail Misreading.not_a_depth }
  plain = text.replace("–", "-")
  (first, some(second)) = plain.cut('-') else fail Misreading.not_a_depth
  (some(top), some(bottom)) =
    (read_depth(first), read_depth(second)) else fail Misreading.not_a_depth
  if top >= bottom { fail Misreading.upside_down }
  Span { top, bottom }
}

fn read_depth(text: Str) -> SampleDepth? {
  SampleDepth.of(try SampleCentimeters.read(unicode.trim(text)))
}
