// Dates a list of sample depths, such as a column that's pasted from a spreadsheet.
import csv
import fields
import unicode
import ../../share/age_model { AgeModel, Level }
import ../../share/spans { SampleDepth, Span, read_span }

// `basis` says what the age rests on, or else why there's none.
pub data Sample { line: Int, depth: Text, age: Int?, basis: Text }

pub Sample is fields.Fields

// Each line that isn't blank is one depth or slice.
pub fn date_lines(model: AgeModel, text: Str) -> List<Sample> {
  claim result.size == text.lines().count(typed => not typed.is_blank())
  claim every sample in result {
    text.lines().get(sample.line) is some(typed) and match span_in(unicode.trim(typed)) {
      some(span) => is_dated_at(model, span, sample)
      none => sample.age is none
    }
  }

  var samples = List<Sample>()
  for line, typed in text.lines() {
    if typed.is_blank() { continue }
    trimmed = unicode.trim(typed)
    samples.push(match span_in(trimmed) {
      some(span) => date(model, line, span)
      none => Sample { line, depth: trimmed, age: none, basis: "Not a depth such as 12.5 or 60-61" }
    })
  }

  samples
}

// The sample has the model's own age, or lack of one, for the middle of the span that it shows.
spec fn is_dated_at(model: AgeModel, span: Span, sample: Sample) -> Bool {
  sample.depth == span.text() and sample.age == model.age_at(span.middle()).map(age => Int(age))
}

fn span_in(text: Str) -> Span? {
  read_span(text) catch _ { return none }
}

// Every whole centimeter that has an age.
pub fn every_centimeter(model: AgeModel) -> List<Sample> {
  claim every sample in result {
    any span: Span { is_dated_at(model, span, sample) }
  }

  (some(top), some(bottom)) = (model.ties.first(), model.ties.last()) else return []
  var samples = List<Sample>()
  for centimeters in top.depth.to_int(:ceiling)..=bottom.depth.to_int(:floor) {
    depth = SampleDepth(centimeters)
    samples.push(date(model, samples.size, Span { top: depth, bottom: depth }))
  }

  samples
}

fn date(model: AgeModel, line: Int, span: Span) -> Sample {
  claim result.line == line and is_dated_at(model, span, result)

  depth = span.middle()
  Sample { line, depth: span.text(), age: model.age_at(depth), basis: basis(model, depth) }
}

// What the age at this depth rests on, or else why there's none.
pub fn basis(model: AgeModel, depth: Level) -> Text {
  markers = model.basis_at(depth)
  if not markers.is_empty() { return markers.map(tie => tie.name).join(" to ") }
  top = model.ties.first() else return "This core has no markers"
  if depth < top.level() { "Above the top marker" } else { "Below the bottom marker" }
}

// It begins with the mark that Excel needs to read UTF-8.
pub fn as_csv(samples: [Sample]) -> Text {
  var sheet = csv.Writer.for_people(',', [:general, :general, :words])
  sheet.write_row(["depth_cm", "age_years_bp", "basis"])
  for sample in samples {
    sheet.write_row([sample.depth, sample.age.map(age => "{age}") else "", sample.basis])
  }

  "\u{feff}{sheet.take_text()}"
}
