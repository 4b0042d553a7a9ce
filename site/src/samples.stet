// Dates a list of sample depths, such as a column that's pasted from a spreadsheet.
import csv
import fields
import unicode
import ../../share/age_model { AgeModel, Centimeters, Depth }

// `basis` says what the age rests on, or else why there's none.
pub data Sample { line: Int, depth: Text, age: Int?, basis: Text }

pub Sample is fields.Fields

// Each line that isn't blank is one depth. A comma isn't read, since it could mean a decimal point,
// thousands or another depth.
pub fn date_lines(model: AgeModel, text: Str) -> List<Sample> {
  claim result.size == text.lines().count(typed => not typed.is_blank())
  claim every sample in result {
    text.lines().get(sample.line) is some(typed) and match read_depth(unicode.trim(typed)) {
      some(depth) => is_dated_at(model, depth, sample)
      none => sample.age is none
    }
  }

  var samples = List<Sample>()
  for line, typed in text.lines() {
    if typed.is_blank() { continue }
    trimmed = unicode.trim(typed)
    samples.push(match read_depth(trimmed) {
      some(depth) => date(model, line, depth)
      none => Sample { line, depth: trimmed, age: none, basis: "Not a depth such as 12.5" }
    })
  }

  samples
}

// The sample has the model's own age, or lack of one, for the depth that it shows.
spec fn is_dated_at(model: AgeModel, depth: Depth, sample: Sample) -> Bool {
  sample.depth == "{depth}" and sample.age == model.age_at(depth).map(age => Int(age))
}

fn read_depth(text: Str) -> Depth? { Depth.of(try Centimeters.read(text)) }

// Every whole centimeter that has an age.
pub fn every_centimeter(model: AgeModel) -> List<Sample> {
  claim every sample in result {
    any depth: Depth { is_dated_at(model, depth, sample) }
  }

  (some(top), some(bottom)) = (model.ties.first(), model.ties.last()) else return []
  var samples = List<Sample>()
  for centimeters in top.depth.to_int(:ceiling)..=bottom.depth.to_int(:floor) {
    samples.push(date(model, samples.size, Depth(centimeters)))
  }

  samples
}

fn date(model: AgeModel, line: Int, depth: Depth) -> Sample {
  claim result.line == line and is_dated_at(model, depth, result)

  above = model.ties.last_where(tie => tie.depth <= depth)
  below = model.ties.first_where(tie => tie.depth >= depth)
  basis: Text = match (above, below) {
    (none, _) => "Above the top marker"
    (_, none) => "Below the bottom marker"
    (some(upper), some(_)) if upper.depth == depth => upper.name
    (some(upper), some(lower)) => "{upper.name} to {lower.name}"
  }

  Sample { line, depth: "{depth}", age: model.age_at(depth), basis }
}

// It begins with the mark that Excel needs to read UTF-8.
pub fn as_csv(samples: [Sample]) -> Text {
  var sheet = csv.Writer.for_people(',', [:general, :general, :words])
  sheet.write_row(["depth_cm", "age_years_bp", "basis"])
  for sample in samples {
    sheet.write_row([sample.depth, sample.age.map(age => "{age}") else "", sample.basis])
  }

  "\u{feff}{sheet.take_text()}"
}
