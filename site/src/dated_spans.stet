// A depth or a slice with its age, as a table or a download shows it.
import fields
import ../../share/age_model { AgeModel, Level }
import ../../share/spans { Span }

// `id` tells the rows of a list apart: it's a saved sample's label, or a typed line's number.
// `basis` says what the age rests on, or else why there's none.
pub data DatedSpan<Id> { id: Id, depth: Text, age: Int?, basis: Text }

pub DatedSpan<Id: fields.Fields> is fields.Fields

pub fn date<Id: Equal>(model: AgeModel, take id: Id, span: Span) -> DatedSpan<Id> {
  claim result.id == id and is_dated_at(model, span, result)

  middle = span.middle()
  DatedSpan { id, depth: span.text(), age: model.age_at(middle), basis: basis(model, middle) }
}

// The row has the model's own age, or lack of one, for the middle of the span that it shows.
pub spec fn is_dated_at<Id>(model: AgeModel, span: Span, row: DatedSpan<Id>) -> Bool {
  row.depth == span.text() and row.age == model.age_at(span.middle()).map(age => Int(age))
}

fn basis(model: AgeModel, depth: Level) -> Text {
  markers = model.basis_at(depth)
  if not markers.is_empty() { return markers.map(tie => tie.name).join(" to ") }
  top = model.ties.first() else return "This core has no markers"
  if depth < top.level() { "Above the top marker" } else { "Below the bottom marker" }
}
