// A core's samples, as the list that its owner pastes and edits.
import json { Json }
import unicode
import ./names
import ./spans { Span, read_span }

pub const most_samples = 2_000

pub type Label = Text where 1 <= it.char_count() <= 40

pub data Sample { label: Label, span: Span }

// The whole group may see all of a sample.
pub Sample is Json

// Lines count from 1, and blank ones count too.
pub data BadLine { number: Int, reason: Text }

// Gives the samples by middle depth and then label, so the order of the lines makes no difference.
// Older data may have a label that shows nothing, and one that's in `saved` may stay.
pub fn read_list(text: Str, saved: [Sample] = []) -> List<Sample> fails BadLine {
  claim if succeeds {
    result.all(it => names.is_readable(it.label) or has_label(saved, it.label))
  }

  claim if succeeds {
    result.size <= most_samples and result.all_distinct(sample => names.key(sample.label))
  }

  var samples = List<Sample>(), first_lines = Map<Text, Int>()
  for i, typed in text.lines() {
    invariant samples.size <= most_samples and samples.all_distinct(it => names.key(it.label))
    invariant samples.all(it => first_lines.has(names.key(it.label)))
    invariant samples.all(it => names.is_readable(it.label) or has_label(saved, it.label))

    // Only the end is trimmed, since a tab anywhere else marks a column.
    (line, _) = unicode.split_suffix_where(typed, it => it.is_space() or it == '\u{feff}')
    number = i + 1
    if line.is_empty() { continue }
    if samples.size >= most_samples {
      fail BadLine {
        number,
        reason: "A core can have {most_samples.with_commas()} samples at most.",
      }
    }

    sample = read_line(number, line, saved)
    key = names.key(sample.label)
    if first_lines.get(key) is some(first) {
      fail BadLine { number, reason: "Line {first} already has the label {sample.label}." }
    }

    first_lines[key] = number
    samples.push(sample)
  }

  samples.sorted_by(it => (it.span.middle().units, names.order(it.label), copy it.label))
}

fn read_line(number: Int, line: Str, saved: [Sample]) -> Sample fails BadLine {
  tabbed = line.replace(";", "\t")
  [first, depth] = tabbed.split('\t').list() else fail BadLine { number, reason: layout_rule }
  name = unicode.trim(first)

  // A form's field would turn a carriage return into a new line.
  if name.has('\r') { fail BadLine { number, reason: layout_rule } }

  label = Label.of(name) else fail BadLine { number, reason: label_rule }
  if not names.is_readable(label) and not saved.any(it => it.label == label) {
    fail BadLine { number, reason: label_rule }
  }

  span = read_span(depth) catch misreading { fail BadLine { number, reason: misreading.reason } }
  Sample { label, span }
}

const layout_rule = "Give a label, then one tab or semicolon, and then a depth."
const label_rule = "Give a label of 1 to 40 characters."

// `read_list` reads this back.
pub fn list_text(samples: [Sample]) -> Text {
  samples.map(sample => "{sample.label}; {sample.span.text()}").join("\n")
}

// How one list differs from the last. Samples are matched by their exact labels.
pub data SampleChanges { added: Int, removed: Int, moved: Int }

pub fn SampleChanges.between(was: [Sample], now: [Sample]) -> SampleChanges {
  claim result.added == now.count(sample => not has_label(was, sample.label))
  claim result.removed == was.count(sample => not has_label(now, sample.label))
  claim result.moved == now.count(sample => has_label(was, sample.label) and not was.has(sample))

  (old_labels, new_labels) = (Set.of(was.map(it => it.label)), Set.of(now.map(it => it.label)))
  old_samples = Set.of(was)
  SampleChanges {
    added: now.count(sample => not old_labels.has(sample.label)),
    removed: was.count(sample => not new_labels.has(sample.label)),
    moved: now.count(sample => old_labels.has(sample.label) and not old_samples.has(sample)),
  }
}

spec fn has_label(samples: [Sample], label: Str) -> Bool { samples.any(it => it.label == label) }

pub fn SampleChanges.is_empty(self) -> Bool { @added == 0 and @removed == 0 and @moved == 0 }
