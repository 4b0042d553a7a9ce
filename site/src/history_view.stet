// A core's history: each change of its depths, its year or its samples, and each revision that has
// shifted it.
import locale
import ../../share/sample_list { SampleChanges }
import ../../src/history { ShownEntry }
import ../../src/state { DepthChange, YearChange }
import ./words { shift }

pub view History(entries: List<ShownEntry>) {
  <section>
    <h2>"History"</h2>
    <ul class="list history">
      for entry in entries {
        <li>
          <div>
            <p><EventText entry={entry}/></p>
            if entry.event is :depths_changed(changes) {
              <small>{changes.map(change_text).join(" ")}</small>
            }
          </div>
          <span class="muted">{locale.moment_date(entry.at)}</span>
        </li>
      }
    </ul>
  </section>
}

view EventText(entry: ShownEntry) {
  match entry.event {
    :added => "{entry.person} added this core."
    :depths_changed(_) => "{entry.person} changed its depths."
    :handed_over(new_owner) => "{entry.person} handed it over to {new_owner}."
    :samples_changed(changes) => "{entry.person} {samples_text(changes)}."
    :year_changed(change) => "{entry.person} {year_text(change)}."
    :age_changed(change) => {
      "{entry.person} accepted a "
      <a href="/revisions/{change.revision_id}">"revision of {change.marker_name}"</a>
      ", which made its ages up to {shift(change.years)}."
    }
  }
}

fn change_text(change: DepthChange) -> Text {
  match (change.was, change.now) {
    (some(was), some(now)) => "{change.marker_name} moved from {was} to {now} cm."
    (none, some(now)) => "{change.marker_name} at {now} cm."
    (some(was), none) => "{change.marker_name} at {was} cm removed."
    (none, none) => ""
  }
}

fn year_text(change: YearChange) -> Text {
  match (change.was, change.now) {
    (some(was), some(now)) => "changed the year cored from {was} to {now}"
    (none, some(now)) => "set the year cored to {now}"
    (some(was), none) => "cleared the year cored, which was {was}"
    (none, none) => ""
  }
}

fn samples_text(changes: SampleChanges) -> Text {
  counts = [(changes.added, "added"), (changes.removed, "removed"), (changes.moved, "moved")]
  done = counts.filter(((count, _)) => count > 0)
  if done is [(count, verb)] { return "{verb} {count.with_noun("sample", "samples")}" }
  "changed its samples: {done.map(((count, verb)) => "{count.with_commas()} {verb}").join(", ")}"
}
