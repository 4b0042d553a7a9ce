// Saving a core's samples. They're sent with their core, and the page works out their ages.
import calls { Edit }
import server/backend { Tx, User }
import ../share/sample_list { SampleChanges, list_text, read_list }
import ./access
import ./history
import ./state { State }

pub data PastedList { lines: Text }

// Replaces the core's samples, and returns them as they're now written.
export mutation save(
  user: User,
  edit db: State,
  edit tx: Tx,
  core_id: Text,
  change: Edit<PastedList>,
) -> PastedList {
  // An owner whose form is up to date is refused only a list that has a bad line, and what's saved
  // is what was pasted.
  claim if (old db).cores.row(core_id)?.owner_id == user.id
      and change.over(PastedList { lines: list_text((old db).samples_in(core_id)) }) returns typed {
    if read_list(typed.lines, (old db).samples_in(core_id)) returns wanted {
      saved_now = db.samples_in(core_id)
      succeeds and (saved_now == wanted or SampleChanges.between(saved_now, wanted).is_empty())
    } else {
      fails
    }
  }

  _ = access.own_core(db, user, core_id)
  saved = db.samples_in(core_id)
  pasted = change.over(PastedList { lines: list_text(saved) })
  samples = read_list(pasted.lines, saved) catch bad {
    fail calls.invalid("Line {bad.number}: {bad.reason}", field: "lines")
  }

  changes = SampleChanges.between(saved, samples)
  if not changes.is_empty() {
    db.samples.put(core_id, samples)
    history.record(edit db, edit tx, core_id, :samples_changed(changes))
  }

  PastedList { lines: list_text(db.samples_in(core_id)) }
}
