// A list of revisions, each with what it would do or what became of it.
import locale
import ../../src/revision_lists { ListedRevision, ShiftedCore }
import ../../src/state { Verdict }
import ./words { shift }

pub view RevisionList(revisions: List<ListedRevision>, ...ul) {
  <ul class="list revisions" ...>
    for revision in revisions {
      <li>
        <div>
          <a href="/revisions/{revision.id}">"{revision.marker_name} to {revision.after.text()}"</a>
          " "
          <small>
            "{shift(revision.after.age - revision.before.age)} · {revision.proposer} · {locale.moment_date(revision.proposed_at)}"
          </small>
        </div>
        <div class="badges">
          match revision.status {
            :waiting(shifted) => <OpenBadges shifted={shifted}/>
            :settled(verdict, mine) => {
              <VerdictBadge verdict={verdict}/>
              if mine > 0 { <span class="badge primary">"Shifted {mine} of yours"</span> }
            }
          }
        </div>
      </li>
    }
  </ul>
}

pub view VerdictBadge(verdict: Verdict) {
  match verdict {
    :accepted => <span class="badge success">"Accepted"</span>
    :declined => <span class="badge">"Declined"</span>
    :withdrawn => <span class="badge">"Withdrawn"</span>
  }
}

view OpenBadges(shifted: List<ShiftedCore>) {
  mine = shifted.count(core => core.is_mine)
  backward = shifted.filter(core => core.runs_backward)

  if shifted.is_empty() {
    <span class="badge">"Would shift no core"</span>
  } else {
    <span class="badge primary">
      "Would shift {shifted.size.with_noun("core", "cores")}"
      if mine > 0 { ", {mine} of yours" }
    </span>
  }
  if not backward.is_empty() {
    cores = if backward is [only] { only.name } else { "{backward.size} cores" }
    <span class="badge danger">"{cores} would run backward"</span>
  }
}
