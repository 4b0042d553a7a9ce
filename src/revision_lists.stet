// Revisions in brief, for the screens that list them. The newest come first.
import server/backend { User }
import ../share/dating { Dating }
import ./access
import ./account
import ./revisions
import ./state { Revision, State, Verdict }

pub data ListedRevision {
  key id: Text,
  marker_name: Text,
  before: Dating,
  after: Dating,
  proposer: Text,
  proposed_at: Moment,
  verdict: Verdict?,
  shifted: List<ShiftedCore>,
}

pub data ShiftedCore { id: Text, name: Text, is_mine: Bool, runs_backward: Bool }

fn listed(db: State, user: User, id: Str, revision: Revision) -> ListedRevision {
  // A waiting revision lists each core that cites its marker, unless the age would stay the same.
  claim if succeeds and revision.outcome is none {
    every core_id: Text {
      result.shifted.any(it => it.id == core_id)
        == (result.after.age != result.before.age
          and db.cores.row(core_id) is some(core)
          and core.cites(revision.proposal.marker_id))
    }
  }

  claim if succeeds { result.after == revision.proposal.dating }
  claim if succeeds and revision.outcome is none {
    db.markers.row(revision.proposal.marker_id)?.dating == result.before
  }

  (proposal, standing) = (revision.proposal, revisions.review(db, id, revision).standing)
  age = proposal.dating.age
  ListedRevision {
    id,
    marker_name: access.marker(db, user, proposal.marker_id).details.name,
    before: standing.dating,
    after: proposal.dating,
    proposer: account.name_of(db, proposal.person_id),
    proposed_at: proposal.at,
    verdict: revision.outcome?.verdict,
    shifted: standing.citations
      .filter(it => it.bracket.tie.age != age)
      .map(citation => ShiftedCore {
        id: citation.core_id,
        name: citation.core_name,
        is_mine: db.cores.get(citation.core_id) is some(core) and access.owns(user, core),
        runs_backward: citation.would_run_backward(age),
      }),
  }
}

fn with_status(db: State, user: User, is_open: Bool) -> List<ListedRevision> {
  found = db.revisions.all_with_key(it => it.is_open, is_open).reversed()
  found.to_list().map(((id, revision)) => listed(db, user, id, revision))
}

export query open(user: User, db: State) -> List<ListedRevision> {
  with_status(db, user, is_open: true)
}

export query settled(user: User, db: State) -> List<ListedRevision> {
  with_status(db, user, is_open: false)
}

const lately_count = 5

// These go by when they were accepted.
export query lately_accepted(user: User, db: State) -> List<ListedRevision> {
  var accepted = db.revisions.all().to_list()
  accepted.retain(((_, revision)) => revision.outcome?.verdict == :accepted)
  accepted.sort_by(((_, revision)) => revision.outcome?.at else Moment.epoch())
  accepted.reverse()
  accepted.truncate(lately_count)
  accepted.map(((id, revision)) => listed(db, user, id, revision))
}

export query of_marker(user: User, db: State, marker_id: Text) -> List<ListedRevision> {
  found = db.revisions.all_with_key(it => it.marker, marker_id).reversed()
  found.to_list().map(((id, revision)) => listed(db, user, id, revision))
}
