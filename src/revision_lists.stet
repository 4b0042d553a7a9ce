// Revisions in brief, for the screens that list them. The newest come first.
//
// A settled revision is kept for good, with every core that it was decided on. So these read one
// row at a time, and neither copy nor send those cores.
import server/backend { User }
import ../share/dating { Dating }
import ./access
import ./account
import ./markers
import ./state { Outcome, Proposal, Revision, State, Verdict }

pub data ListedRevision {
  key id: Text,
  marker_name: Text,
  before: Dating,
  after: Dating,
  proposer: Text,
  proposed_at: Moment,
  status: Status,
}

// `mine_shifted` is how many of the reader's cores it shifted.
pub type Status = waiting(shifted: List<ShiftedCore>) | settled(verdict: Verdict, mine_shifted: Int)

pub data ShiftedCore { id: Text, name: Text, is_mine: Bool, runs_backward: Bool }

fn listed(db: State, user: User, mine: Set<Text>, id: Str, revision: Revision) -> ListedRevision {
  // A waiting revision lists each core that cites its marker, unless the age would stay the same.
  claim if succeeds and revision.outcome is none {
    result.status is :waiting(shifted) and every core_id: Text {
      shifted.any(it => it.id == core_id)
        == (result.after.age != result.before.age
          and db.cores.row(core_id) is some(core)
          and core.cites(revision.proposal.marker_id))
    }
  }

  claim if succeeds { result.after == revision.proposal.dating }
  claim if succeeds and revision.outcome is none {
    db.markers.row(revision.proposal.marker_id)?.dating == result.before
  }

  proposal = revision.proposal
  marker = access.marker(db, user, proposal.marker_id)
  (before, status) = match revision.outcome {
    some(outcome) => (outcome.standing.dating, settled_status(mine, proposal, outcome))
    none => (marker.dating, waiting_status(db, mine, proposal))
  }

  ListedRevision {
    id,
    marker_name: marker.details.name,
    before,
    after: proposal.dating,
    proposer: account.name_of(db, proposal.person_id),
    proposed_at: proposal.at,
    status,
  }
}

fn waiting_status(db: State, mine: Set<Text>, proposal: Proposal) -> Status {
  age = proposal.dating.age
  shifted =
    markers.standing(db, proposal.marker_id).citations.filter(it => it.bracket.tie.age != age)
  :waiting(shifted.map(citation => ShiftedCore {
    id: citation.core_id,
    name: citation.core_name,
    is_mine: mine.has(citation.core_id),
    runs_backward: citation.would_run_backward(age),
  }))
}

fn settled_status(mine: Set<Text>, proposal: Proposal, outcome: Outcome) -> Status {
  if outcome.verdict is not :accepted or proposal.dating.age == outcome.standing.dating.age {
    return :settled(outcome.verdict, 0)
  }

  :settled(:accepted, outcome.standing.citations.count(it => mine.has(it.core_id)))
}

fn own_core_ids(db: State, user: User) -> Set<Text> {
  var ids = Set<Text>()
  for row in db.cores.all() {
    if access.owns(user, row.value()) { ids.add(row.key()) }
  }

  ids
}

fn listed_by_id(db: State, user: User, ids: [Text]) -> List<ListedRevision> {
  mine = own_core_ids(db, user)
  ids.map(id => {
    db.revisions.read(id, revision => listed(db, user, mine, id, revision))
      else panic("a revision is never erased")
  })
}

export query open(user: User, db: State) -> List<ListedRevision> {
  listed_by_id(db, user, db.revisions.all_with_key(it => it.is_open, true).reversed().keys())
}

export query settled(user: User, db: State) -> List<ListedRevision> {
  listed_by_id(db, user, db.revisions.all_with_key(it => it.is_open, false).reversed().keys())
}

const lately_count = 5

// These go by when they were accepted.
export query lately_accepted(user: User, db: State) -> List<ListedRevision> {
  var accepted = List<(Moment, Text)>()
  for row in db.revisions.all() {
    if row.value().outcome is some(outcome) and outcome.verdict is :accepted {
      accepted.push((outcome.at, row.key()))
    }
  }

  accepted.sort()
  accepted.reverse()
  accepted.truncate(lately_count)
  listed_by_id(db, user, accepted.map(((_, id)) => id))
}

export query of_marker(user: User, db: State, marker_id: Text) -> List<ListedRevision> {
  listed_by_id(db, user, db.revisions.all_with_key(it => it.marker, marker_id).reversed().keys())
}
