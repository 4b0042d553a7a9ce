// The samples that a revision shifts. There may be 100,000, so a review only sums them up, and the
// page asks for the rest when someone opens or downloads them.
import codec
import json
import sha256 { Sha256 }
import server/backend { User }
import ../share/effects { Citation }
import ../share/shifts { CoreShifts, Tally, revised, shifted_samples }
import ./access
import ./markers
import ./state { Proposal, Standing, State }

// In the cores as they stand, which `standing` has to give.
pub fn as_they_stand(db: State, proposal: Proposal, standing: Standing) -> List<CoreShifts> {
  claim if db.is_valid() and db.is_standing_of(proposal.marker_id, standing) {
    db.would_shift(proposal, result)
  }

  standing.citations.filter_map(citation => in_core(db, proposal, citation))
}

fn in_core(db: State, proposal: Proposal, citation: Citation) -> CoreShifts? {
  claim if db.is_valid() and db.cores.row(citation.core_id) is not none {
    match result {
      some(found) => found.core_id == citation.core_id
        and db.would_shift_in(proposal, found.core_id, found.samples)
      none => db.would_shift_in(proposal, citation.core_id, [])
    }
  }

  Citation { core_id, core_name, .. } = citation
  saved = try db.samples.get(core_id)
  ties = db.ties_in(db.cores.get(core_id) else panic("a deleted core leaves no samples"))
  samples = shifted_samples(ties, revised(ties, proposal.marker_id, proposal.dating), saved)
  if samples.is_empty() { none } else { CoreShifts { core_id, core_name, samples } }
}

// The fingerprint stands for every shifting sample's label, depth and ages, and for nothing else.
pub data ShiftSummary { tallies: List<Tally>, fingerprint: Text }

pub fn ShiftSummary.of(cores: [CoreShifts]) -> ShiftSummary {
  var hash = Sha256()
  for core in cores { hash.add(json.encode(core)) }
  ShiftSummary { tallies: cores.map(Tally.of), fingerprint: codec.hex(hash.digest()) }
}

// Gives those in one core, or else in all of them. An open revision's are as they are now, and a
// settled one's as they were.
export query samples(user: User, db: State, revision_id: Text, core_id: Text?) -> List<CoreShifts> {
  claim if succeeds and core_id is none and db.revisions.row(revision_id) is some(saved) {
    if saved.outcome is none {
      not db.is_valid() or db.would_shift(saved.proposal, result)
    } else {
      result == (db.sample_shifts.row(revision_id) else [])
    }
  }

  revision = access.revision(db, user, revision_id, :read)
  cores = if revision.outcome is none {
    as_they_stand(db, revision.proposal, markers.standing(db, revision.proposal.marker_id))
  } else {
    db.sample_shifts.get(revision_id) else []
  }

  wanted = core_id else return cores
  cores.filter(core => core.core_id == wanted)
}
