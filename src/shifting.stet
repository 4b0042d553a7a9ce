// The samples that a revision shifts. There may be 100,000, so a review only sums them up, and the
// page asks for the rest when someone opens or downloads them.
import codec
import json
import sha256 { Sha256 }
import server/backend { User }
import ../share/effects { Citation }
import ../share/shifts { CoreShifts, Tally, revised, shifted_samples }
import ./access
import ./markers
import ./state { Proposal, State }

// In the cores as they stand, which are given by their citations of the marker.
pub fn as_they_stand(db: State, proposal: Proposal, citations: [Citation]) -> List<CoreShifts> {
  citations.filter_map(citation => in_core(db, proposal, citation))
}

fn in_core(db: State, proposal: Proposal, citation: Citation) -> CoreShifts? {
  Citation { core_id, core_name, .. } = citation
  saved = try db.samples.get(core_id)
  ties = db.ties(db.cores.get(core_id)?.picks else panic("a deleted core leaves no samples"))
  samples = shifted_samples(ties, revised(ties, proposal.marker_id, proposal.dating), saved)
  if samples.is_empty() { none } else { CoreShifts { core_id, core_name, samples } }
}

// The fingerprint stands for every shifting sample's label, depth and ages, and for nothing else.
pub data ShiftSummary { tallies: List<Tally>, fingerprint: Text }

pub fn ShiftSummary.of(cores: [CoreShifts]) -> ShiftSummary {
  var hash = Sha256()
  for core in cores { hash.add(json.encode(core)) }
  ShiftSummary { tallies: cores.map(Tally.of), fingerprint: codec.hex(hash.digest()) }
}

// Gives those in one core, or else in all of them. An open revision's are as they are now, and a
// settled one's as they were.
export query samples(user: User, db: State, revision_id: Text, core_id: Text?) -> List<CoreShifts> {
  revision = access.revision(db, user, revision_id, :read)
  cores = if revision.outcome is none {
    as_they_stand(
      db,
      revision.proposal,
      markers.standing(db, revision.proposal.marker_id).citations,
    )
  } else {
    db.sample_shifts.get(revision_id) else []
  }

  cores.filter(core => core_id is none or core_id == core.core_id)
}
