// What it means to show the cores that cite a marker, and their samples, as they stand. These read
// the tables for themselves, and don't call the code in markers.stet and shifting.stet that they
// judge.
part of state

// Whether this has the marker's present dating, and each core that cites it just once, as it is.
pub spec fn State.is_standing_of(self, marker_id: Str, standing: Standing) -> Bool {
  citations = standing.citations
  @markers.row(marker_id)?.dating == standing.dating
    and citations.all_distinct(citation => citation.core_id)
    and citations.all(citation => @is_citation_of(marker_id, citation))
    and every id: Text {
      if @cores.row(id) is some(core) and core.cites(marker_id) {
        citations.any(citation => citation.core_id == id)
      }
    }
}

// The same, in a form that can run as a change is saved.
fn State.has_standing(self, marker_id: Str, standing: Standing) -> Bool {
  claim result == @is_standing_of(marker_id, standing)

  citations = standing.citations
  listed = Set.of(citations.map(citation => citation.core_id))
  @markers.get(marker_id)?.dating == standing.dating
    and listed.size == citations.size
    and citations.all(citation => @is_citation_of(marker_id, citation))
    and @cores.all_with_key(it => it.marker, marker_id).keys().all(id => listed.has(id))
}

// Whether this names a core that cites the marker, with the very markers on each side of it there.
pub fn State.is_citation_of(self, marker_id: Str, citation: Citation) -> Bool {
  Citation { core_id, core_name, owner, bracket } = citation
  core = @cores.get(core_id) else return false
  i = core.picks.find_where(pick => pick.marker_id == marker_id) else return false
  has_above = if i == 0 {
    bracket.above == core.surface()
  } else {
    @is_neighbor(core.picks.get(i - 1), bracket.above)
  }

  core_name == core.details.name
    and owner == (@names.get(core.owner_id) else "")
    and has_above
    and @is_tie_of(core.picks[i], bracket.tie)
    and @is_neighbor(core.picks.get(i + 1), bracket.below)
}

fn State.is_neighbor(self, pick: Pick?, tie: Tie?) -> Bool {
  (some(found), some(shown)) = (pick, tie) else return pick is none and tie is none
  @is_tie_of(found, shown)
}

// ## Samples

// Whether this has just the samples that the proposal would shift, in each core of the register
// that would still run forward.
pub spec fn State.would_shift(self, proposal: Proposal, record: [CoreShifts]) -> Bool {
  opaque

  record.all(it => @would_shift_in(proposal, it.core_id, it.samples)) and every id: Text {
    if @cores.row(id) is not none {
      record.any(it => it.core_id == id) or @would_shift_in(proposal, id, [])
    }
  }
}

pub spec fn State.would_shift_in(
  self,
  proposal: Proposal,
  core_id: Str,
  listed: [ShiftedSample],
) -> Bool {
  core = @cores.row(core_id) else return false
  saved = @samples.row(core_id) else return listed.is_empty()
  ties = @ties_in(core)
  later = revised(ties, proposal.marker_id, proposal.dating)
  if runs_forward(later) { are_shifts(ties, later, saved, listed) } else { listed.is_empty() }
}

// Whether this has just the samples whose ages differ in `later`, with their ages here and there.
pub spec fn State.has_shifted(self, later: State, record: [CoreShifts]) -> Bool {
  opaque

  record.all(it => @has_shifted_in(later, it.core_id, it.samples)) and every id: Text {
    if @cores.row(id) is not none {
      record.any(it => it.core_id == id) or @has_shifted_in(later, id, [])
    }
  }
}

pub spec fn State.has_shifted_in(
  self,
  later: State,
  core_id: Str,
  listed: [ShiftedSample],
) -> Bool {
  core = @cores.row(core_id) else return false
  saved = @samples.row(core_id) else return listed.is_empty()
  if @ties_in(core) returns was and later.ties_in(core) returns now {
    are_shifts(was, now, saved, listed)
  }
}

// What a proposal would shift is what does shift, once the marker has its dating.
pub proof fn shifts_come_true(
  before: State,
  after: State,
  proposal: Proposal,
  record: [CoreShifts],
) {
  require before.is_valid() and after.is_valid() and before.would_shift(proposal, record)
  require after.has_redated(before, proposal)
  claim before.has_shifted(after, record)

  prove every id: Text {
    if before.cores.row(id) is some(core)
        and before.ties_in(core) returns was
        and after.ties_in(core) returns now {
      runs_forward(now) and now == revised(was, proposal.marker_id, proposal.dating)
    }
  }
}

// Whether the two differ, in all that ages rest on, by just the proposed dating.
pub spec fn State.has_redated(self, before: State, proposal: Proposal) -> Bool {
  (some(was), some(marker)) =
    (before.markers.row(proposal.marker_id), @markers.row(proposal.marker_id)) else return false
  marker.dating == proposal.dating
    and marker.details == was.details
    and @markers.differs_only_at(before.markers, proposal.marker_id)
    and identical(@cores, before.cores)
}
