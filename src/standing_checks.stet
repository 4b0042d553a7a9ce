// What it means to show the cores that cite a marker as they stand. These read the tables for
// themselves, and don't call the code in markers.stet that they judge.
part of state

pub fn Core.cites(self, marker_id: Str) -> Bool { @picks.any(pick => pick.marker_id == marker_id) }

// Whether this has the marker's present dating, and each core that cites it just once, as it is.
pub spec fn State.is_standing_of(self, marker_id: Str, standing: Standing) -> Bool {
  citations = standing.citations
  @markers.row(marker_id)?.dating == standing.dating
    and citations.all_distinct(citation => citation.core_id)
    and citations.all(citation => @is_citation_of(marker_id, citation))
    and every id: Text {
      if @cores.row(id) is some(core) and core.cites(marker_id) {
        citations.any(citation => citation.core_id == id)
      }
    }
}

// The same, in a form that can run as a change is saved.
fn State.has_standing(self, marker_id: Str, standing: Standing) -> Bool {
  claim result == @is_standing_of(marker_id, standing)

  citations = standing.citations
  listed = Set.of(citations.map(citation => citation.core_id))
  @markers.get(marker_id)?.dating == standing.dating
    and listed.size == citations.size
    and citations.all(citation => @is_citation_of(marker_id, citation))
    and @cores.all_with_key(it => it.marker, marker_id).keys().all(id => listed.has(id))
}

// Whether this names a core that cites the marker, with the very markers on each side of it there.
pub fn State.is_citation_of(self, marker_id: Str, citation: Citation) -> Bool {
  Citation { core_id, core_name, owner, bracket } = citation
  core = @cores.get(core_id) else return false
  i = core.picks.find_where(pick => pick.marker_id == marker_id) else return false
  core_name == core.details.name
    and owner == (@names.get(core.owner_id) else "")
    and @is_neighbor(core.picks.get(i - 1), bracket.above)
    and @is_tie_of(core.picks[i], bracket.tie)
    and @is_neighbor(core.picks.get(i + 1), bracket.below)
}

fn State.is_neighbor(self, pick: Pick?, tie: Tie?) -> Bool {
  (some(found), some(shown)) = (pick, tie) else return pick is none and tie is none
  @is_tie_of(found, shown)
}
