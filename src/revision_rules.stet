// The rules of a revision. It stays as it was proposed, and is settled once, by the right person
// and on the cores as they stand.
part of state

fn revision_rules(before: State, after: State, edit tx: saved_state.Tx) {
  State { markers, revisions, .. } = after

  settled_once = revisions.all_changes(before.revisions, (_, old_revision, new_revision) => {
    revision = new_revision else return false
    previous = old_revision
      else return revision.outcome is none and revision.proposal.person_id == tx.user_id
    previous.outcome is none and revision.proposal == previous.proposal
  })

  kept_proposals =
    tx.keeps_rule("a proposal stays as it was made, and is settled once", settled_once)
  proved require kept_proposals

  settled_rightly = revisions.all_changes(before.revisions, (_, _, new_revision) => {
    some(Revision { proposal, outcome: some(outcome) }) = new_revision else return true
    outcome.person_id == tx.user_id and match outcome.verdict {
      :accepted => is_curator(tx) and markers.get(proposal.marker_id)?.dating == proposal.dating
      :declined => is_curator(tx)
      :withdrawn => proposal.person_id == tx.user_id
    }
  })

  kept_verdicts = tx.keeps_rule("a curator decides, and a proposer withdraws", settled_rightly)
  proved require kept_verdicts

  as_they_stood = revisions.all_changes(before.revisions, (_, _, new_revision) => {
    some(Revision { proposal, outcome: some(outcome) }) = new_revision else return true
    before.has_standing(proposal.marker_id, outcome.standing)
  })

  kept_standings = tx.keeps_rule("a revision is settled on the cores as they stand", as_they_stood)
  proved require kept_standings
}

fn do_revisions_keep_their_markers(before: State, after: State) -> Bool {
  State { markers, revisions, .. } = after
  has_marker = revisions.all_new_values(
    before.revisions,
    revision => revision.proposal.marker_id,
    id => markers.has(id),
  )

  keeps_marker = markers.all_changes(before.markers, (id, _, _) => {
    markers.has(id) or revisions.count_by(it => it.marker, id) == 0
  })

  has_marker and keeps_marker
}
