// The rules of a settled revision's record of the samples that it shifted, or would have.
part of state

fn sample_shift_rules(before: State, after: State, edit tx: saved_state.Tx) {
  State { revisions, sample_shifts, .. } = after

  shifts_are_fixed = sample_shifts.all_old_rows(before.sample_shifts, _ => false)
  kept_shifts = tx.keeps_rule("a revision's record of its samples never changes", shifts_are_fixed)
  proved require kept_shifts

  has_record = revisions.all_changes(before.revisions, (id, _, new_revision) => {
    new_revision?.outcome is none or sample_shifts.has(id)
  })

  only_then = sample_shifts.all_changes(before.sample_shifts, (id, _, _) => {
    before.revisions.get(id)?.outcome is none and revisions.get(id)?.outcome is not none
  })

  kept_records =
    tx.keeps_rule("a revision's samples are recorded as it's settled", has_record and only_then)
  proved require kept_records

  shifts_are_true = sample_shifts.all_changes(before.sample_shifts, (id, _, new_record) => {
    (some(record), some(Revision { proposal, outcome: some(outcome) })) =
      (new_record, revisions.get(id)) else return true
    record == outcome.standing.citations.filter_map(citation => {
      true_shifts(before, after, proposal, outcome.verdict, citation)
    })
  })

  tx.guard_rule("a revision records just the samples that it shifts", shifts_are_true)
}

// An acceptance is judged by the ages that this very change leaves the core with. This judges
// shifting.stet, so it mustn't call that.
fn true_shifts(
  before: State,
  after: State,
  proposal: Proposal,
  verdict: Verdict,
  citation: Citation,
) -> CoreShifts? {
  Citation { core_id, core_name, .. } = citation
  saved = try before.samples.get(core_id)
  ties = before.ties_in(try before.cores.get(core_id))
  later = if verdict is :accepted {
    after.ties_in(try after.cores.get(core_id))
  } else {
    revised(ties, proposal.marker_id, proposal.dating)
  }

  samples = shifts.shifted_samples(ties, later, saved)
  if samples.is_empty() { none } else { CoreShifts { core_id, core_name, samples } }
}
