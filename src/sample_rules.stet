// The rules of a core's samples. That each change of them is in the core's history is in
// history_rules.stet.
part of state

fn sample_rules(before: State, after: State, edit tx: saved_state.Tx) {
  State { cores, samples, .. } = after

  only_own_samples =
    samples.all_changes(before.samples, (id, _, _) => before.cores.get(id)?.owner_id == tx.user_id)
  kept_owners = tx.keeps_rule("only a core's owner changes its samples", only_own_samples)
  proved require kept_owners

  samples_go_too =
    cores.all_changes(before.cores, (id, _, _) => cores.has(id) or not samples.has(id))
  kept_no_leftovers = tx.keeps_rule("a deleted core leaves no samples", samples_go_too)
  proved require kept_no_leftovers
}
