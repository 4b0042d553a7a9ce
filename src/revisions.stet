// Proposals to change a marker's age, and what becomes of them.
import calls { Seen }
import server/backend { Tx, User }
import ../share/age_model { first_reversal }
import ../share/dating { Dating }
import ../share/effects { Citation }
import ../share/names
import ../share/shifts { CoreShifts }
import ./access
import ./account
import ./history
import ./markers
import ./roles { Role }
import ./shifting { ShiftSummary }
import ./state {
  Event, Marker, Note, Outcome, Proposal, Revision, AgeChange, Standing, State, Verdict,
  is_recorded,
}

// What a curator decides on. A proposal never changes, so its id stands for it. `samples` is none
// for a revision that was settled before they were recorded.
pub data Review { id: Text, standing: Standing, samples: ShiftSummary? }

// An open revision is reviewed against the depths as they are now, and a settled one as they were.
fn review(db: State, id: Str, revision: Revision) -> Review {
  claim result.id == id and shows_rightly(db, revision, result.standing)

  outcome = revision.outcome else return Findings(db, revision.proposal).review(id)
  samples = db.sample_shifts.read(id, cores => ShiftSummary.of(cores))
  Review { id, standing: outcome.standing, samples }
}

// All that a proposal would do just now. It's put on record when the revision is settled.
data Findings { standing: Standing, sample_shifts: List<CoreShifts> }

fn Findings.new(db: State, proposal: Proposal) -> Findings {
  claim db.is_standing_of(proposal.marker_id, result.standing)
  claim if db.is_valid() { db.would_shift(proposal, result.sample_shifts) }

  standing = markers.standing(db, proposal.marker_id)
  Findings { sample_shifts: shifting.as_they_stand(db, proposal, standing), standing }
}

fn Findings.review(self, id: Str) -> Review {
  Review { id, standing: @standing, samples: ShiftSummary.of(@sample_shifts) }
}

spec fn shows_rightly(db: State, revision: Revision, standing: Standing) -> Bool {
  match revision.outcome {
    some(outcome) => standing == outcome.standing
    none => db.is_standing_of(revision.proposal.marker_id, standing)
  }
}

pub data ShownOutcome { verdict: Verdict, note: Text, person: Text, at: Moment }

pub data RevisionPage {
  marker_id: Text,
  marker_name: Text,
  dating: Dating,
  reason: Text,
  made_against: Dating,
  proposer: Text,
  proposed_at: Moment,
  review: Review,
  outcome: ShownOutcome?,
  may_decide: Bool,
  may_withdraw: Bool,
}

export query one(user: User, db: State, id: Text) -> RevisionPage {
  claim if succeeds {
    db.revisions.row(id) is some(saved)
      and result.review.id == id
      and result.dating == saved.proposal.dating
      and (result.outcome is none) == (saved.outcome is none)
      and shows_rightly(db, saved, result.review.standing)
  }

  revision = access.revision(db, user, id, :read)
  proposal = revision.proposal
  RevisionPage {
    marker_id: proposal.marker_id,
    marker_name: access.marker(db, user, proposal.marker_id).details.name,
    dating: proposal.dating,
    reason: proposal.reason,
    made_against: proposal.made_against,
    proposer: account.name_of(db, proposal.person_id),
    proposed_at: proposal.at,
    review: review(db, id, revision),
    outcome: revision.outcome.map(outcome => shown_outcome(db, outcome)),
    may_decide: access.revision_refusal(user, revision, :decide) is none,
    may_withdraw: access.revision_refusal(user, revision, :withdraw) is none,
  }
}

fn shown_outcome(db: State, outcome: Outcome) -> ShownOutcome {
  Outcome { verdict, note, person_id, at, .. } = outcome
  ShownOutcome { verdict, note, person: account.name_of(db, person_id), at }
}

// `edition` is the marker's as the typing began. It's kept with the typing, which may outlast the
// screen that it was typed on.
pub data Suggestion { dating: Dating, reason: Note = "", edition: Int? = none }

// Returns the new revision's id. It may be one that would turn a core backward, since the mistake
// could be in that core's depths.
export mutation propose(
  user: User,
  edit db: State,
  edit tx: Tx,
  marker_id: Text,
  seen: Seen<Dating>,
  suggestion: Suggestion,
) -> Text {
  claim if succeeds {
    db.revisions.row(result) is some(Revision { proposal: saved, outcome: none })
      and saved.marker_id == marker_id
      and saved.dating == suggestion.dating
      and saved.reason == suggestion.reason
  }

  // The record says truly what the proposer was looking at, and that's what the register had.
  claim if succeeds {
    db.revisions.row(result)?.proposal.made_against == seen.value
      and (old db).markers.row(marker_id)?.dating == seen.value
  }

  claim if succeeds and suggestion.edition is some(began_at) {
    began_at == (old db).edition_of(marker_id)
  }

  Suggestion { dating, reason, edition } = suggestion
  made_against = access.marker(db, user, marker_id).dating

  // `seen` has the figures that were on the screen at the press. Every call sends it, so it's what
  // makes `made_against` true.
  seen.check_unchanged(made_against, marker_has_changed)

  // But typing that comes back after a reload is older than its screen, and figures that were
  // changed and changed back look the same. Only `edition` catches those, and a call may leave it
  // out.
  if edition is some(began_at) {
    Seen.of(began_at).check_unchanged(db.edition_of(marker_id), marker_has_changed)
  }

  if dating == made_against { fail calls.invalid("The register already says just that.") }
  markers.check_dating(dating, tx.now)

  id = tx.new_id()
  proposal = Proposal { marker_id, dating, reason, made_against, person_id: user.id, at: tx.now }
  db.revisions.insert(id, Revision { proposal })
  id
}

const marker_has_changed = "This marker has been revised since you saw it. Look again first."

// The cores are checked in the same transaction that saves the new age, so no depth can change in
// between.
export mutation accept(user: User, edit db: State, edit tx: Tx, seen: Seen<Review>, note: Note) {
  claim if succeeds {
    db.revisions.row(seen.value.id)?.outcome?.standing == seen.value.standing
  }

  // What the curator saw is the register as it stood, with no core left out.
  claim if succeeds {
    (old db).revisions.row(seen.value.id) is some(saved)
      and (old db).is_standing_of(saved.proposal.marker_id, seen.value.standing)
  }

  // The flags can be trusted both ways. A revision with a flagged core never goes through, and one
  // with none always does for a curator whose screen is up to date.
  claim if (old db).is_valid() and (old db).revisions.row(seen.value.id) is some(saved) {
    succeeds
      == (user.role >= Role.curator.rank()
        and saved.outcome is none
        and (old db).markers.has(saved.proposal.marker_id)
        and seen.value == review(old db, seen.value.id, saved)
        and seen.value.standing.citations.all(
          it => not it.would_run_backward(saved.proposal.dating.age)
        ))
  }

  // Nothing else moves: no depth, no sample, and no other marker's age.
  claim if succeeds and db.revisions.row(seen.value.id) is some(saved) {
    db.markers.row(saved.proposal.marker_id)?.dating == saved.proposal.dating
      and db.markers.differs_only_at((old db).markers, saved.proposal.marker_id)
      and identical(db.cores, (old db).cores)
      and identical(db.samples, (old db).samples)
  }

  // The samples whose ages change are just those on its record, and the curator saw that summed up.
  claim if succeeds and (old db).is_valid() {
    db.sample_shifts.row(seen.value.id) is some(record)
      and (old db).has_shifted(db, record)
      and seen.value.samples == ShiftSummary.of(record)
  }

  id = seen.value.id
  revision = access.revision(db, user, id, :decide)
  findings = Findings(db, revision.proposal)
  current = findings.review(id)
  Proposal { marker_id, dating, .. } = revision.proposal
  marker = access.marker(db, user, marker_id)

  // The marker is written first, so that the cores are checked just as they would be saved. That
  // check comes before the one of what the curator saw, so that if new depths would run backward,
  // they're told which core, and not just to look again. Either failure undoes the write.
  db.markers.put(marker_id, Marker { ..marker, dating, revision_id: id })
  check_cores_run_forward(db)
  seen.check_unchanged(current, effect_has_changed)

  settle(edit db, tx, id, revision, findings, :accepted, note)
  record_age_changes(edit db, edit tx, current, dating)

  // The rest is proof, and never runs. First, the new age is in the history of each core that cites
  // the marker, which history_rules.stet needs in terms of the index.
  spec age_change = AgeChange {
    revision_id: id,
    marker_name: (old db).markers.row(marker_id)?.details.name else "",
    years: dating.age - current.standing.dating.age,
  }

  prove age_change.years == 0 or every core_id: Text {
    if db.cores.row(core_id) is some(core) and core.cites(marker_id) {
      is_recorded(old db, db, core_id, it => it == :age_changed(age_change))
    }
  }

  prove age_change.years == 0
    or db.cores.all_with_key(it => it.marker, marker_id).keys().all(core_id => {
      is_recorded(old db, db, core_id, it => it == :age_changed(age_change))
    })

  // Second, the samples that would have shifted are those that now have.
  spec sample_shifts = db.sample_shifts.row(id) else []
  prove if (old db).is_valid() { (old db).has_shifted(db, sample_shifts) } by {
    if (old db).is_valid() {
      state.shifts_come_true(old db, db, revision.proposal, sample_shifts)
    }
  }
}

fn record_age_changes(edit db: State, edit tx: Tx, accepted: Review, dating: Dating) {
  years = dating.age - accepted.standing.dating.age
  if years == 0 { return }
  spec start = db
  for done, citation in accepted.standing.citations {
    invariant every key: (Text, Text) {
      if start.history.row(key) is some(entry) { db.history.row(key) == entry }
    }

    invariant every earlier in accepted.standing.citations[..done] {
      is_recorded(start, db, earlier.core_id, it => it == age_changed(accepted.id, earlier, years))
    }

    history.record(edit db, edit tx, citation.core_id, age_changed(accepted.id, citation, years))
  }
}

fn age_changed(revision_id: Str, citation: Citation, years: Int) -> Event {
  :age_changed(AgeChange { revision_id, marker_name: citation.bracket.tie.name, years })
}

fn check_cores_run_forward(db: State) {
  claim succeeds == db.is_valid()

  for core in db.cores.all().values() {
    if first_reversal(db.ties_in(core)) is some(reversal) {
      fail calls.invalid("{core.details.name} would run backward. {reversal.problem()}")
    }
  }
}

const effect_has_changed = "This revision's effect has changed since you saw it. Look again first."

export mutation decline(user: User, edit db: State, edit tx: Tx, seen: Seen<Review>, note: Note) {
  id = seen.value.id
  revision = access.revision(db, user, id, :decide)
  if not names.is_readable(note) { fail calls.invalid("Tell the proposer why.", field: "note") }
  findings = Findings(db, revision.proposal)
  seen.check_unchanged(findings.review(id), effect_has_changed)
  settle(edit db, tx, id, revision, findings, :declined, note)
}

export mutation withdraw(user: User, edit db: State, edit tx: Tx, id: Text) {
  revision = access.revision(db, user, id, :withdraw)
  settle(edit db, tx, id, revision, Findings(db, revision.proposal), :withdrawn, "")
}

fn settle(
  edit db: State,
  tx: Tx,
  id: Str,
  revision: Revision,
  take findings: Findings,
  verdict: Verdict,
  note: Note,
) {
  Findings { standing, sample_shifts } = take findings
  outcome = Outcome { verdict, note, standing, person_id: tx.user_id, at: tx.now }
  db.revisions.put(id, Revision { ..revision, outcome })
  db.sample_shifts.insert(id, sample_shifts)
}
