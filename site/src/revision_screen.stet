// One revision: what's proposed, what it would do, and the curator's decision.
import calls
import locale
import widgets/dialog
import widgets/toasts
import ../../src/revisions { Review, RevisionPage, ShownOutcome }
import ../../src/state { Note }
import ./effects_view { EffectCards, EffectSummary, backward_cores }
import ./layout { Shell }
import ./parts { Stat }
import ./shifts_view { SampleShifts }
import ./words { past_tense, shift }

view RevisionScreen(id: Text) at "/revisions/{id}" in Shell {
  live revision = await Server.revisions.one(id)
  live standing = @revision.review.standing
  live is_open = @revision.outcome is none

  <title>"Revision of {@revision.marker_name}"</title>
  <header>
    <hgroup>
      <h1>"Revision of " <a href="/markers/{@revision.marker_id}">{@revision.marker_name}</a></h1>
      <p>"Proposed by {@revision.proposer} on {locale.moment_date(@revision.proposed_at)}"</p>
    </hgroup>
    if @revision.may_withdraw { <WithdrawButton id={id}/> }
  </header>
  if @revision.outcome is some(outcome) { <OutcomeNote outcome={outcome}/> }
  <dl class="stats">
    <Stat
      label={if @is_open { "In the register" } else { "Before" }}
      figure={@standing.dating.text()}
    />
    <Stat label="Proposed" figure={@revision.dating.text()}/>
    <Stat label="Change" figure={shift(@revision.dating.age - @standing.dating.age)}/>
  </dl>
  <Evidence revision={@revision}/>
  <section>
    if @is_open {
      <h2>"Effect on the cores as they stand"</h2>
      <EffectSummary standing={@standing} dating={@revision.dating}/>
    } else {
      <h2>"Effect on the cores as they stood then"</h2>
      if @standing.citations.is_empty() { <p class="muted">"No core cited this marker."</p> }
    }
    if @revision.review.samples is some(summary) {
      <SampleShifts revision={@revision} tallies={summary.tallies}/>
    } else {
      <p class="muted sample-total">"No samples were recorded for this revision."</p>
    }
  </section>
  if @revision.may_decide {
    is_blocked = not backward_cores(@standing, @revision.dating).is_empty()
    <DecisionForm review={@revision.review} is_blocked={is_blocked}/>
  }
  if not @standing.citations.is_empty() {
    <section>
      <h2>"Each core's markers"</h2>
      <EffectCards standing={@standing} dating={@revision.dating}/>
    </section>
  }
}

view OutcomeNote(outcome: ShownOutcome) {
  <div class="alert outcome" class.success={outcome.verdict is :accepted}>
    <div>
      <strong>
        "{outcome.person} {past_tense(outcome.verdict)} this on {locale.moment_date(outcome.at)}."
      </strong>
      if not outcome.note.is_blank() { <p class="notes">{outcome.note}</p> }
    </div>
  </div>
}

view Evidence(revision: RevisionPage) {
  replaced = revision.review.standing.dating

  <dl class="evidence">
    <div><dt>"Proposed source"</dt><dd>{revision.dating.source}</dd></div>
    <div><dt>"In place of"</dt><dd>{replaced.source}</dd></div>
    if not revision.reason.is_blank() {
      <div><dt>"Reason"</dt><dd class="notes">{revision.reason}</dd></div>
    }
  </dl>
  if revision.made_against != replaced {
    <p class="alert warning">
      "Another revision was accepted after this one was proposed. Its proposer was looking at {revision.made_against.text()}."
    </p>
  }
}

view WithdrawButton(id: Text) {
  <button
    on.click={
      detail = "It will stay on record, and you can propose another."
      if await dialog.confirm("Withdraw this revision?", detail, accept: "Withdraw it") {
        await Server.revisions.withdraw(id)
      }
    }
  >
    "Withdraw"
  </button>
}

type Choice = accept | decline

// If the effect changes while it's on the screen, the next press is stopped and the curator is
// told.
view DecisionForm(review: Review, is_blocked: Bool) {
  live decision = calls.deciding_on(review)

  action decide(choice: Choice, note: Note) {
    skip if running

    match choice {
      :accept => {
        await Server.revisions.accept(@decision.seen, note)
        toasts.show("The revision was accepted.", kind: :success)
      }
      :decline => {
        await Server.revisions.decline(@decision.seen, note)
        toasts.show("The revision was declined.")
      }
    }
  }

  <section>
    <h2>"Your decision"</h2>
    <form class="decision" on.submit={decide(form)}>
      <label>
        "Note for the record"
        <textarea name="note" placeholder="Needed if you decline"></textarea>
      </label>
      <div class="row">
        <button class="primary" name="choice" value="accept" disabled={is_blocked}>"Accept"</button>
        <button name="choice" value="decline">"Decline"</button>
        <small class="muted">
          if is_blocked {
            "Accepting has to wait until no core would run backward."
          } else {
            "The depths and samples are checked again as you accept."
          }
        </small>
      </div>
    </form>
  </section>
}
