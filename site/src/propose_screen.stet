// Where a researcher proposes a new age, and sees its effect before they send it.
import calls
import drafts
import editing { Draft }
import router
import ../../share/dating { Dating }
import ../../share/effects { room }
import ../../src/markers
import ../../src/revisions { Suggestion }
import ./effects_view { EffectCards, EffectSummary }
import ./layout { Field, Shell }
import ./parts { FormButtons, UnitField }
import ./words { room_text }

view ProposeScreen(id: Text) at "/markers/{id}/revise" in Shell {
  live marker = await Server.markers.one(id)
  live standing = @marker.standing
  live decision = calls.deciding_on(@standing.dating)
  var draft = Draft<Suggestion>.blank()

  // The effect is shown as soon as there's an age.
  live typed = @draft.dating.age.value().map(age => Dating {
    ..@standing.dating,
    age,
    uncertainty: @draft.dating.uncertainty.value() else 0,
  })

  // `decision` only knows of changes since this screen appeared, and the typing may be older. It
  // begins with the first key, or again once every field has been emptied.
  fn note_edition() {
    numbers = "{@draft.dating.age.text()}{@draft.dating.uncertainty.text()}"
    if "{numbers}{@draft.dating.source.text()}{@draft.reason.text()}".is_empty() {
      @draft.edition.set(none)
    } else if @draft.edition.value() is none {
      @draft.edition.set(@marker.edition)
    }
  }

  <title>"Revise {@marker.details.name}"</title>
  <header>
    <hgroup>
      <h1>"Revise {@marker.details.name}"</h1>
      <p>"The register has {@standing.dating.text()}. Nothing changes until a curator accepts."</p>
    </hgroup>
  </header>
  <div class="beside">
    <form
      class="card"
      edits={edit @draft}
      key={id}
      on.input={note_edition()}
      on.submit={
        revision_id = await Server.revisions.propose(id, @decision.seen, form) catch error {
          // They're asked to look again just once for each change.
          if error.code == "changed_elsewhere" { @draft.edition.set(@marker.edition) }
          fail error
        }

        form.reset()
        router.push("/revisions/{revision_id}")
      }
    >
      <div class="pair">
        <UnitField label="New age" unit="BP" value={edit @draft.dating.age} required autofocus/>
        <UnitField
          label="Uncertainty"
          unit="± years"
          inputmode="numeric"
          value={edit @draft.dating.uncertainty}
          required
        />
      </div>
      <p class="muted room">{room_text(room(@standing.citations))}</p>
      <Field
        label="Source"
        placeholder="Authors, year and DOI"
        value={edit @draft.dating.source}
        required
      />
      <label>
        "Reason"
        <textarea value={edit @draft.reason} placeholder="Why is this age better?"></textarea>
      </label>
      <drafts.Autosave name="proposal"/>
      <FormButtons submit="Propose" has_draft on.cancel={router.push("/markers/{id}")}/>
    </form>
    <div class="stack">
      if @typed is some(dating) {
        <EffectSummary standing={@standing} dating={dating}/>
        <EffectCards standing={@standing} dating={dating}/>
      } else {
        <p class="empty">"Enter an age to see how each core would shift."</p>
      }
    </div>
  </div>
}
