// The forms that describe and date a marker.
import editing { Draft }
import widgets/dialog
import ../../src/markers
import ../../src/state { MarkerDetails }
import ./layout { Field }
import ./parts { FormButtons, UnitField }

pub view NewMarkerDialog(on.close) {
  <dialog.Dialog aria-label="New marker" on.close={on.close()}>
    <form
      on.submit={
        _ = await Server.markers.add(form)
        on.close()
      }
    >
      <h2>"New marker"</h2>
      <Field label="Name" name="name" placeholder="Vedde Ash" required autofocus/>
      <Field label="Volcano" name="volcano" placeholder="Katla, Iceland"/>
      <div class="pair">
        <UnitField label="Age" unit="years BP" name="age" required/>
        <UnitField
          label="Uncertainty"
          unit="± years"
          name="uncertainty"
          inputmode="numeric"
          required
        />
      </div>
      <Field label="Source" name="source" placeholder="Authors, year and DOI" required/>
      <label>"Notes" <textarea name="notes" placeholder="How to recognize it"></textarea></label>
      <p class="muted">"From now on, its age changes only when a curator accepts a revision."</p>
      <FormButtons submit="Register" on.cancel={on.close()}/>
    </form>
  </dialog.Dialog>
}

pub view MarkerDetailsDialog(id: Text, details: MarkerDetails, on.close) {
  var draft = Draft.of(details)

  <dialog.Dialog aria-label="Marker details" on.close={on.close()}>
    <form
      edits={edit @draft}
      key={id}
      on.submit={
        await Server.markers.describe(id, form)
        on.close()
      }
    >
      <h2>"Marker details"</h2>
      <Field label="Name" value={edit @draft.name} required autofocus/>
      <Field label="Volcano" value={edit @draft.volcano}/>
      <label>"Notes" <textarea value={edit @draft.notes}></textarea></label>
      <FormButtons submit="Save" on.cancel={on.close()}/>
    </form>
  </dialog.Dialog>
}
