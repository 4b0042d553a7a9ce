// The forms that name and describe a core, and hand it over.
import editing { Draft }
import router
import widgets/dialog
import ../../src/cores
import ../../src/handover
import ../../src/state { CoreDetails }
import ./layout { Field }
import ./parts { FormButtons }

pub view NewCoreDialog(on.close) {
  var draft = Draft<CoreDetails>.blank()

  <dialog.Dialog aria-label="New core" on.close={on.close()}>
    <form
      edits={edit @draft}
      key={1}
      on.submit={
        id = await Server.cores.add(form)
        form.reset()
        router.push("/cores/{id}")
      }
    >
      <h2>"New core"</h2>
      <CoreFields details={edit @draft}/>
      <FormButtons submit="Add core" on.cancel={on.close()}/>
    </form>
  </dialog.Dialog>
}

pub view CoreDetailsDialog(id: Text, details: CoreDetails, on.close) {
  var draft = Draft.of(details)

  <dialog.Dialog aria-label="Core details" on.close={on.close()}>
    <form
      edits={edit @draft}
      key={id}
      on.submit={
        await Server.cores.describe(id, form)
        on.close()
      }
    >
      <h2>"Core details"</h2>
      <CoreFields details={edit @draft}/>
      <FormButtons submit="Save" on.cancel={on.close()}/>
    </form>
  </dialog.Dialog>
}

view CoreFields(edit details: Draft<CoreDetails>) {
  <Field label="Name" value={edit @details.name} placeholder="KRA-24A" required autofocus/>
  <Field label="Lake" value={edit @details.lake} placeholder="Kråkenes, Norway"/>
  <div>
    <label>
      "Year cored"
      <input
        aria-label="Year cored"
        aria-describedby="year-hint"
        inputmode="numeric"
        autocomplete="off"
        value={edit @details.year}
      />
      <small id="year-hint">
        "This dates the mud at 0 cm. Leave it empty if the core's top was lost."
      </small>
    </label>
  </div>
  <label>
    "Notes"
    <textarea value={edit @details.notes} placeholder="When and how it was taken"></textarea>
  </label>
}

// Draws nothing for someone who may not hand the core over.
pub view HandOverButton(id: Text, is_mine: Bool) {
  live candidates = Server.handover.candidates(id)
  var is_choosing = false

  if @candidates is some(colleagues) and not colleagues.is_empty() {
    <button class="ghost" on.click={@is_choosing = true}>"Hand over"</button>
    if @is_choosing {
      <dialog.Dialog aria-label="Hand over this core" on.close={@is_choosing = false}>
        <form
          on.submit={
            await Server.handover.hand_over(id, form)
            @is_choosing = false
          }
        >
          <h2>"Hand over this core"</h2>
          <p>"Only its new owner will be able to change its depths, or to hand it back."</p>
          if not is_mine {
            <p>"Since it isn't yours, nobody will ever be able to delete it."</p>
          }
          <label>
            "New owner"
            <select name="new_owner_id" required>
              <option value="">"Choose someone"</option>
              for colleague in colleagues { <option value={colleague.id}>{colleague.name}</option> }
            </select>
          </label>
          <FormButtons submit="Hand it over" on.cancel={@is_choosing = false}/>
        </form>
      </dialog.Dialog>
    }
  }
}
