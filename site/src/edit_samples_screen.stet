// Where an owner pastes or edits a core's saved samples.
import drafts
import editing { Draft }
import router
import widgets/toasts
import ../../share/sample_list { list_text }
import ../../src/cores
import ../../src/samples { PastedList }
import ./layout { Shell }
import ./parts { FormButtons }

view EditSamplesScreen(id: Text) at "/cores/{id}/samples" in Shell {
  live contents = await Server.cores.to_edit(id)
  live saved = PastedList { lines: list_text(@contents.samples) }
  var draft = Draft.of(@saved)

  <title>"Samples in {@contents.details.name}"</title>
  <header>
    <hgroup>
      <h1>"Samples in {@contents.details.name}"</h1>
      <p>"This list replaces the last one, and everyone in the group can see it."</p>
    </hgroup>
  </header>
  <form
    class="card sample-list"
    edits={edit @draft}
    key={id}
    on.submit={
      await Server.samples.save(id, form)
      toasts.show("The samples were saved.", kind: :success)
      router.push("/cores/{id}")
    }
  >
    <p class="muted">
      "Give a label, then a tab or a semicolon, and then a depth or a slice in cm. Two columns from a spreadsheet will do."
    </p>
    <label>
      "Samples, one to a line"
      <textarea
        value={edit @draft.lines}
        placeholder="S1; 20.25\nS2; 60-61"
        spellcheck="false"
      ></textarea>
    </label>
    <drafts.Autosave name="samples"/>
    <FormButtons submit="Save samples" has_draft on.cancel={router.push("/cores/{id}")}/>
  </form>
}
