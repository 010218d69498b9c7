// The dialogs in which an officer fills in a matter's details.
import editing { Draft }
import router
import widgets/dialog { Dialog }
import ../../src/matters { Details }
import ./layout { Field, PrivateForm }

pub view NewMatterDialog(on.close) {
  var draft = Draft<Details>.blank()

  <Dialog aria-label="List a matter" on.close={on.close()}>
    <PrivateForm
      id="new-matter"
      edits={edit @draft}
      key={1}
      on.submit={
        id = await Server.matters.add(form)
        router.push("/matters/{id}")
      }
    >
      <h2>"List a matter"</h2>
      <DetailsFields details={edit @draft}/>
      <footer>
        <button type="button" on.click={on.close()}>"Cancel"</button>
        <button class="primary">"List matter"</button>
      </footer>
    </PrivateForm>
  </Dialog>
}

pub view EditMatterDialog(id: Int, details: Details, on.close) {
  var draft = Draft.of(details)

  <Dialog aria-label="Edit this matter" on.close={on.close()}>
    <PrivateForm
      id="edited-matter"
      edits={edit @draft}
      key={id}
      on.submit={
        await Server.matters.update(id, form)
        on.close()
      }
    >
      <h2>"Edit this matter"</h2>
      <DetailsFields details={edit @draft}/>
      <footer>
        <button type="button" on.click={on.close()}>"Cancel"</button>
        <button class="primary">"Save"</button>
      </footer>
    </PrivateForm>
  </Dialog>
}

view DetailsFields(edit details: Draft<Details>) {
  <p class="muted">
    "Lawyers on the other side see the title and the client, so keep secrets out of them."
  </p>
  <Field label="Title" value={edit @details.title} required autofocus/>
  <Field label="Client's name" value={edit @details.client} required/>
  <Field label="Lawyers needed" type="number" value={edit @details.lawyers_needed} required/>
}
