// The coordinator's forms for adding an editor to the book, and for changing an entry.
import editing { Draft }
import ../../share/editor { Editor, Listing }
import ../../src/editors
import ./form_dialog { FormDialog }
import ./layout { Field, FormButtons }

pub view NewEditorDialog(on.close) {
  var draft = Draft<Editor>.blank()

  <FormDialog label="New editor" form_id="editor-form" on.close={on.close()}>
    <form
      id="editor-form"
      edits={edit @draft}
      key={1}
      on.submit={
        _ = await Server.editors.add(form)
        on.close()
      }
    >
      <h2>"New editor"</h2>
      <EditorFields entry={edit @draft}/>
      <FormButtons accept="Add to the book" on.cancel={on.close()}/>
    </form>
  </FormDialog>
}

pub view EditEditorDialog(listing: Listing, on.close) {
  var draft = Draft.of(listing.editor)

  <FormDialog label="Edit an editor" form_id="editor-form" on.close={on.close()}>
    <form
      id="editor-form"
      edits={edit @draft}
      key={listing.id}
      on.submit={
        await Server.editors.update(listing.id, form)
        on.close()
      }
    >
      <h2>{listing.editor.name}</h2>
      <EditorFields entry={edit @draft}/>
      <div>
        <label>
          <input type="checkbox" role="switch" checked={edit @draft.takes_pitches}/>
          "Taking pitches"
        </label>
        <small class="hint">
          "Turn this off if they've left or are away. Every ladder skips them."
        </small>
      </div>
      <FormButtons accept="Save" on.cancel={on.close()}/>
    </form>
  </FormDialog>
}

view EditorFields(edit entry: Draft<Editor>) {
  <div class="field-pair">
    <Field label="Name" value={edit @entry.name} required autocomplete="off"/>
    <Field label="Publication" value={edit @entry.outlet} required/>
    <Field
      label="Usual wait in days"
      hint="Count weekends too."
      type="number"
      value={edit @entry.wait_days}
      required
    />
    <Field
      label="Email"
      hint="Optional."
      type="email"
      value={edit @entry.email}
      autocomplete="off"
    />
  </div>
  <div><label>"What they want" <textarea value={edit @entry.wants}></textarea></label></div>
}
