// The coordinator's forms for adding an editor to the book, and for changing an entry.
import calls { Edit }
import editing { Draft }
import widgets/dialog
import ../../share/editor { Editor, Listing }
import ../../src/editors
import ./form_dialog { FormDialog }
import ./layout { Field, FormButtons }

pub view NewEditorDialog(on.close) {
  var draft = Draft<Editor>.blank()

  <FormDialog label="New editor" form_id="editor-form" on.close={on.close()}>
    <form
      id="editor-form"
      edits={edit @draft}
      key={1}
      on.submit={
        _ = await Server.editors.add(form)
        on.close()
      }
    >
      <h2>"New editor"</h2>
      <EditorFields entry={edit @draft}/>
      <FormButtons accept="Add to the book" on.cancel={on.close()}/>
    </form>
  </FormDialog>
}

pub view EditEditorDialog(listing: Listing, on.close) {
  var draft = Draft.of(listing.editor)

  fn save(change: Edit<Editor>) {
    is_renamed = @draft.name.value() != listing.editor.name
    if is_renamed and not await confirm_rename(listing.editor.name) { return }
    _ = await Server.editors.update(listing.id, change)
    on.close()
  }

  <FormDialog label="Edit an editor" form_id="editor-form" on.close={on.close()}>
    <form id="editor-form" edits={edit @draft} key={listing.id} on.submit={await save(form)}>
      <h2>{listing.editor.name}</h2>
      <EditorFields entry={edit @draft}/>
      <div>
        <label>
          <input type="checkbox" role="switch" checked={edit @draft.takes_pitches}/>
          "Taking pitches"
        </label>
        <small class="hint">
          "Turn this off if they've left or are away. Every ladder skips them."
        </small>
      </div>
      <FormButtons accept="Save" on.cancel={on.close()}/>
    </form>
  </FormDialog>
}

// This is asked even if nobody has pitched them, or it would tell a coordinator who has been.
fn confirm_rename(name: Str) -> Bool {
  await dialog.confirm(
    "Change {name}'s name?",
    detail: "Every writer's past pitches and sales will show the new name. If someone has taken over from them, add their successor as a new editor instead.",
    accept: "Change the name",
    decline: "Keep editing",
  )
}

view EditorFields(edit entry: Draft<Editor>) {
  <div class="field-pair">
    <Field label="Name" value={edit @entry.name} required autocomplete="off"/>
    <Field label="Publication" value={edit @entry.outlet} required/>
    <Field
      label="Usual wait in days"
      hint="Count weekends too."
      type="number"
      value={edit @entry.wait_days}
      required
    />
    <Field
      label="Email"
      hint="Optional."
      type="email"
      value={edit @entry.email}
      autocomplete="off"
    />
  </div>
  <div><label>"What they want" <textarea value={edit @entry.wants}></textarea></label></div>
}
