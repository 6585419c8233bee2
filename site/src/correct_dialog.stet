// The form for putting right a rung's days and its note.
import calls
import editing { Draft }
import ../../share/correction { Details }
import ../../share/editor { Editor }
import ../../share/story { OpenedRung }
import ../../src/ladders
import ./days
import ./entry_kind { wording }
import ./form_dialog { FormDialog }
import ./layout { Field, FormButtons }

// `opened` is a copy from when the form opened. If that rung changes meanwhile, the server refuses
// the form, and doesn't merge it or apply it to whoever has that place now.
pub view CorrectDialog(opened: OpenedRung, editor: Editor, latest_day: Int, on.close) {
  live kind = entry_kind.last_dated(opened.logged)
  live title = if @kind is :late_yes { "Correct the late yes" } else { "Correct the pitch" }
  live latest: Text = "{days.date(latest_day)}"

  // allow(unchecked-edit): the server checks the whole rung, by its Seen.
  var draft = Draft.of(opened.logged?.details() else Details {})

  <FormDialog label={@title} form_id="correct-form" on.close={on.close()}>
    <form
      id="correct-form"
      edits={edit @draft}
      key={opened.place}
      on.submit={
        // allow(unchecked-edit): no refresh can change `opened`.
        await Server.ladders.correct(calls.Seen.of(opened), form)
        on.close()
      }
    >
      <hgroup><h2>{@title}</h2><p>"{editor.name} at {editor.outlet}"</p></hgroup>
      // The dates aren't kept, or an old one could come back in another rung's form.
      if @kind is not :late_yes {
        <Field
          label="Sent on"
          type="date"
          value={edit @draft.sent_on}
          max={@latest}
          required
          data-never-store=""
        />
      }
      if @kind is not :pitch {
        words = wording(@kind)
        <Field
          label={words.date_label}
          type="date"
          value={edit @draft.day}
          max={@latest}
          required
          data-never-store=""
        />
        <Field
          label="Note"
          hint="Leave it blank for none."
          value={edit @draft.note}
          autocomplete="off"
        />
      }
      <FormButtons accept="Save" on.cancel={on.close()}/>
    </form>
  </FormDialog>
}
