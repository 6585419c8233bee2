// The forms for logging a pitch, a new deadline, how it ended, and a late yes.
import calls
import form_state
import time { Date }
import ../../share/editor { Editor }
import ../../share/pitch { Day, Ending, LateYes, Limit, Remark }
import ../../share/story { Position }
import ../../src/ladders
import ./days
import ./entry_kind { EntryKind, wording }
import ./form_dialog { FormDialog }
import ./layout { Field, FormButtons }

// What a form is about is fixed when it opens. If the story moves on meanwhile, as on another
// device, the server refuses the form, and doesn't apply it to the next editor.
pub data Entry {
  position: Position,
  editor_id: Text,
  editor: Editor,
  limit: Limit?,
  kind: EntryKind,
}

pub view LogDialog(entry: Entry, latest_day: Int, on.close) {
  live words = wording(entry.kind)

  // A deadline is the one date that may be in the future.
  live latest: Text? = if entry.kind is :deadline { none } else { "{days.date(latest_day)}" }
  var typed_day: Text? = none
  live sent_on = Date.parse(@typed_day else @latest else "")

  fn save(day: Day, note: Remark?, deadline: Day?) {
    // allow(unchecked-edit): an Entry is a copy, which no refresh can change.
    seen = calls.Seen.of(entry.position)
    match entry.kind {
      :pitch => await Server.ladders.log_pitch(seen, entry.editor_id, day, deadline)
      :deadline => await Server.ladders.log_deadline(seen, day)
      :ending(outcome) =>
        await Server.ladders.log_ending(seen, Ending { outcome, day, note: note else "" })
      :late_yes => {
        sale = LateYes { editor_id: entry.editor_id, day, note: note else "" }
        await Server.ladders.log_late_yes(seen, sale)
      }
    }
  }

  <FormDialog label="Log a {@words.noun}" form_id="log-form" on.close={on.close()}>
    <form
      id="log-form"
      on.submit={
        // allow(unchecked-edit): the form only suggests today's date.
        await save(form)
        on.close()
      }
    >
      <hgroup>
        <h2>"Log a {@words.noun}"</h2>
        <p>"{entry.editor.name} at {entry.editor.outlet}"</p>
      </hgroup>
      if entry.kind is :deadline and entry.position.last_pitch?.deadline() is some(current) {
        <p>"The deadline is now {days.long(current.day_number())}."</p>
      }
      if entry.kind is :pitch and not entry.editor.takes_pitches {
        <p class="alert warning">
          "{entry.editor.name} isn't taking pitches. Log this only if you've already sent it."
        </p>
      }
      // The date isn't kept, or an old one could come back in another editor's form.
      <Field
        label={@words.date_label}
        name="day"
        type="date"
        value={@latest else ""}
        max={@latest}
        required
        data-never-store=""
        on.input={@typed_day = value}
      />
      if entry.kind is :pitch { <DeadlineField sent_on={@sent_on} limit={entry.limit}/> }
      <fieldset name="note" class="unboxed">
        if entry.kind is :ending(_) | :late_yes {
          <Field label="Note" hint={@words.note_hint} name="note" autocomplete="off"/>
        }
      </fieldset>
      <FormButtons accept="Log the {@words.noun}" on.cancel={on.close()}/>
    </form>
  </FormDialog>
}

view DeadlineField(sent_on: Date?, limit: Limit?) {
  // A field that has been emptied would take up a new suggestion, so once the writer has changed
  // the deadline, the suggestion is held as it was.
  var held: Text? = none
  live suggested = @held else suggestion(sent_on, limit)

  fn clear() {
    @held = @suggested
    await form_state.enter("log-form", "deadline", "")
  }

  <div>
    <Field
      label="Deadline"
      hint="Optional. The last day that it's theirs."
      name="deadline"
      type="date"
      value={@suggested}
      data-never-store=""
      on.input={@held = @suggested}
    />
    // Some phones' date pickers can only go back to the suggestion.
    if limit is not none {
      <button type="button" class="link" on.click={await clear()}>"Clear the deadline"</button>
    }
  </div>
}

fn suggestion(sent_on: Date?, limit: Limit?) -> Text {
  deadline = sent_on?.plus_days(limit else return "") else return ""
  "{deadline}"
}
