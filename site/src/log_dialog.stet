// The forms for logging a pitch, a new deadline, how it ended, and a late yes.
import calls
import form_state
import time { Date }
import ../../share/editor { Editor }
import ../../share/pitch { Day, Ending, LateYes, Limit, Outcome, Remark }
import ../../share/story { Position }
import ../../src/ladders
import ./days
import ./entry_kind { EntryKind, wording }
import ./form_dialog { FormDialog }
import ./layout { Field, FormButtons }

// What a form is about is fixed when it opens. If the story moves on meanwhile, as on another
// device, the server refuses the form, and doesn't apply it to the next editor.
pub data Entry {
  position: Position,
  editor_id: Text,
  editor: Editor,
  limit: Limit?,
  kind: EntryKind,
}

// allow(unchecked-edit): an Entry is a copy, which no refresh can change.
fn Entry.seen(self) -> calls.Seen<Position> { calls.Seen.of(@position) }

pub view LogDialog(entry: Entry, latest_day: Int, on.close) {
  // The date that a form suggests, and the last that it allows.
  live latest: Text = "{days.date(latest_day)}"

  fn log_ending(outcome: Outcome, answer: Answer) {
    ending = Ending { outcome, day: answer.day, note: answer.note else "" }
    await Server.ladders.log_ending(entry.seen(), ending)
  }

  fn log_late_yes(answer: Answer) {
    sale = LateYes { editor_id: entry.editor_id, day: answer.day, note: answer.note else "" }
    await Server.ladders.log_late_yes(entry.seen(), sale)
  }

  <FormDialog label="Log a {wording(entry.kind).noun}" form_id="log-form" on.close={on.close()}>
    match entry.kind {
      :pitch => <PitchForm entry={entry} latest={@latest} on.close={on.close()}/>
      :deadline => <NewDeadlineForm entry={entry} on.close={on.close()}/>
      :ending(outcome) => <AnswerForm
        entry={entry}
        latest={@latest}
        on.save={await log_ending(outcome, value)}
        on.close={on.close()}
      />
      :late_yes => <AnswerForm
        entry={entry}
        latest={@latest}
        on.save={await log_late_yes(value)}
        on.close={on.close()}
      />
    }
  </FormDialog>
}

// ## A pitch

view PitchForm(entry: Entry, latest: Str, on.close) {
  var typed_day: Text? = none
  live sent_on = Date.parse(@typed_day else latest)

  <form
    id="log-form"
    on.submit={
      await Server.ladders.log_pitch(entry.seen(), entry.editor_id, form)
      on.close()
    }
  >
    <Heading entry={entry}/>
    if not entry.editor.takes_pitches {
      <p class="alert warning">
        "{entry.editor.name} isn't taking pitches. Log this only if you've already sent it."
      </p>
    }
    <DateField
      kind={entry.kind}
      name="day"
      value={latest}
      max={latest}
      on.input={@typed_day = value}
    />
    <SuggestedDeadline sent_on={@sent_on} limit={entry.limit}/>
    <Buttons kind={entry.kind} on.cancel={on.close()}/>
  </form>
}

view SuggestedDeadline(sent_on: Date?, limit: Limit?) {
  // A field that has been emptied would take up a new suggestion, so once the writer has changed
  // the deadline, the suggestion is held as it was.
  var held: Text? = none
  live suggested = @held else suggestion(sent_on, limit)

  fn clear() {
    @held = @suggested
    await form_state.enter("log-form", "deadline", "")
  }

  <div>
    <Field
      label="Deadline"
      hint="Optional. The last day that it's theirs."
      name="deadline"
      type="date"
      value={@suggested}
      data-never-store=""
      on.input={@held = @suggested}
    />
    // Some phones' date pickers can only go back to the suggestion.
    if limit is not none {
      <button type="button" class="link" on.click={await clear()}>"Clear the deadline"</button>
    }
  </div>
}

fn suggestion(sent_on: Date?, limit: Limit?) -> Text {
  deadline = sent_on?.plus_days(limit else return "") else return ""
  "{deadline}"
}

// ## A new deadline

view NewDeadlineForm(entry: Entry, on.close) {
  <form
    id="log-form"
    on.submit={
      await Server.ladders.log_deadline(entry.seen(), form)
      on.close()
    }
  >
    <Heading entry={entry}/>
    if entry.position.last_pitch?.deadline() is some(current) {
      <p>"The deadline is now {days.long(current.day_number())}."</p>
    }
    // This has the name of the server's parameter. It may be in the future, so it has no `max`.
    <DateField kind={entry.kind} name="day"/>
    <Buttons kind={entry.kind} on.cancel={on.close()}/>
  </form>
}

// ## How a pitch ended, or a late yes

data Answer { day: Day, note: Remark? }

view AnswerForm(entry: Entry, latest: Str, on.save: Answer, on.close) {
  <form
    id="log-form"
    on.submit={
      // allow(unchecked-edit): the form only suggests today's date.
      await on.save(form)
      on.close()
    }
  >
    <Heading entry={entry}/>
    <DateField kind={entry.kind} name="day" value={latest} max={latest}/>
    <Field label="Note" hint={wording(entry.kind).note_hint} name="note" autocomplete="off"/>
    <Buttons kind={entry.kind} on.cancel={on.close()}/>
  </form>
}

// ## What the forms share

view Heading(entry: Entry) {
  <hgroup>
    <h2>"Log a {wording(entry.kind).noun}"</h2>
    <p>"{entry.editor.name} at {entry.editor.outlet}"</p>
  </hgroup>
}

// The date isn't kept, or an old one could come back in another editor's form.
view DateField(kind: EntryKind, ...input) {
  <Field label={wording(kind).date_label} type="date" required data-never-store="" .../>
}

view Buttons(kind: EntryKind, on.cancel) {
  <FormButtons accept="Log the {wording(kind).noun}" on.cancel={on.cancel()}/>
}
