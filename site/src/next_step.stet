// Where a story stands, with the buttons that log what happens next.
import calls
import icons { Icon }
import widgets/dialog
import widgets/menus
import widgets/toasts
import ../../share/outlook { Outlook, Rung }
import ../../share/story { Position }
import ../../src/ladders
import ./advice { StatusBadge }
import ./entry_kind { EntryKind, wording }
import ./log_dialog { Entry, LogDialog }

pub view NextStep(position: Position, ahead: Outlook) {
  live status = ahead.status()
  var logging: Entry? = none

  fn begin(rung: Rung, kind: EntryKind) {
    @logging = Entry {
      position,
      editor_id: rung.editor_id,
      editor: rung.editor,
      limit: rung.limit,
      kind,
    }
  }

  <div class="card next-step">
    if @status is not :sold | :stale | :stale_but_out and ahead.editors_left() > 0 {
      <p class="tally" class.none-left={ahead.tries_left() == 0}>
        <strong>"{ahead.tries_left()} of {ahead.editors_left()}"</strong>
        <span>"waiting editors can be tried before it goes stale"</span>
      </p>
    }
    <div class="standing">
      <StatusBadge status={@status}/>
      <h2>{advice.headline(ahead)}</h2>
      <p class="advice">{advice.detail(ahead)}</p>
      <div class="row">
        if @status != :sold and ahead.holder() is some(holder) {
          <button on.click={begin(holder, :ending(:sold))}><Icon name={icons.check}/>"Sold"</button>
          <button on.click={begin(holder, :ending(:refused))}>
            <Icon name={icons.x}/>"Refused"
          </button>
          <button on.click={begin(holder, :ending(:withdrawn))}>
            <Icon name={icons.corner_up_left}/>"Withdrawn"
          </button>
          <button on.click={begin(holder, :deadline)}>
            <Icon name={icons.timer}/>"New deadline"
          </button>
          <MailLink rung={holder}/>
        } else if ahead.can_log_pitch() and ahead.next() is some(next) {
          if @status is :ready {
            <button class="primary" on.click={begin(next, :pitch)}>
              <Icon name={icons.send}/>"I've pitched it"
            </button>
            <MailLink rung={next}/>
          } else {
            <button on.click={begin(next, :pitch)}>"Log an earlier pitch"</button>
          }
        }
        if ahead.can_log_pitch() {
          <EditorMenu
            words="I pitched a skipped editor"
            rungs={ahead.passed_over()}
            on.pick={begin(value, :pitch)}
          />
        }
        if ahead.holder() is none {
          <EditorMenu
            words="Log a late yes"
            rungs={ahead.came_back()}
            on.pick={begin(value, :late_yes)}
          />
        }
        if ahead.last_entry() is some(last) {
          <UndoButton position={position} name={last.editor.name}/>
        }
      </div>
      if @status != :sold and ahead.holder() is some(holder) and not ahead.came_back().is_empty() {
        <small class="hint">
          "To log another editor's late yes, withdraw the story from {holder.editor.name} first."
        </small>
      }
    </div>
  </div>
  if @logging is some(entry) {
    <LogDialog entry={entry} latest_day={ahead.latest_day()} on.close={@logging = none}/>
  }
}

view EditorMenu(words: Str, rungs: List<Rung>, on.pick: Rung) {
  if rungs.is_empty() { return }
  <menus.Menu>
    view label() { {words} <Icon name={icons.chevron_down}/> }
    for rung in rungs key rung.editor_id {
      <menus.MenuItem on.click={on.pick(rung)}>
        <span class="choice">"{rung.editor.name} at {rung.editor.outlet}"</span>
      </menus.MenuItem>
    }
  </menus.Menu>
}

view MailLink(rung: Rung) {
  if rung.editor.email is some(address) {
    to: Text = "{address}"
    <a class="button ghost" href="mailto:{to}">
      <Icon name={icons.mail}/>"Email them"
    </a>
  }
}

view UndoButton(position: Position, name: Str) {
  live decision = calls.deciding_on(position)
  live noun = wording(entry_kind.last(position)).noun

  fn undo() {
    logged = "the {@noun} that you logged for {name}"
    if await dialog.confirm("Take back {logged}?", accept: "Take it back") {
      await Server.ladders.undo(@decision.seen)
      toasts.show("Took back {logged}.")
    }
  }

  <button class="ghost small end" on.click={await undo()}>
    <Icon name={icons.undo_2}/>"Undo the {@noun}"
  </button>
}
