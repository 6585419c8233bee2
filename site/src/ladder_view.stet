// A story's ladder: who has had it, who is waiting, and the point where time runs out.
import icons { Icon }
import extra/sortable
import ../../share/outlook { Outlook, Rung }
import ../../src/ladders
import ./days
import ./rung_row { RungRow }
import ./timeline { Axis, Scale }

// `on.correct` is given a place among the rungs.
pub view LadderView(story_id: Str, ahead: Outlook, on.limit: Rung, on.correct: Int) {
  live scale = Scale.around(ahead.rungs(), [ahead.today, ahead.last_useful])

  if ahead.rungs().is_empty() { return }
  <div class="ladder">
    <div class="ladder-axis"><div><Axis scale={@scale}/></div></div>
    <ol class="tried" aria-label="Editors who have had it">
      for i, rung in ahead.tried key i {
        <li>
          <RungRow rung={rung} number={i + 1} ahead={ahead} scale={@scale}>
            <CorrectButton what="pitch {i + 1} to {rung.editor.name}" on.click={on.correct(i)}/>
          </RungRow>
        </li>
      }
      if ahead.late_yes is some(sale) {
        <li>
          <RungRow rung={sale} number={none} ahead={ahead} scale={@scale}>
            <CorrectButton
              what="{sale.editor.name}'s late yes"
              on.click={on.correct(ahead.tried.size)}
            />
          </RungRow>
        </li>
      }
    </ol>
    if ahead.status() != :sold and not ahead.waiting.is_empty() {
      <WaitingRungs story_id={story_id} ahead={ahead} scale={@scale} on.limit={on.limit(value)}/>
    }
  </div>
}

view CorrectButton(what: Str, ...button) {
  <button class="small correct" aria-label="Correct {what}" ...>"Correct"</button>
}

view WaitingRungs(story_id: Str, ahead: Outlook, scale: Scale, on.limit: Rung) {
  live board = sortable.board(
    [ahead.waiting],
    rung => rung.editor_id,
    rung => rung.editor.name,
    on.move: Server.ladders.move(story_id, value.id, value.before),
  )

  <sortable.Column class="waiting" board={@board} index={0} label="Editors who are waiting">
    view row(rung) {
      <div class.is-dragging={@board.holding is not none}>
        <WaitingRung
          story_id={story_id}
          rung={rung}
          ahead={ahead}
          scale={scale}
          on.limit={on.limit(rung)}
        />
      </div>
    }
  </sortable.Column>
  if ahead.cutoff == ahead.waiting.size { <Cutoff last_useful={ahead.last_useful}/> }
}

view WaitingRung(story_id: Str, rung: Rung, ahead: Outlook, scale: Scale, on.limit) {
  live place = ahead.waiting.find_where(other => other.editor_id == rung.editor_id) else 0

  if @place == ahead.cutoff { <Cutoff last_useful={ahead.last_useful}/> }
  <RungRow rung={rung} number={ahead.tried.size + @place + 1} ahead={ahead} scale={scale}>
    <button
      class="ghost icon small"
      aria-label="Set a limit for {rung.editor.name}"
      data-tip="Set a limit"
      on.click={on.limit()}
    >
      <Icon name={icons.timer}/>
    </button>
    <button
      class="ghost icon small"
      aria-label="Take {rung.editor.name} off the ladder"
      on.click={await Server.ladders.remove(story_id, rung.editor_id)}
    >
      <Icon name={icons.x}/>
    </button>
  </RungRow>
}

view Cutoff(last_useful: Int) {
  live verb = if days.today > last_useful { "ran" } else { "runs" }

  <p class="cutoff">
    <Icon name={icons.hourglass}/>"Time {@verb} out here, after {days.short(last_useful)}"
  </p>
}
