// One story, with its ladder.
import calls
import icons { Icon }
import router
import widgets/dialog
import ../../share/editor { Editor, Listing, book_of }
import ../../share/fit { Offer }
import ../../share/outlook { Outlook }
import ../../share/story { OpenedRung, OwnStory, Position }
import ../../src/editors
import ../../src/ladders
import ../../src/stories
import ./correct_dialog { CorrectDialog }
import ./days
import ./editor_picker { EditorPicker }
import ./fit_offer { FitOffer }
import ./idea_dialog { EditIdeaDialog }
import ./ladder_view { LadderView }
import ./layout { Shell }
import ./limit_dialog { LimitDialog, Limited }
import ./next_step { NextStep }
import ./timeline { Legend }

view StoryScreen(id: Text) at "/stories/{id}" in Shell {
  live own = await Server.stories.one(id)
  live listings = await Server.editors.list()
  live book = book_of(@listings)

  // A move shows at once, with its new dates, before the server has saved it.
  live shown_ladder = {
    var moved = copy @own.ladder
    for call in Server.ladders.move.pending {
      if call.args.id == id { moved.move(call.args.editor_id, call.args.above) }
    }

    moved
  }

  live ahead = Outlook(@shown_ladder, @book, days.today, @own.idea.last_useful.day_number())
  live offer = fit.offer(@shown_ladder, @book, days.today, @ahead.last_useful)

  // The subject is kept out of the title, which a browser saves in its history.
  <title>"Your story"</title>
  <StoryHeader own={@own}/>
  <NextStep position={Position(id, @own.ladder)} ahead={@ahead}/>
  <LadderCard own={@own} listings={@listings} ahead={@ahead} offer={@offer}/>
}

view LadderCard(own: OwnStory, listings: List<Listing>, ahead: Outlook, offer: Offer?) {
  live is_sold = own.ladder.is_sold()
  var limiting: Limited? = none
  var correcting: (OpenedRung, Editor)? = none

  <div class="card ladder-card">
    <div class="ladder-head">
      <hgroup>
        <h2>"The ladder"</h2>
        if not @is_sold {
          <p>
            "Put your first choice at the top. Drag an editor up or down, and the dates follow."
          </p>
        }
      </hgroup>
      if not @is_sold {
        <button class="small" on.click={@limiting = :story}>
          <Icon name={icons.timer}/>
          if own.ladder.story_limit is some(limit) {
            "Story limit: {days.count(limit)}"
          } else {
            "Set a story limit"
          }
        </button>
      }
    </div>
    if offer is some(offered) { <FitOffer own={own} offer={offered}/> }
    <LadderView
      story_id={own.id}
      ahead={ahead}
      on.limit={@limiting = :editor(value)}
      on.correct={@correcting = (own.rung_at(value), ahead.rungs()[value].editor)}
    />
    if not @is_sold {
      <div class="ladder-foot">
        <div class="picker"><EditorPicker own={own} listings={listings}/></div>
        if not ahead.rungs().is_empty() { <Legend/> }
      </div>
    }
  </div>
  if @limiting is some(limited) {
    <LimitDialog own={own} limited={limited} on.close={@limiting = none}/>
  }
  if @correcting is some((opened, editor)) {
    <CorrectDialog
      opened={opened}
      editor={editor}
      latest_day={ahead.latest_day()}
      on.close={@correcting = none}
    />
  }
}

view StoryHeader(own: OwnStory) {
  live last_useful = own.idea.last_useful.day_number()
  live decision = calls.deciding_on(own)
  var is_editing = false

  fn delete() {
    detail = "Its ladder and everything that you've logged for it will be gone for good."
    if await dialog.confirm(
      "Delete this story?",
      detail: detail,
      accept: "Delete it",
      is_destructive: true,
    ) {
      await Server.stories.delete(@decision.seen)
      router.replace("/")
    }
  }

  <header class="story-header">
    <hgroup>
      <h1>{own.idea.subject}</h1>
      <p class="facts">
        <span class.last-useful={not own.ladder.is_sold()}>
          <Icon name={icons.hourglass}/>
          "Last useful {days.from_now(@last_useful - days.today)}: {days.long(@last_useful)}"
        </span>
        <span><Icon name={icons.lock}/>"Only you can see this"</span>
      </p>
    </hgroup>
    <div class="row">
      <button class="ghost" on.click={@is_editing = true}><Icon name={icons.pencil}/>"Edit"</button>
      <button class="ghost" on.click={await delete()}><Icon name={icons.trash}/>"Delete"</button>
    </div>
  </header>
  if not own.idea.notes.is_blank() { <p class="notes">{own.idea.notes}</p> }
  if @is_editing {
    <EditIdeaDialog own={own} on.close={@is_editing = false}/>
  }
}
