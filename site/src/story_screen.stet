// One story, with its ladder.
import calls
import icons { Icon }
import router
import widgets/dialog
import ../../share/story { OwnStory }
import ../../src/stories
import ./days
import ./idea_dialog { EditIdeaDialog }
import ./layout { Shell }

view StoryScreen(id: Text) at "/stories/{id}" in Shell {
  live own = await Server.stories.one(id)

  // The subject is kept out of the title, which a browser saves in its history.
  <title>"Your story"</title>
  <StoryHeader own={@own}/>
}

view StoryHeader(own: OwnStory) {
  live last_useful = own.idea.last_useful.day_number()
  live decision = calls.deciding_on(own)
  var is_editing = false

  fn delete() {
    detail = "Its ladder and everything that you've logged for it will be gone for good."
    if await dialog.confirm(
      "Delete this story?",
      detail: detail,
      accept: "Delete it",
      is_destructive: true,
    ) {
      await Server.stories.delete(@decision.seen)
      router.replace("/")
    }
  }

  <header class="story-header">
    <hgroup>
      <h1>{own.idea.subject}</h1>
      <p class="facts">
        <span class="last-useful">
          <Icon name={icons.hourglass}/>
          "Last useful {days.from_now(@last_useful - days.today)}: {days.long(@last_useful)}"
        </span>
        <span><Icon name={icons.lock}/>"Only you can see this"</span>
      </p>
    </hgroup>
    <div class="row">
      <button class="ghost" on.click={@is_editing = true}><Icon name={icons.pencil}/>"Edit"</button>
      <button class="ghost" on.click={await delete()}><Icon name={icons.trash}/>"Delete"</button>
    </div>
  </header>
  if not own.idea.notes.is_blank() { <p class="notes">{own.idea.notes}</p> }
  if @is_editing {
    <EditIdeaDialog own={own} on.close={@is_editing = false}/>
  }
}
