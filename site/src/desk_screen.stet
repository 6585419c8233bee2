// The first screen, with all of a writer's stories.
import icons { Icon }
import ../../src/stories
import ./idea_dialog { NewIdeaDialog }
import ./layout { Logo, Shell }

view DeskScreen() at "/" in Shell {
  live mine = await Server.stories.mine()
  var is_adding = false

  <title>"Your stories"</title>
  <header>
    <h1>"Your stories"</h1>
    <button class="primary" on.click={@is_adding = true}>
      <Icon name={icons.plus}/>"New story"
    </button>
  </header>
  if @mine.is_empty() { <FirstSteps/> }
  <ul class="list">
    for own in @mine {
      <li><a href="/stories/{own.id}">{own.idea.subject}</a></li>
    }
  </ul>
  if @is_adding { <NewIdeaDialog on.close={@is_adding = false}/> }
}

view FirstSteps() {
  <div class="empty">
    <Logo/>
    <h2>"Got a story that won't keep?"</h2>
    <p>
      "List it with its last useful date, and rank the editors you'd like to try. You'll see when each one's turn would come, and where time runs out."
    </p>
  </div>
}
