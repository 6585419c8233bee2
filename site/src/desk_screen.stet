// The first screen, with all of a writer's stories, the most pressing first.
import icons { Icon }
import widgets/tabs
import ../../share/editor { book_of }
import ../../share/outlook { Outlook, Status }
import ../../src/editors
import ../../src/stories
import ./days
import ./idea_dialog { NewIdeaDialog }
import ./layout { Logo, Shell }
import ./story_list { StoryList, Summary }
import ./timeline { Legend }

table Shelf | label: Str | when_empty: Str {
  active    | "In play"  | "Nothing is in play. Time for a new idea?"
  sold      | "Sold"     | "The stories that you sell will be kept here."
  stale     | "Stale"    | "None of your stories has run out of time."
}

table shelf_for(status: Status) -> Shelf {
  :sold  => :sold
  :stale => :stale
  else   => :active
}

view DeskScreen(edit shelf: Shelf = :active) at "/" in Shell {
  live mine = await Server.stories.mine()
  live listings = await Server.editors.list()
  live book = book_of(@listings)
  live summaries = @mine.map(listed => Summary {
    id: listed.id,
    subject: listed.subject,
    ahead: Outlook(listed.ladder, @book, days.today, listed.last_useful.day_number()),
  })

  var is_adding = false

  <title>"Your stories"</title>
  <header>
    <hgroup><h1>"Your stories"</h1><p>{days.long(days.today)}</p></hgroup>
    <button class="primary" on.click={@is_adding = true}>
      <Icon name={icons.plus}/>"New story"
    </button>
  </header>
  if @mine.is_empty() {
    <FirstSteps/>
  } else {
    <tabs.Tabs
      id="shelves"
      aria-label="Which stories"
      items={Shelf.all}
      selected={@shelf}
      on.select={@shelf = value}
    >
      view label(tab) { "{tab.label} ({on_shelf(@summaries, tab).size})" }
    </tabs.Tabs>
    <tabs.Panel id="shelves" class="stack">
      <ShelfContents shelf={@shelf} summaries={on_shelf(@summaries, @shelf)}/>
    </tabs.Panel>
  }
  if @is_adding { <NewIdeaDialog on.close={@is_adding = false}/> }
}

// Stories in play are listed by how soon they go stale, and the others with the most recent first.
fn on_shelf(summaries: [Summary], shelf: Shelf) -> List<Summary> {
  summaries.filter(it => shelf_for(it.ahead.status()) == shelf).sorted_by(it => {
    if shelf is :active { it.closing_day() } else { -it.closing_day() }
  })
}

view ShelfContents(shelf: Shelf, summaries: List<Summary>) {
  if summaries.is_empty() {
    <p class="empty">{shelf.when_empty}</p>
  } else if shelf is :active {
    <StoryList heading="Your move" summaries={summaries.filter(it => it.ahead.status() != :out)}/>
    <StoryList heading="Their move" summaries={summaries.filter(it => it.ahead.status() == :out)}/>
    <Legend/>
  } else {
    <StoryList heading={shelf.label} summaries={summaries} has_calendar={false}/>
  }
}

view FirstSteps() {
  <div class="empty">
    <Logo/>
    <h2>"Got a story that won't keep?"</h2>
    <p>
      "List it with its last useful date, and rank the editors you'd like to try. You'll see when each one's turn would come, and where time runs out."
    </p>
  </div>
}
