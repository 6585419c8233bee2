// Finds an editor in the book, and adds them to the foot of a ladder.
import locale
import text_search
import widgets/combobox { Combobox }
import ../../share/editor { Editor, Listing }
import ../../share/story { OwnStory }
import ../../src/ladders
import ./days

pub view EditorPicker(own: OwnStory, listings: List<Listing>) {
  var typed = ""
  live offered = candidates(own, listings, @typed)

  if listings.is_empty() {
    <p class="alert">
      "The " <a href="/editors">"editor book"</a> " is empty. A coordinator has to fill it first."
    </p>
    return
  }

  <Combobox
    aria-label="Add an editor"
    placeholder="Add an editor from the book…"
    text={@typed}
    options={@offered}
    mode={:auto_highlight}
    no_options="No other editor in the book matches."
    on.input={@typed = value}
    on.pick={
      @typed = ""
      Server.ladders.add(own.id, value.id)
    }
  >
    view row(listing) {
      entry = listing.editor
      <div class="candidate two-lines">
        <span>"{entry.name}, {entry.outlet}"</span>
        <small>
          if own.ladder.was_pitched_to(listing.id) { "Already tried · " }
          "Usually {days.count(entry.wait_days)}"
          if not entry.wants.is_blank() { " · {entry.wants}" }
        </small>
      </div>
    }
  </Combobox>
}

// These are in order of name, but with those who have already had the story last.
fn candidates(own: OwnStory, listings: [Listing], typed: Str) -> List<Listing> {
  var found = listings.filter(
    it => it.editor.takes_pitches and not own.ladder.has(it.id) and matches(it.editor, typed)
  )
  locale.sort_by(edit found, it => it.editor.name)
  found.sort_by(it => own.ladder.was_pitched_to(it.id))
  found
}

fn matches(entry: Editor, typed: Str) -> Bool {
  typed.words().all(word => text_search.contains("{entry.name} {entry.outlet} {entry.wants}", word))
}
