// Putting right a rung's days and its note.
import calls { Edit }
import test_tabs { BrowserTab, css }
import server/scenarios { kill, start, wait }
import /share/editor { Editor }
import /share/pitch { Ending, LateYes }
import /share/samples { bees, ended, from_to, mara, march, noor, sent, yes_from }
import /share/story { Idea }
import /src/account { joined }
import /src/helpers/book { EditorIds, change_entry, fill_book }
import /src/helpers/clock { jump_to }
import /src/helpers/story_page { open_story, status, summary, turn_dates, verdicts }
import /src/helpers/test_story { TestStory, all_four }
import /src/ladders
import /src/main { play }
import /src/stories

with scenarios, test_tabs

const for_mara = "Correct pitch 1 to Mara"
const for_noor = "Correct pitch 2 to Noor"

// It's March 10. Mara had the story from March 1 to 4, and Noor has had it since March 8.
fn refused_then_with_noor(ids: EditorIds) -> TestStory {
  mine = all_four(ids)
  jump_to(march(10))
  mine.pitch(march(1))
  mine.end(Ending { ..ended(:refused, 4), note: "Too local" })
  mine.pitch(march(8))
  mine
}

fn save(tab: BrowserTab, typed: [(Str, Str)]) {
  for (field, text) in typed { tab.type(field, text) }
  tab.click("Save")
}

fn fields(tab: BrowserTab) -> List<(Text, Text)> {
  tab.texts(css("dialog label")).map(label => (copy label, tab.value(label)))
}

fn notes(tab: BrowserTab) -> List<Text> { tab.texts(css(".who q")) }

test "a writer corrects an earlier refusal's day and note, and then clears the note" {
  play(() => {
    tab = open_story(refused_then_with_noor(fill_book()))
    expect tab.texts(css(".correct")) == ["Correct", "Correct"]
    tab.click(for_mara)
    expect fields(tab)
      == [("Sent on", "2027-03-01"), ("Refused on", "2027-03-04"), ("Note", "Too local")]
    save(tab, [("Refused on", "2027-03-03"), ("Note", "Too long")])
    for is_restarted in [false, true] {
      if is_restarted {
        kill()
        start([])
        tab.reload()
      }

      expect turn_dates(tab)[..2] == ["Mar 1 – Mar 3", "Mar 8 – Mar 11"]
      expect verdicts(tab)[0] == "Refused after 2 days" and notes(tab) == ["Too long"]
      expect summary(tab)[1] == "With Noor at Fieldnotes"
      expect not tab.screen().contains("Too local")
    }

    tab.click(for_mara)
    save(tab, [("Note", "")])
    expect notes(tab).is_empty() and turn_dates(tab)[0] == "Mar 1 – Mar 3"
  })
}

test "correcting the open pitch moves the status, the turns, the advice and the story list" {
  play(() => {
    tab = open_story(refused_then_with_noor(fill_book()))
    expect status(tab) == "Awaiting answer" and turn_dates(tab)[2] == "Mar 11 – Mar 25"
    tab.click(for_noor)
    expect fields(tab) == [("Sent on", "2027-03-08")]
    save(tab, [("Sent on", "2027-03-06")])
    expect status(tab) == "Answer overdue" and turn_dates(tab)[2] == "Mar 10 – Mar 24"
    expect summary(tab)[2].starts_with("An answer was due yesterday.")
    tab.click("Stories")
    expect tab.texts(css(".stories h2")) == ["Your move"] and status(tab) == "Answer overdue"
  })
}

test "a correction changes its editor's recent wait, and nobody's pitches out" {
  play(() => {
    ids = fill_book()
    mine = refused_then_with_noor(ids)
    for refused_on in [2, 10] {
      other = TestStory(mine.writer, [ids.mara])
      other.pitch(march(1))
      other.end(ended(:refused, refused_on))
    }

    book = mine.writer.open_tab("/editors")
    expect book.texts(css(".lately")) == ["Quicker: 3 days", "–", "–", "–"]
    expect book.texts(css(".held")) == ["0", "1", "0", "0"]
    tab = open_story(mine)
    tab.click(for_mara)
    save(tab, [("Refused on", "2027-03-06")])
    tab.click("Editor book")
    expect tab.texts(css(".lately")) == ["5 days", "–", "–", "–"]
    expect tab.texts(css(".held")) == ["0", "1", "0", "0"]
  })
}

test "a pitch keeps its publication through a correction, which undo doesn't take back" {
  play(() => {
    ids = fill_book()
    mine = refused_then_with_noor(ids)
    change_entry(ids.mara, mara, Editor { ..mara, outlet: "The Courier", takes_pitches: false })
    tab = open_story(mine)
    tab.click(for_mara)
    expect tab.is_visible("Mara at The Ledger")
    save(tab, [("Sent on", "2027-02-27")])
    expect tab.texts(css(".who cite"))[0] == "The Ledger"
    expect verdicts(tab)[0] == "Refused after 5 days"

    for step in ["Undo the pitch", "Take it back"] { tab.click(step) }
    expect summary(tab)[1] == "Pitch Noor at Fieldnotes"
    for step in ["Undo the refusal", "Take it back"] { tab.click(step) }
    expect summary(tab)[1] == "With Mara at The Ledger" and turn_dates(tab)[0] == "Feb 27 – Mar 6"
  })
}

test "a late yes is corrected apart from the pitches, which can still be corrected themselves" {
  play(() => {
    ids = fill_book()
    mine = refused_then_with_noor(ids)
    mine.end(ended(:withdrawn, 9))
    mine.sell_late(LateYes { ..yes_from(ids.mara, 10), note: "$400" })
    (before, tab) = (mine.ladder(), open_story(mine))
    tab.click("Correct Mara's late yes")
    expect fields(tab) == [("Sold on", "2027-03-10"), ("Note", "$400")]
    save(tab, [("Sold on", "2027-03-08"), ("Note", "$450")])
    expect tab.texts(css(".field-error")) == ["The last editor had this story until March 9, 2027."]
    save(tab, [("Sold on", "2027-03-09")])
    expect summary(tab)[0] == "Sold to Mara at The Ledger" and notes(tab) == ["Too local", "$450"]
    expect turn_dates(tab) == ["Mar 1 – Mar 4", "Mar 8 – Mar 9", "Mar 9"]
    expect mine.ladder().pitches == before.pitches

    tab.click(for_noor)
    save(tab, [("Withdrawn on", "2027-03-10")])
    expect tab.texts(css(".field-error")) == ["You sold it on a late yes on March 9, 2027."]
    save(tab, [("Withdrawn on", "2027-03-08")])
    expect verdicts(tab)[1] == "Withdrawn the same day"

    tab.click("Correct Mara's late yes")
    save(tab, [("Note", "$500")])
    for step in ["Undo the late yes", "Take it back"] { tab.click(step) }
    expect status(tab) == "Ready to pitch" and verdicts(tab)[1] == "Withdrawn the same day"
  })
}

test "only a day sent that's changed has to be by the last useful date" {
  play(() => {
    ids = fill_book()
    mine = refused_then_with_noor(ids)
    mine.end(ended(:refused, 9))
    scooped = Idea { ..bees(), last_useful: march(5) }
    _ = mine.writer.send(Server.stories.update(mine.id, Edit.of(bees(), scooped)))
    refusal = Ending { ..ended(:refused, 9), note: "Ran one last week" }
    tab = open_story(mine)
    tab.click(for_noor)
    save(tab, [("Note", refusal.note)])
    expect notes(tab) == ["Too local", "Ran one last week"]

    tab.click(for_noor)
    save(tab, [("Sent on", "2027-03-07"), ("Note", "No")])
    expect tab.texts(css(".field-error"))
      == ["The story's last useful date is March 5, 2027. Move that first."]
    expect mine.ladder().pitches[1] == sent(ids.noor, 8, refusal, at: noor.outlet)

    for step in ["Cancel", for_noor] { tab.click(step) }
    save(tab, [("Sent on", "2027-03-05")])
    expect mine.ladder().pitches[1] == sent(ids.noor, 5, refusal, at: noor.outlet)
  })
}

test "a form that's open on the phone is refused once the laptop has changed its rung" {
  play(() => {
    ids = fill_book()
    mine = refused_then_with_noor(ids)
    phone = open_story(mine)
    phone.click(for_noor)
    mine.writer.send(Server.ladders.undo(mine.seen()))
    mine.writer.send(Server.ladders.move(mine.id, ids.otto, ids.noor))
    mine.pitch(march(8))
    expect_refusal(phone, "Sent on", "2027-03-07")
    expect mine.ladder().open_pitch() == sent(ids.otto, 8, at: "Longhand")

    for step in ["Cancel", for_mara] { phone.click(step) }
    mine.correct(0, from_to(1, 4, "Too long"))
    expect_refusal(phone, "Refused on", "2027-03-03")
    expect notes(phone) == ["Too long"] and turn_dates(phone)[0] == "Mar 1 – Mar 4"
  })
}

// Neither hearing of the change nor a second press gets the form through.
fn expect_refusal(tab: BrowserTab, field: Str, text: Str) {
  for _ in 0..2 {
    save(tab, [(field, text)])
    expect tab.has_text(css("dialog"), "This rung has changed since you opened it.")
    wait(15s)
  }
}

test "a day that doesn't fit is refused at its own field, with the reason" {
  (opener, field, day, reason) = each(
    (for_mara, "Refused on", "2027-03-09", "You sent the next pitch on March 8, 2027."),
    (for_mara, "Refused on", "2027-02-28", "It can't end before the day sent, March 1, 2027."),
    (for_noor, "Sent on", "2027-03-03", "The editor before had this story until March 4, 2027."),
    (
      for_noor,
      "Sent on",
      "2027-03-10",
      "It can't be sent after a deadline that you gave, March 9, 2027.",
    ),
  )
  play(() => {
    mine = refused_then_with_noor(fill_book())
    mine.give_until(march(9))
    (before, tab) = (mine.ladder(), open_story(mine))
    tab.click(opener)
    save(tab, [(field, day)])
    expect tab.texts(css(".field-error")) == [reason]
    expect tab.attribute(field, "aria-invalid") == "true" and mine.ladder() == before
  })
}

test "a day can't be cleared, and a note that's left alone is saved exactly as it was" {
  play(() => {
    mine = refused_then_with_noor(fill_book())
    odd = " Too  local,\nshe said "
    mine.correct(0, from_to(1, 4, odd))
    (before, tab) = (mine.ladder(), open_story(mine))
    tab.click(for_mara)
    field = each("Sent on", "Refused on")
    save(tab, [(field, "")])
    expect tab.attribute(field, "aria-invalid") == "true" and mine.ladder() == before
    save(tab, [(field, "2027-03-02")])
    expect not tab.is_visible("Save") and mine.ladder().pitches[0].ending?.note == odd
  })
}

test "a story that was stale only by a day that's been corrected is in play again" {
  play(() => {
    ids = fill_book()
    mine = TestStory(joined("ann"), [ids.mara, ids.noor], Idea { ..bees(), last_useful: march(1) })
    mine.pitch(march(1))
    jump_to(march(1), at: 11h)
    mine.end(ended(:refused, 2))
    tab = open_story(mine)
    tab.click(for_mara)
    save(tab, [("Note", "Too local")])
    expect status(tab) == "Stale" and notes(tab) == ["Too local"]
    tab.click(for_mara)
    save(tab, [("Refused on", "2027-03-01")])
    expect status(tab) == "Ready to pitch"
  })
}

test "a correction is saved and its form closes, whatever the network does" {
  play(() => {
    tab = open_story(refused_then_with_noor(fill_book()))
    tab.click(for_mara)
    tab.set_network(each(:lost_request(1), :lost_reply(1), :repeat(5s)))
    save(tab, [("Note", "Too long")])
    wait(45s)
    expect notes(tab) == ["Too long"] and not tab.is_visible("Save")
  })
}

test "on a phone, each button is big enough for a thumb, and covers no words" {
  play(() => {
    tab = open_story(refused_then_with_noor(fill_book()))
    tab.resize(320, 700)
    words = tab.bounding_boxes(css(".who, .when"))
    for opener in [for_mara, for_noor] {
      button = tab.bounding_box(opener)
      expect button.width >= 44.0 and button.height >= 44.0 and button.x + button.width <= 320.0
      expect not words.any(box => box.overlaps(button))
    }
  })
}
