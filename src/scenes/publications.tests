// Mara is at The Ledger, and then moves.
import test_tabs { css }
import server/scenarios { kill, start }
import /share/editor { Editor }
import /share/samples { ended, mara, march }
import /src/account { joined, signed_in }
import /src/editors
import /src/helpers/book { change_entry, fill_book }
import /src/helpers/old_releases { disk_before_publications, recovered_admin }
import /src/helpers/story_page { open_story, summary, type_deadline }
import /src/helpers/test_story { TestStory }
import /src/ladders
import /src/main { play }

with scenarios, test_tabs

const moved = Editor { ..mara, name: "Mara Lee", outlet: "The Courier", wait_days: 5 }

test "a sale keeps its publication when the editor moves, and a waiting rung follows them" {
  play(() => {
    (ids, ann) = (fill_book(), joined("ann"))
    (sold, unsent) = (TestStory(ann, [ids.mara]), TestStory(ann, [ids.mara]))
    sold.pitch(march(1))
    sold.end(ended(:sold, 1))
    change_entry(ids.mara, mara, moved)
    expect summary(open_story(sold))[0] == "Sold to Mara Lee at The Ledger"

    kill()
    start([])
    tab = open_story(sold)
    expect summary(tab)[0] == "Sold to Mara Lee at The Ledger"
    expect tab.texts(css(".who small")) == ["The Ledger · usually 5 days"]
    expect summary(open_story(unsent))[1] == "Pitch Mara Lee at The Courier"
  })
}

// Gives the only editor in the book another publication, as a form that had been tampered with
// might.
fn move_again(outlet: Str) {
  listed = copy signed_in("admin").send(Server.editors.list())[0]
  change_entry(listed.id, listed.editor, Editor { ..moved, outlet, first_moved_from: "Forged" })
}

test "each pitch keeps the publication that the book gave when it was logged" {
  play(() => {
    editor_id = signed_in("admin").send(Server.editors.add(mara))
    mine = TestStory(joined("ann"), [editor_id])
    for outlet in ["The Courier", "The Bugle"] {
      mine.pitch(march(1))
      move_again(outlet)
      mine.end(ended(:refused, 1))
      mine.writer.send(Server.ladders.add(mine.id, editor_id))
    }

    tab = open_story(mine)
    expect tab.texts(css(".who cite")) == ["The Ledger", "The Courier", "The Bugle"]
    tab.click("Stories")
    expect tab.attribute(css(".track .tone-in-time"), "data-tip")
      == "Mara Lee, The Bugle: Mar 1 – Mar 6"
    expect tab.count(css("[data-tip='Mara Lee, The Ledger: Mar 1']")) == 1
  })
}

test "a coordinator's form can still be saved after another has moved its editor" {
  play(() => {
    (ids, tab) = (fill_book(), signed_in("admin").open_tab("/editors"))
    tab.click("Edit Mara")
    tab.type("Usual wait in days", "9")
    change_entry(ids.mara, mara, Editor { ..mara, outlet: "The Courier" })
    tab.click("Save")
    expect tab.is_visible("This changed to “The Courier” while you were editing.")
    tab.click("Save")
    expect tab.is_visible("9 days") and tab.is_visible("The Courier")
  })
}

test "a sale that was saved with no publication keeps the one that it showed" {
  play(files: disk_before_publications, () => {
    tab = recovered_admin().open_tab("/?shelf=sold")
    expect tab.is_visible("Sold to Mara at The Ledger")
    for outlet in ["The Courier", "The Courier", "The Bugle"] {
      move_again(outlet)
      kill()
      start([])
      tab.reload()
      expect tab.is_visible("Sold to Mara Lee at The Ledger")
    }
  })
}

test "a late yes to a pitch that was saved with no publication has the one that it showed" {
  play(files: disk_before_publications, () => {
    admin = recovered_admin()
    move_again("The Courier")
    tab = admin.open_tab("/")
    for step in ["Taken back", "Log a late yes", "Mara Lee at The Ledger", "Log the late yes"] {
      tab.click(step)
    }

    expect summary(tab) == ["Sold to Mara Lee at The Ledger", "It took 1 pitch."]
  })
}

test "a story that was saved before there were limits and deadlines has none, and can be given one" {
  play(files: disk_before_publications, () => {
    tab = recovered_admin().open_tab("/")
    for step in ["Taken back", "Undo the withdrawal", "Take it back"] { tab.click(step) }
    expect tab.is_visible("Set a story limit") and tab.is_visible("Answer overdue")
    expect tab.texts(css(".who small")) == ["The Ledger · usually 7 days"]
    type_deadline(tab, "2027-03-05")
    kill()
    start([])
    tab.reload()
    expect tab.texts(css(".deadline")) == ["Deadline Mar 5"]
  })
}

test "a sale that an early release saved can be corrected, and keeps its publication" {
  play(files: disk_before_publications, () => {
    admin = recovered_admin()
    move_again("The Courier")
    tab = admin.open_tab("/?shelf=sold")
    for step in ["Bought", "Correct pitch 1 to Mara Lee"] { tab.click(step) }
    tab.type("Sold on", "2027-01-07")
    for step in ["Save", "Stories", "Sold (1)"] { tab.click(step) }
    expect tab.is_visible("Sold to Mara Lee at The Ledger")
    expect tab.is_visible("Sold on Thu, Jan 7, 2027")
  })
}
