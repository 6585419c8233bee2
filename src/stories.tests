import test_tabs { css, open_blank_tab }
import server/scenarios { anonymous, kill, start }
import ../share/samples { bees, march }
import ./account { joined, sign_in_by_form, signed_in }
import ./helpers/clock { jump_to }
import ./main { play }
import ./people { invited }

with scenarios

test "a story is added once, even if it's sent again after the server is killed" {
  play(() => {
    ann = joined("ann")
    same_call = ann.with_header("idempotency-key", "k1")
    id = same_call.send(Server.stories.add(bees()))
    kill()
    start([])
    expect same_call.send(Server.stories.add(bees())) == id
    expect ann.send(Server.stories.mine()).map(it => it.id) == [id]
    expect ann.send(Server.stories.one(id)).idea == bees()
  })
}

test "nobody else can read, change or delete a story, whatever their role" {
  play(() => {
    ann = joined("ann")
    id = ann.send(Server.stories.add(bees()))
    seen = ann.send(Server.stories.one(id))
    change = Edit.of(bees(), Idea { ..bees(), subject: "Mine now" })
    for other in [joined("bo"), invited("cora", :coordinator).0, signed_in("admin")] {
      expect other.send(Server.stories.mine()).is_empty()
      expect other.send(Server.stories.one(id)) fails e and e.kind is :not_found
      expect other.send(Server.stories.update(id, change)) fails e and e.kind is :not_found
      expect other.send(Server.stories.delete(Seen.of(seen))) fails e and e.kind is :not_found
    }

    expect anonymous().send(Server.stories.one(id)) fails e and e.kind is :signed_out
    expect ann.send(Server.stories.one(id)) == seen
  })
}

test "a new story can't be stale already, but an old one can be made so" {
  play(() => {
    ann = joined("ann")
    jump_to(march(3))
    scooped = Idea { ..bees(), last_useful: march(1) }
    expect ann.send(Server.stories.add(scooped)) fails e
      and e.message == "That date has already passed."

    // It's still March 2 in Hawaii.
    last_minute = Idea { ..bees(), last_useful: march(2) }
    id = ann.send(Server.stories.add(last_minute))
    expect ann.send(Server.stories.update(id, Edit.of(last_minute, scooped))) == scooped
  })
}

test "a screen that's out of date can't overwrite or delete a story" {
  play(() => {
    ann = joined("ann")
    id = ann.send(Server.stories.add(bees()))
    seen = ann.send(Server.stories.one(id))
    _ = ann.send(Server.stories.update(id, Edit.of(bees(), Idea { ..bees(), notes: "Ask Jo" })))
    late_change = Edit.of(bees(), Idea { ..bees(), notes: "Ask Al" })
    expect ann.send(Server.stories.update(id, late_change)) fails e
      and e.code == "changed_elsewhere"
    expect ann.send(Server.stories.delete(Seen.of(seen))) fails e and e.code == "changed_elsewhere"
  })
}

// ## Through the page

test "a writer lists a story, edits it and deletes it" with test_tabs {
  play(() => {
    tab = joined("ann").open_tab("/")
    tab.click("New story")
    tab.type("Subject", "City bees")
    tab.type("Last useful date", "2027-02-20")
    tab.click("Start its ladder")
    expect tab.is_visible("That date has already passed.")
    tab.type("Last useful date", "2027-03-20")
    tab.click("Start its ladder")
    expect tab.is_visible("Last useful in 19 days: Sat, Mar 20, 2027")

    tab.click("Edit")
    tab.type("Subject", "Rooftop bees")
    tab.type("Notes", "Ask Jo")
    tab.click("Save")
    expect tab.texts(css("h1")) == ["Rooftop bees"] and tab.is_visible("Ask Jo")

    tab.click("Stories")
    tab.click("Rooftop bees")
    tab.click("Delete")
    tab.click("Delete it")
    expect tab.address() == "/" and tab.is_visible("Got a story that won't keep?")
  })
}

test "today is the writer's own, and moves on at their midnight" with test_tabs {
  play(() => {
    ann = joined("ann")
    id = ann.send(Server.stories.add(Idea { ..bees(), last_useful: march(1) }))
    tab = open_blank_tab()
    tab.set_time_zone("Pacific/Honolulu")
    tab.visit("/stories/{id}")
    sign_in_by_form(tab, "ann", "a-password")
    expect tab.is_visible("Last useful tomorrow: Mon, Mar 1, 2027")
    jump_to(march(1), at: 9h + 59m)
    scenarios.wait(2m)
    expect tab.is_visible("Last useful today: Mon, Mar 1, 2027")
  })
}

test "a link to someone else's story shows nothing of it" with test_tabs {
  play(() => {
    id = joined("ann").send(Server.stories.add(bees()))
    tab = signed_in("admin").open_tab("/stories/{id}")
    expect tab.texts(css("h1")) == ["You have no such story. It may have been deleted."]
  })
}
