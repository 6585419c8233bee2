// What the book shows of everyone's pitches.
import calls { Seen }
import test_tabs { css }
import server/scenarios { TestClient }
import /share/correction { Details }
import /share/pitch { Ending, Outcome }
import /share/samples { ended, from_to, march, yes_from }
import /src/account { joined }
import /src/editors
import /src/helpers/book { fill_book }
import /src/helpers/clock { jump_to }
import /src/helpers/test_story { TestStory }
import /src/ladders
import /src/main { play }
import /src/stories

with scenarios, test_tabs

fn log_round(writer: TestClient, editor_id: Text, sent_on: Int, ending: Ending) {
  theirs = TestStory(writer, [editor_id])
  theirs.pitch(march(sent_on))
  theirs.end(ending)
}

test "the book counts every writer's open pitches, and their answers but not their withdrawals" {
  play(() => {
    (ids, ann, bo) = (fill_book(), joined("ann"), joined("bo"))
    jump_to(march(13))
    for editor_id in [ids.mara, ids.noor, ids.otto] {
      log_round(ann, editor_id, 1, ended(:refused, 7))
      log_round(bo, editor_id, 8, ended(:sold, 8))
      log_round(
        bo,
        editor_id,
        2,
        ended(if editor_id == ids.otto { :withdrawn } else { :refused }, 9),
      )
    }

    for writer in [copy ann, bo] { TestStory(writer, [ids.otto, ids.pia]).pitch(march(12)) }
    tab = ann.open_tab("/editors")
    expect tab.texts(css(".lately")) == ["6 days", "Slower: 6 days", "–", "–"]
    expect tab.texts(css(".held")) == ["0", "0", "2", "0"]
  })
}

test "only an editor's last ten answers count" {
  play(() => {
    (ids, ann) = (fill_book(), joined("ann"))
    jump_to(march(13))
    for _ in 0..6 { log_round(ann, ids.mara, 8, ended(:refused, 12)) }
    for _ in 0..7 { log_round(ann, ids.mara, 1, ended(:refused, 10)) }
    expect ann.open_tab("/editors").texts(css(".lately"))[0] == "Quicker: 4 days"
  })
}

fn figures(reader: TestClient, editor_id: Str) -> (Int, Int?) {
  all = reader.send(Server.editors.activity())
  found = all.first_where(it => it.editor_id == editor_id) else never
  (found.pitches_held, found.recent_wait)
}

test "the figures take the longer of the middle two, and follow an undo or a deletion" {
  play(() => {
    (ids, ann) = (fill_book(), joined("ann"))
    jump_to(march(13))
    for day in [2, 3, 6] { log_round(ann, ids.mara, 1, ended(:refused, day)) }
    slowest = TestStory(ann, [ids.mara])
    slowest.pitch(march(1))
    slowest.end(ended(:refused, 10))
    expect figures(ann, ids.mara) == (0, 5)

    ann.send(Server.ladders.undo(slowest.seen()))
    expect figures(ann, ids.mara) == (1, 2)

    for story in ann.send(Server.stories.mine()) {
      ann.send(Server.stories.delete(Seen.of(ann.send(Server.stories.one(story.id)))))
    }

    expect figures(ann, ids.mara) == (0, none)
  })
}

test "each answer counts, even if one story got several from an editor on one day" {
  play(() => {
    (ids, ann) = (fill_book(), joined("ann"))
    mine = TestStory(ann, [])
    for _ in 0..3 {
      ann.send(Server.ladders.add(mine.id, ids.mara))
      mine.pitch(march(1))
      mine.end(ended(:refused, 1))
    }

    expect figures(ann, ids.mara) == (0, 0)
  })
}

test "a late yes is an answer to a withdrawn pitch, and adds nothing to a refusal" {
  (outcome, before, after) = each<(Outcome, Int?, Int)>((:withdrawn, none, 20), (:refused, 8, 8))
  play(() => {
    (ids, ann) = (fill_book(), joined("ann"))
    three = List.filled_by(3, _ => TestStory(ann, [ids.mara]))
    jump_to(march(23))
    for story in three {
      story.pitch(march(1))
      story.end(ended(outcome, 9))
    }

    expect figures(ann, ids.mara) == (0, before)
    for i, day in [19, 21, 23] { three[i].sell_late(yes_from(ids.mara, day)) }
    expect figures(ann, ids.mara) == (0, after)
    ann.send(Server.ladders.undo(three[0].seen()))
    expect figures(ann, ids.mara) == (0, before)
  })
}

// Mara has two other answers, of 0 and 12 days, so her recent wait is the sale's, if that counts.
test "only its editor's last pitch decides whether a late yes counts, and from when" {
  (first, last, wait_days) =
    each<(Outcome, Outcome, Int?)>((:refused, :withdrawn, 7), (:withdrawn, :refused, none))
  play(() => {
    (ids, ann) = (fill_book(), joined("ann"))
    jump_to(march(13))
    log_round(ann, ids.mara, 1, ended(:refused, 13))
    mine = TestStory(ann, [])
    for (editor_id, day, outcome) in [
      (ids.mara, 1, first),
      (ids.mara, 3, last),
      (ids.noor, 5, Outcome.withdrawn),
    ] {
      ann.send(Server.ladders.add(mine.id, editor_id))
      mine.pitch(march(day))
      mine.end(ended(outcome, day))
    }

    mine.sell_late(yes_from(ids.mara, 10))
    expect figures(ann, ids.mara) == (0, wait_days)
  })
}

test "a late yes's answer follows a correction to its own day, or to its pitch's day sent" {
  play(() => {
    (ids, ann) = (fill_book(), joined("ann"))
    jump_to(march(13))
    for day in [1, 13] { log_round(ann, ids.mara, 1, ended(:refused, day)) }
    mine = TestStory(ann, [ids.mara])
    mine.pitch(march(3))
    mine.end(ended(:withdrawn, 5))
    mine.sell_late(yes_from(ids.mara, 10))
    expect figures(ann, ids.mara) == (0, 7)
    mine.correct(1, Details { day: march(8) })
    expect figures(ann, ids.mara) == (0, 5)
    mine.correct(0, from_to(4, 7))
    expect figures(ann, ids.mara) == (0, 4)
  })
}
