#!/usr/bin/env node
// Gives the built server the largest story that it allows, corrects every rung, kills the server,
// and reads the story back. Then it gives one writer as many stories as they may keep.
import assert from "node:assert/strict";
import { call, longest, signIn, start, stop } from "./support/server.mjs";

const longestLimit = { was: {}, now: { days: 365 } };

async function addRung(id, number) {
  const entry = { name: `Editor ${number}`, outlet: longest(80), wait_days: 365 };
  const editor_id = await call("editors/add", { entry });
  await call("ladders/add", { id, editor_id });
  return editor_id;
}

async function position(id) {
  const { pitches, late_yes } = (await call("stories/one", { id })).ladder;
  const last_pitch = pitches.at(-1);
  return { story_id: id, pitch_count: pitches.length, last_pitch, late_yes };
}

async function correct(id, place, details) {
  const { ladder, revisions } = await call("stories/one", { id });
  const pitch = ladder.pitches[place];
  const logged = pitch ? { pitch } : { late_yes: ladder.late_yes };
  const seen = { story_id: id, place, logged, revision: revisions.counts[place] };
  await call("ladders/correct", { seen, details });
}

try {
  await start();
  await signIn();
  const idea = { subject: longest(160), notes: longest(5000), last_useful: "2099-12-31" };
  const id = await call("stories/add", { idea });
  for (const days of [0, 366]) {
    const change = { was: {}, now: { days } };
    await assert.rejects(call("ladders/set_story_limit", { id, change }), /from 1 to 365/);
  }
  await call("ladders/set_story_limit", { id, change: longestLimit });
  const ending = { outcome: "refused", day: "2000-01-01", note: longest(500) };
  for (let number = 1; number <= 50; number++) {
    const editor_id = await addRung(id, number);
    await call("ladders/set_own_limit", { id, editor_id, change: longestLimit });
    const pitch = { editor_id, day: ending.day, deadline: "2099-12-31" };
    await call("ladders/log_pitch", { seen: await position(id), ...pitch });
    for (let date = 11; date <= 20; date++) {
      await call("ladders/log_deadline", { seen: await position(id), day: `2099-12-${date}` });
    }
    await call("ladders/log_ending", { seen: await position(id), ending });
  }
  await assert.rejects(addRung(id, 51), /room for 50 editors/);
  const seen = await position(id);
  const sale = { editor_id: seen.last_pitch.editor_id, day: ending.day, note: longest(500) };
  await call("ladders/log_late_yes", { seen, sale });

  const corrected = { day: "2000-01-02", note: "🍯".repeat(500) };
  await correct(id, 50, corrected);
  for (let place = 49; place >= 0; place--) {
    await correct(id, place, { sent_on: corrected.day, ...corrected });
  }

  const saved = await call("stories/one", { id });
  assert.equal(saved.ladder.pitches.length, 50);
  assert.ok(saved.ladder.pitches.every((pitch) => pitch.new_deadlines.length === 10));
  for (const pitch of saved.ladder.pitches) {
    assert.deepEqual([pitch.sent_on, pitch.ending], [corrected.day, { ...ending, ...corrected }]);
  }
  assert.deepEqual(saved.ladder.late_yes, { ...sale, ...corrected });
  await stop();
  await start();
  assert.deepEqual(await call("stories/one", { id }), saved);
  assert.deepEqual((await call("stories/mine", {})).map((story) => story.id), [id]);

  // Deleting sends the whole story back, so it's the largest request of all.
  await call("stories/delete", { seen: saved });
  assert.deepEqual(await call("stories/mine", {}), []);

  for (let round = 0; round < 100; round++) {
    await Promise.all(Array.from({ length: 20 }, () => call("stories/add", { idea })));
  }
  await assert.rejects(call("stories/add", { idea }), /room for 2,000 stories/);
  const all = await call("stories/mine", {});
  assert.equal(all.length, 2000);

  // A full desk can still be worked on, and deleting a story makes room for another.
  await addRung(all[1].id, 52);
  await call("stories/delete", { seen: await call("stories/one", { id: all[0].id }) });
  await call("stories/add", { idea });
} finally {
  await stop();
}
