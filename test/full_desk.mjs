#!/usr/bin/env node
// Gives one writer all that the limits allow, and opens each screen that reads their stories.
import assert from "node:assert/strict";
import { execFileSync } from "node:child_process";
import { resolve } from "node:path";
import { call, longest, signIn, start, stop, visit } from "./support/server.mjs";

function fillDesk() {
  const env = { ...process.env, DATA: resolve(process.env.DATA ?? "data") };
  const cwd = resolve(import.meta.dirname, "..");
  execFileSync("stet", ["run", "dev/fill_desk.stet"], { cwd, env, timeout: 600_000 });
}

try {
  await start();
  await signIn();
  await call("editors/add", { entry: { name: longest(80), outlet: longest(80), wait_days: 365 } });
  await stop();
  fillDesk();
  await start();

  const all = await call("stories/mine", {});
  assert.equal(new Set(all.map((story) => story.id)).size, 2000);
  const [activity] = await call("editors/activity", {});
  assert.equal(activity.recent_wait, 0);

  // The server runs a screen's queries, and draws it, for a browser that's arriving.
  for (const path of ["/", "/?shelf=sold", "/editors", `/stories/${all[0].id}`]) await visit(path);

  const opened = await call("stories/one", { id: all[1000].id });
  assert.equal(opened.idea.notes, longest(5000));
  const notes = opened.ladder.pitches.map((pitch) => pitch.ending.note);
  assert.deepEqual(notes, Array(50).fill(longest(500)));
  await call("stories/delete", { seen: opened });
  assert.equal((await call("stories/mine", {})).length, 1999);
} finally {
  await stop();
}
