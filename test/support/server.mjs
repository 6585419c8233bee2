// Runs the built server for the scripts in test/, and calls it as its admin.
import assert from "node:assert/strict";
import { spawn } from "node:child_process";
import { once } from "node:events";
import { setTimeout as sleep } from "node:timers/promises";

const { PROGRAM, URL } = process.env;
const admin = { email: "admin@example.com", password: "a-long-test-password" };
let server;
let cookie = "";

export const longest = (characters) => "🐝".repeat(characters);

export async function start() {
  const env = { ...process.env, ADMIN_EMAIL: admin.email, ADMIN_PASSWORD: admin.password };
  server = spawn(PROGRAM, { env, stdio: "ignore", timeout: 120_000 });
  for (let tries = 0; tries < 300; tries++) {
    if (await fetch(`${URL}/healthz`).then((reply) => reply.ok, () => false)) return;
    await sleep(100);
  }
  assert.fail("the server didn't start");
}

export async function stop() {
  if (server?.kill("SIGKILL")) await once(server, "exit");
}

export async function call(name, args) {
  const headers = { "content-type": "application/json", origin: URL, cookie };
  const body = JSON.stringify(args);
  const reply = await fetch(`${URL}/_calls/${name}`, { method: "POST", headers, body });
  cookie = reply.headers.getSetCookie().map((line) => line.split(";")[0]).join("; ") || cookie;
  const text = await reply.text();
  assert.ok(reply.ok, `${name}: ${reply.status} ${text}`);
  return text && JSON.parse(text);
}

export const signIn = () => call("account/sign_in", admin);

export async function visit(path) {
  const reply = await fetch(`${URL}${path}`, { headers: { accept: "text/html", cookie } });
  await reply.text();
  assert.equal(reply.status, 200, path);
}
