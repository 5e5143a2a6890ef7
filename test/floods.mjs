#!/usr/bin/env node
// Members post the largest input that's accepted, thousands of times, and the board has to keep
// working. This runs the built server, since a scene has no limit on a request's memory.
import assert from "node:assert/strict";
import { spawn } from "node:child_process";
import { randomUUID } from "node:crypto";
import { mkdtempSync, rmSync } from "node:fs";
import { setTimeout as sleep } from "node:timers/promises";

const { PROGRAM, PORT, URL } = process.env;
const password = "a-long-password";
const data = mkdtempSync("data-");
const settings = { ADMIN_EMAIL: "admin@example.com", ADMIN_PASSWORD: password, SMTP: "log" };
const server = spawn(PROGRAM, [], { env: { PORT, DATA: data, ...settings }, timeout: 300_000 });

let log = "";
for (const output of [server.stdout, server.stderr]) output.on("data", (text) => (log += text));

async function logged(pattern, from = 0) {
  for (let tries = 0; tries < 6_000; tries++) {
    const found = log.slice(from).match(pattern);
    if (found) return found;
    await sleep(10);
  }
  assert.fail(`the server never logged ${pattern}:\n${log.slice(-2000)}`);
}

// Returns a function that calls an export as one person, and throws if the call is refused.
function newClient() {
  let cookie = "";
  return async (name, args = {}) => {
    const reply = await fetch(`${URL}/_calls/${name}`, {
      method: "POST",
      headers: { "content-type": "application/json", "idempotency-key": randomUUID(), origin: URL, cookie },
      body: JSON.stringify(args),
    });
    cookie = reply.headers.getSetCookie().map((line) => line.split(";")[0]).join("; ") || cookie;
    const text = await reply.text();
    assert.equal(reply.status, 200, `${name} got ${reply.status}: ${text.slice(0, 200)}`);
    return JSON.parse(text);
  };
}

async function joined(name) {
  const [client, from] = [newClient(), log.length];
  const account = { name, email: `${name}@example.com`, password };
  await client("account/join", { ...account, code: null });
  const [, code] = await logged(/mail: +(\w{4}-\w{4}-\w{4})/, from);
  await client("account/join", { ...account, code });
  return client;
}

async function flood(count, post) {
  for (let sent = 0; sent < count; sent += 20) await Promise.all(Array.from({ length: 20 }, post));
}

// Returns people who have joined, and who are handed nothing.
async function crowd(size) {
  const people = [];
  for (let number = 0; number < size; number++) {
    const client = await joined(`p${number}`);
    await client("preferences/set_limit", { limit: 0 });
    people.push(client);
  }
  return people;
}

const widest = (length) => "😀".repeat(length);

// These questions take 290 MB, and a request may use 256 MiB. Each person asks their 20 for the day.
async function floodWithQuestions({ admin, ann, bo, eve, topic_id }) {
  const ask = (client, wording) => client("questions/ask", { topic_id, wording });
  const heldBy = async (client) => (await client("inbox/mine")).questions.map((held) => held.summary.id);
  const askers = await crowd(360);
  const trains = await ask(ann, { title: "Trains?", details: "" });
  const planes = await ask(ann, { title: "Planes?", details: "" });
  const wording = { title: widest(160), details: widest(10_000) };
  const oldest = [];
  for (let i = 0; i < 4; i++) oldest.push(await ask(eve, wording));
  for (const asker of askers) await flood(20, () => ask(asker, wording));

  // Bo took the first of Eve's at once, and Ann the first three. Each free place gets the next.
  await bo("inbox/pass", { id: planes, note: "" });
  assert.deepEqual(await heldBy(bo), [trains, oldest[0], oldest[3]]);
  await bo("answers/add", { id: trains, text: "Ask Pat." });
  const [{ offer }] = await ann("answers/list", { id: trains });
  await ann("answers/accept", { id: trains, seen: offer });
  await admin("questions/withdraw", { seen: { id: oldest[0], wording, answer_count: 0 } });
  await bo("preferences/set_limit", { limit: 5 });
  assert.equal((await heldBy(bo)).length, 5);

  // With the topic off, he has room and can take none of them, so every one is looked at.
  await bo("preferences/set_muted", { topic_id, is_muted: true });
  await bo("preferences/set_limit", { limit: 20 });
  assert.equal((await heldBy(bo)).length, 5);

  // So it is at each step of his limit, and steps that come at once all count.
  const steps = (step, count) => Promise.all(Array.from({ length: count }, () => bo("preferences/step_limit", { step })));
  await steps("down", 8);
  assert.equal((await bo("preferences/mine")).limit, 12);
  await steps("up", 9);
  assert.equal((await bo("preferences/mine")).limit, 20);

  // Going away and coming back each cope with the same backlog.
  const day = new Date(Date.now() + 3 * 86_400_000).toISOString().slice(0, 10);
  await bo("preferences/set_muted", { topic_id, is_muted: false });
  assert.equal((await heldBy(bo)).length, 20);
  await bo("away/until", { zone: "Asia/Kolkata", day });
  assert.equal((await heldBy(bo)).length, 0);
  await bo("away/come_back");
  assert.equal((await heldBy(bo)).length, 20);

  assert.equal((await heldBy(await joined("cy"))).length, 3);

  // The newest is moved from behind that backlog, and goes to someone who only takes its new topic.
  const payroll = await admin("topics/add", { label: { name: "Payroll", about: "" } });
  const misfiled = await ask(eve, wording);
  await askers[0]("preferences/set_muted", { topic_id, is_muted: true });
  await askers[0]("preferences/set_limit", { limit: 1 });
  await eve("questions/move", { id: misfiled, topic_id: payroll });
  assert.deepEqual(await heldBy(askers[0]), [misfiled]);

  assert.equal((await askers[0]("spread/of_mine")).length, 20);
  for (const search of ["pat", "(“Pat”)?! - ".repeat(1_000)]) {
    const filter = { shelf: "every_question", topic_id: "", search };
    assert.equal((await bo("board/list", { filter, before: null })).questions.length, 1);
  }
}

// A comment is never removed, and a solved question can't be withdrawn, so this couldn't be undone.
async function floodWithComments({ ann, bo, eve, topic_id }) {
  const id = await ann("questions/ask", { topic_id, wording: { title: "Ferries?", details: "" } });
  await bo("answers/add", { id, text: "Ask Sam." });
  const [{ offer }] = await ann("answers/list", { id });
  await ann("answers/accept", { id, seen: offer });
  const comment = (client, text) => client("answers/comment", { id, answer_by: offer.author_id, text });
  const refusal = await flood(40_000, () => comment(eve, widest(1_000))).catch((error) => error);

  await comment(ann, "Thanks.");
  const [answer] = await ann("answers/list", { id });
  assert.ok(answer.comments.some((shown) => shown.text === "Thanks."));
  assert.match(String(refusal), /got 400: .*as many comments as/);
}

try {
  await logged(/listening on/);
  const admin = newClient();
  await admin("account/sign_in", { email: settings.ADMIN_EMAIL, password });
  const topic_id = await admin("topics/add", { label: { name: "Travel", about: "" } });
  const firm = { admin, topic_id, ann: await joined("ann"), bo: await joined("bo"), eve: await joined("eve") };
  await floodWithComments(firm);
  await floodWithQuestions(firm);
} finally {
  const hasEnded = new Promise((resolve) => server.on("close", resolve));
  if (server.kill()) await hasEnded;
  rmSync(data, { recursive: true });
}
