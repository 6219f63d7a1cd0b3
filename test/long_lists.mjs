#!/usr/bin/env node
// Checks that the first screen opens for people who have a great many of the longest lists. A copy
// of each list would take more memory than the built server gives one request. It also hands
// in the most that a pair can add, and withdraws and leaves pairs on such lists.
import assert from "node:assert/strict";
import { spawn } from "node:child_process";
import { createInterface } from "node:readline";
import { setTimeout as sleep } from "node:timers/promises";

const count = 1200;
const password = "a-long-password";

const server = spawn(process.env.PROGRAM, {
  env: { ...process.env, SMTP: "log", ADMIN_EMAIL: "fay@example.com", ADMIN_PASSWORD: password },
  timeout: 300_000,
});

const log = [];
for (const input of [server.stdout, server.stderr]) {
  createInterface({ input }).on("line", (line) => log.push(line));
}

async function logged(pattern) {
  for (let tries = 0; tries < 300; tries++) {
    const found = log.join("\n").match(pattern);
    if (found) return found;
    await sleep(100);
  }

  assert.fail(`the server never logged ${pattern} in:\n${log.join("\n")}`);
}

// Returns a function that calls an export, and keeps its session.
function client() {
  let cookie = "";
  return async (name, args = {}) => {
    const reply = await fetch(`${process.env.URL}/_calls/${name}`, {
      method: "POST",
      headers: { "content-type": "application/json", origin: process.env.URL, cookie },
      body: JSON.stringify(args),
    });

    const body = await reply.text();
    assert.equal(reply.status, 200, `${name}: ${reply.status} ${body}`);
    cookie = reply.headers.getSetCookie().map((it) => it.split(";")[0]).join("; ") || cookie;
    return JSON.parse(body);
  };
}

const person = (name) => ({ name, email: `${name}@example.com` });

const [title, detail] = ["🌻".repeat(120), "🌻".repeat(500)];
const titled = (id) => "🌻".repeat(119) + String.fromCodePoint(0x1f400 + id);
const ideas = Array.from({ length: 100 }, (_, id) => ({ id, title: titled(id), detail }));
const questionnaire = { title, introduction: detail, ideas, yeses: 3, willings: 3 };

try {
  await logged(/listening on/);
  const [fay, ann, bo] = [client(), client(), client()];
  await fay("account/sign_in", { email: "fay@example.com", password });
  for (const [name, joiner] of Object.entries({ ann, bo })) {
    log.length = 0;
    await joiner("account/join", { ...person(name), password, code: null });
    const [, code] = await logged(/Your code to join"\n.*mail: +(\S+)/);
    await joiner("account/join", { ...person(name), password, code });
  }

  const list_id = await fay("lists/create", { questionnaire });
  for (let i = 0; i < count; i++) {
    await fay("invitations/invite", { list_id, first: person("ann"), second: person(`mate${i}`) });
  }

  assert.equal((await ann("forms/mine")).length, count);

  for (let i = 1; i < count; i++) await fay("lists/create", { questionnaire });
  assert.equal((await fay("lists/mine")).length, count);

  const roomy = { ...questionnaire, ideas: ideas.slice(10), additions: 5 };
  const roomy_id = await fay("lists/create", { questionnaire: roomy });
  const both = { first: person("ann"), second: person("bo") };
  const id = await fay("invitations/invite", { list_id: roomy_id, ...both });
  await ann("hand_ins/hand_in", { id, change: { was: [], now: ideas.slice(5, 10) } });
  await bo("hand_ins/hand_in", { id, change: { was: [], now: ideas.slice(0, 5) } });
  assert.deepEqual((await ann("forms/one", { id })).questionnaire.ideas, ideas);

  await ann("forms/mark_rest_no", { id });
  await ann("forms/seal", { id, seen: ideas.map(() => "no") });
  const [seen] = await fay("pairs/on_list", { list_id: roomy_id });
  await fay("pairs/withdraw", { seen });
  assert.deepEqual((await ann("forms/one", { id })).questionnaire.ideas, []);
  await bo("leaving/leave", { id, seen_seal: true });
  await logged(/has ended, because one of them left/);
  assert.deepEqual(await fay("pairs/on_list", { list_id: roomy_id }), []);

  const [latest] = await ann("forms/mine");
  await ann("leaving/leave", { id: latest.id, seen_seal: false });
  assert.equal((await ann("forms/mine")).length, count - 1);
} finally {
  server.kill();
}
