#!/usr/bin/env node
// Runs the built server with a tomb as large as KV 5, the largest in the Valley of the Kings. Crews
// race for its days, and what was saved is then checked from scratch, before and after a crash.
// One leader also books all the days that they can, which mustn't keep the plan from changing.
// A second tomb is filled with crews that are checked in, which have to outlast the crash. So does
// the largest crew that can be booked, which goes in one person at a time.
import assert from "node:assert/strict";
import { spawn } from "node:child_process";
import { randomUUID } from "node:crypto";
import { once } from "node:events";
import { setTimeout as sleep } from "node:timers/promises";

const spaceCount = 130;
const crewCount = 200;
const largestCrew = 999;
const requestsADay = [200, ...Array(59).fill(15)];
const director = { email: "director@example.com", password: "a-password" };
const { PROGRAM, URL: address } = process.env;

let server;
let cookie = "";
let seed = 5;

function below(limit) {
  seed = (seed * 48271) % 2147483647;
  return seed % limit;
}

async function start() {
  const env = { ...process.env, ADMIN_EMAIL: director.email, ADMIN_PASSWORD: director.password };
  server = spawn(PROGRAM, { env, stdio: "ignore" });
  for (let tries = 0; tries < 600; tries++) {
    if (await fetch(`${address}/healthz`).then((reply) => reply.ok, () => false)) return;
    await sleep(100);
  }
  assert.fail("the server didn't start");
}

function post(name, args) {
  const headers = { "content-type": "application/json", "idempotency-key": randomUUID(), cookie };
  return fetch(`${address}/_calls/${name}`, { method: "POST", headers, body: JSON.stringify(args) });
}

async function call(name, args) {
  const reply = await post(name, args);
  const body = await reply.text();
  assert.equal(reply.status, 200, `${name}: ${body}`);
  return JSON.parse(body);
}

async function timed(label, work) {
  const began = performance.now();
  const result = await work();
  console.log(`${label}: ${Math.round(performance.now() - began)} ms`);
  return result;
}

// Ten corridors lead one into the next, and the chambers open off them.
async function listSpaces(tomb_id) {
  const ids = [];
  for (let i = 0; i < spaceCount; i++) {
    const space = i < 10
      ? { name: `Corridor ${i}`, kind: "passage", entered_from: ids[i - 1], limit: 60 - 5 * i }
      : { name: `Chamber ${i}`, kind: "chamber", entered_from: ids[below(10)], limit: 2 + below(5) };
    ids.push(await call("plans/add_space", { tomb_id, space }));
  }
  return ids;
}

function daysAhead(days) {
  return new Date(Date.now() + days * 86_400_000).toISOString().slice(0, 10);
}

// Returns how many of the requests were accepted.
async function race(tomb_id, ids, date, count) {
  const replies = await Promise.all(Array.from({ length: count }, () => {
    const from = 360 + 15 * below(44);
    const work = {
      space_id: ids[below(ids.length)], from, to: from + 30 + 15 * below(8), crew: 1 + below(4),
      blocks: below(3) === 0, trade: "survey", purpose: "Measuring",
    };
    return post("bookings/book", { tomb_id, date, work });
  }));
  for (const reply of replies.filter((it) => it.status !== 200)) {
    assert.match((await reply.json()).message, /(Corridor|Chamber) \d+ (allows|is blocked|would shut)/);
  }
  return replies.filter((it) => it.status === 200).length;
}

// Each day has its own copy of the plan, so bookings cost most when they're spread out. This goes
// through the rest of the year again and again, until the leader's share is used up.
async function bookDayAfterDay(tomb_id, space_id) {
  for (let from = 0; from < 1440; from += 60) {
    const work = {
      space_id, from, to: from + 60, crew: 1, blocks: false, trade: "survey", purpose: "Measuring",
    };
    const date = daysAhead(68);
    let reply = await post("bookings/book", { tomb_id, date, work });
    const key = { tomb_id, date, id: await reply.clone().json() };
    for (let first = 70; first + 14 <= 365 && reply.ok; first += 14) {
      const dates = Array.from({ length: 14 }, (_, i) => daysAhead(first + i));
      reply = await post("repeats/repeat", { key, seen: work, dates });
    }
    if (!reply.ok) return assert.match((await reply.json()).message, /at most 2,000 bookings/);
  }
  assert.fail("the leader's share was never used up");
}

// Egypt's date and minute, once there's time to go in before midnight, which is until `latest`.
async function siteTime(latest = "23:59:15") {
  const wall = (ago) => new Date(Date.now() - ago).toLocaleString("sv", { timeZone: "Africa/Cairo" });
  while (wall(0).slice(11) > latest) await sleep(1000);
  const [date, time] = wall(0).split(" ");
  const [hour, minute] = time.split(":").map(Number);
  const comesTwice = wall(3_600_000).startsWith(`${date} 23`) && hour === 23;
  return { date, from: comesTwice ? 1439 : hour * 60 + minute };
}

// Each crew is checked in twice at once, of which one succeeds. Returns their keys.
async function fillWithCrews(tomb_id) {
  const space = { name: "Hall", kind: "chamber", limit: crewCount };
  const space_id = await call("plans/add_space", { tomb_id, space });
  const { date, from } = await siteTime();
  const work = { space_id, from, to: 1440, crew: 1, blocks: false, trade: "survey", purpose: "Measuring" };
  for (let i = 0; i < crewCount; i++) await call("bookings/book", { tomb_id, date, work });
  const { entries } = await call("calendar/day", { tomb_id, date });
  for (const { key, work: seen } of entries) {
    const replies = await Promise.all([1, 2].map(() => post("crews/check_in", { key, seen, heads: 1 })));
    assert.deepEqual(replies.map((it) => it.ok).sort(), [false, true]);
  }
  return entries.map((it) => it.key);
}

async function emptyOfCrews(tomb_id, keys) {
  const inside = async () => (await call("calendar/day", { tomb_id })).inside.length;
  assert.equal(await inside(), crewCount);
  for (const key of keys) assert.ok((await post("crews/check_out", { key })).ok);
  assert.equal(await inside(), 0);
  const { lines } = await call("logbook/of_tomb", { tomb_id });
  assert.equal(lines.filter((it) => it.heads === 1).length, crewCount);
}

// The latecomers are added twenty at once, which comes to two too many. Returns the crew's key.
async function goInOneByOne(tomb_id) {
  const space = { name: "Hall", kind: "chamber", limit: largestCrew };
  const space_id = await call("plans/add_space", { tomb_id, space });
  const { date, from } = await siteTime("23:58:00");
  const work = { space_id, from, to: 1440, crew: largestCrew, blocks: false, trade: "survey", purpose: "Measuring" };
  await call("bookings/book", { tomb_id, date, work });
  const [{ key, work: seen }] = (await call("calendar/day", { tomb_id, date })).entries;
  assert.ok((await post("crews/check_in", { key, seen, heads: 1 })).ok);
  const refusals = [];
  for (let sent = 0; sent < 1000; sent += 20) {
    const replies = await Promise.all(Array.from({ length: 20 }, () => post("crews/add_people", { key, heads: 1 })));
    for (const reply of replies.filter((it) => !it.ok)) refusals.push((await reply.json()).message);
  }
  assert.deepEqual(refusals, Array(2).fill("The whole crew is already in."));
  return key;
}

async function comeOutTogether(key) {
  const { tomb_id } = key;
  assert.deepEqual((await call("calendar/day", { tomb_id })).inside.map((it) => it.heads), [largestCrew]);
  assert.ok((await post("crews/check_out", { key })).ok);
  const { lines } = await call("logbook/of_tomb", { tomb_id });
  assert.deepEqual(lines.map((it) => [it.heads, it.joined_later.length]), [[1, largestCrew - 1]]);
}

function checkSafety({ plan: { spaces }, bookings }) {
  for (let minute = 0; minute < 1440; minute += 15) {
    const inside = bookings.map((it) => it.work).filter((it) => it.from <= minute && minute < it.to);
    const blocked = new Set(inside.filter((it) => it.blocks).map((it) => it.space_id));
    const loads = {};
    for (const work of inside) {
      for (let id = work.space_id; id; id = spaces[id].entered_from) {
        loads[id] = (loads[id] ?? 0) + work.crew;
        assert.ok(loads[id] <= spaces[id].limit, `${spaces[id].name} is over its limit`);
        assert.ok(id === work.space_id || !blocked.has(id), `${spaces[id].name} shuts a crew in`);
      }
    }
  }
}

async function checkDays(tomb_id, accepted) {
  for (const [date, count] of accepted) {
    const { schedule } = await call("calendar/day", { tomb_id, date });
    assert.ok(count > 0);
    assert.equal(schedule.bookings.length, count);
    checkSafety(schedule);
  }
}

try {
  await start();
  const signedIn = await post("account/sign_in", director);
  cookie = signedIn.headers.getSetCookie().map((it) => it.split(";")[0]).join("; ");
  const tomb_id = await call("tombs/add", { name: "KV 5" });
  const ids = await timed("listing the spaces", () => listSpaces(tomb_id));

  const accepted = new Map();
  await timed("booking the season", async () => {
    for (const [i, count] of requestsADay.entries()) {
      const date = daysAhead(i + 2);
      accepted.set(date, await race(tomb_id, ids, date, count));
    }
  });
  console.log(`accepted: ${[...accepted.values()].reduce((sum, count) => sum + count)}`);

  const space = { name: "New find", kind: "chamber", entered_from: ids[9], limit: 3 };
  await timed("changing the plan", () => call("plans/add_space", { tomb_id, space }));
  await timed("listing one's work", () => call("overview/my_work", {}));
  await checkDays(tomb_id, accepted);

  const crowded = await call("tombs/add", { name: "KV 6" });
  const keys = await timed("checking crews in", () => fillWithCrews(crowded));
  const roomy = await call("tombs/add", { name: "KV 7" });
  const largest = await timed("adding latecomers", () => goInOneByOne(roomy));
  await timed("listing who's inside", () => call("overview/tombs_today", {}));

  await timed("booking day after day", () => bookDayAfterDay(tomb_id, ids[9]));
  const another = { ...space, name: "Newer find" };
  await timed("changing the plan again", () => call("plans/add_space", { tomb_id, space: another }));

  server.kill("SIGKILL");
  await once(server, "exit");
  await timed("restarting", start);
  await checkDays(tomb_id, accepted);
  await timed("checking crews out", () => emptyOfCrews(crowded, keys));
  await timed("checking the largest crew out", () => comeOutTogether(largest));
} finally {
  server?.kill("SIGKILL");
}
