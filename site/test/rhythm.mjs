#!/usr/bin/env node
// Records in a newly started browser, and compares what's saved with when each step was taken. A page
// test can't, since its clock stands still while the page is busy.
import assert from "node:assert/strict";
import { test } from "node:test";
import { setTimeout as sleep } from "node:timers/promises";
import { startBrowser } from "./support/chromium.mjs";

function play(title, steps) {
  test(title, { timeout: 120_000 }, async () => {
    const browser = await startBrowser(process.env.SITE, { extras: {}, firstScript: "" });
    try {
      await browser.withTab(steps);
    } finally {
      await browser.close();
    }
  });
}

// The notes of each saved phrase, in the order that they were recorded.
const saved = `(async () => {
  const answer = (request) => new Promise((done) => (request.onsuccess = () => done(request.result)));
  const [{ name }] = await indexedDB.databases();
  const database = await answer(indexedDB.open(name));
  const files = await answer(database.transaction("files").objectStore("files").getAll());
  database.close();
  const kept = files.map((file) => JSON.parse(file.body));
  return kept.sort((a, b) => a.turn - b.turn).map((it) => it.phrase.notes);
})()`;

// Returns the steps that she can take. Each is given its moment, as a device would stamp it.
async function handsOf(tab) {
  // The bridge is at 1166 in the drawing and the nut at 46, and the strings are about 25.5 apart.
  const [qin] = await tab.boxes("#qin");
  const scale = qin.width / 1280;
  const place = (string, fraction) => ({
    x: qin.x + (1166 - 1120 * fraction) * scale,
    y: qin.y + (168 + 25.5 * (string - 4)) * scale,
  });
  const mouse = (type) => (string, fraction) => (timestamp) =>
    tab.mouse(type, { ...place(string, fraction), timestamp });
  return {
    key: (string) => (timestamp) => tab.send("Input.dispatchKeyEvent", { type: "keyDown", key: `${string}`, timestamp }),
    mouse: { down: mouse("mousePressed"), move: mouse("mouseMoved"), up: mouse("mouseReleased") },
  };
}

// Takes each `[milliseconds, step]` on time, without waiting for the page. Returns the moment of each
// pluck and move that's kept, in order.
async function record(tab, score) {
  await tab.click("Record");
  const count = (await tab.evaluate(saved)).length;
  const steps = score(await handsOf(tab));
  const [start, taken] = [Date.now(), []];
  for (const [at, step] of steps) {
    await sleep(Math.max(0, start + at - Date.now()));
    taken.push(step((start + at) / 1000));
  }

  await Promise.all(taken);
  await tab.click("Stop");
  await tab.waitFor(`${saved}.then((all) => all.length > ${count})`, "Nothing was saved.");
  const notes = (await tab.evaluate(saved)).at(-1);
  return notes.flatMap((note) => [note, ...note.moves].map((it) => it.at)).sort((a, b) => a - b);
}

function assertRhythm(kept, played) {
  const isKept = kept.length === played.length && kept.every((at, index) => Math.abs(at - played[index]) <= 10);
  assert.ok(isKept, `She played at ${played.join(", ")}, and it's kept at ${kept.join(", ")}.`);
}

const firstPlucks = {
  "a key": ({ key }) => [[0, key(6)]],
  "a click beside the bridge": ({ mouse }) => [[0, mouse.down(6, 0.04)], [20, mouse.up(6, 0.04)]],
};

for (const [name, first] of Object.entries(firstPlucks)) {
  play(`a recording keeps its rhythm when ${name} makes the first sound, and after a reload`, async (tab) => {
    const score = (hands) => [...first(hands), [50, hands.key(1)], [500, hands.key(2)], [1500, hands.key(3)]];
    assertRhythm(await record(tab, score), [0, 50, 500, 1500]);
    await tab.reload();
    assertRhythm(await record(tab, score), [0, 50, 500, 1500]);
  });
}
