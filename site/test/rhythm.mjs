#!/usr/bin/env node
// Records in a newly started browser, and compares what's saved with when each step was taken. A page
// test can't, since its clock stands still while the page is busy.
import assert from "node:assert/strict";
import { setTimeout as sleep } from "node:timers/promises";
import { startBrowser } from "./support/chromium.mjs";
import { placesOnQin, playIn } from "./support/qin.mjs";

const newBrowserEachTime = {
  async withTab(steps) {
    const browser = await startBrowser(process.env.SITE, { extras: {}, firstScript: "" });
    try {
      await browser.withTab(steps);
    } finally {
      await browser.close();
    }
  },
};

const play = playIn(newBrowserEachTime, { timeout: 120_000 });

// The notes of each saved phrase, in the order that they were recorded.
const saved = `(async () => {
  const answer = (request) => new Promise((done) => (request.onsuccess = () => done(request.result)));
  const [{ name }] = await indexedDB.databases();
  const database = await answer(indexedDB.open(name));
  const files = await answer(database.transaction("files").objectStore("files").getAll());
  database.close();
  const kept = files.map((file) => JSON.parse(file.body));
  return kept.sort((a, b) => a.turn - b.turn).map((it) => it.phrase.notes);
})()`;

// Returns the steps that she can take. Each is given its moment, as a device would stamp it.
async function handsOf(tab) {
  const place = await placesOnQin(tab);
  const mouse = (type) => (string, fraction) => (timestamp) =>
    tab.mouse(type, { ...place(string, fraction), timestamp });
  const finger = (type) => (string, fraction) => (timestamp) => {
    const touchPoints = type === "touchEnd" ? [] : [place(string, fraction)];
    return tab.send("Input.dispatchTouchEvent", { type, touchPoints, timestamp });
  };
  return {
    key: (string) => (timestamp) => tab.send("Input.dispatchKeyEvent", { type: "keyDown", key: `${string}`, timestamp }),
    mouse: { down: mouse("mousePressed"), move: mouse("mouseMoved"), up: mouse("mouseReleased") },
    finger: { down: finger("touchStart"), move: finger("touchMove"), up: finger("touchEnd") },
    stall: (ms) => () => tab.evaluate(`for (const end = performance.now() + ${ms}; performance.now() < end; );`),
  };
}

// Takes each `[milliseconds, step]` on time, without waiting for the page. Returns the notes that are
// saved.
async function record(tab, score) {
  await tab.click("Record");
  const count = (await tab.evaluate(saved)).length;
  const steps = score(await handsOf(tab)).sort(([a], [b]) => a - b);
  const [start, taken] = [Date.now() - steps[0][0], []];
  for (const [at, step] of steps) {
    await sleep(Math.max(0, start + at - Date.now()));
    taken.push(step((start + at) / 1000));
  }

  await Promise.all(taken);
  await tab.click("Stop");
  await tab.waitFor(`${saved}.then((all) => all.length > ${count})`, "Nothing was saved.");
  return (await tab.evaluate(saved)).at(-1);
}

function assertRhythm(notesOrMoves, played, who = "She") {
  const kept = notesOrMoves.map((it) => it.at);
  const isKept = kept.length === played.length && kept.every((at, index) => Math.abs(at - played[index]) <= 10);
  assert.ok(isKept, `${who} played at ${played.join(", ")}, and it's kept at ${kept.join(", ")}.`);
}

const firstPlucks = {
  "a key": ({ key }) => [[0, key(6)]],
  "a click beside the bridge": ({ mouse }) => [[0, mouse.down(6, 0.04)], [20, mouse.up(6, 0.04)]],
};

for (const [name, first] of Object.entries(firstPlucks)) {
  play(`a recording keeps its rhythm when ${name} makes the first sound, and after a reload`, async (tab) => {
    const score = (hands) => [...first(hands), [50, hands.key(1)], [500, hands.key(2)], [1500, hands.key(3)]];
    assertRhythm(await record(tab, score), [0, 50, 500, 1500]);
    await tab.reload();
    assertRhythm(await record(tab, score), [0, 50, 500, 1500]);
  });
}

// Each way of playing plucks at each of these moments.
const moments = [0, 130, 210, 400];

const manners = {
  keys: ({ key }) => moments.map((at, index) => [at, key(index + 1)]),
  taps: (_, { down, up }) => moments.flatMap((at) => [[at, down(3, 0.5)], [at + 30, up(3, 0.5)]]),
  "keys during a slide": ({ key }, { down, move, up }) => [
    [0, down(5, 0.7)],
    ...moments.slice(1).flatMap((at, index) => [[at - 30, move(5, 0.65 - index / 20)], [at, key(index + 1)]]),
    [430, move(5, 0.5)],
    [470, up(5, 0.5)],
  ],
  "a sweep beside the bridge": (_, pointer) => sweep(pointer, 0.04),
  "a sweep at dot 7": (_, pointer) => sweep(pointer, 0.5),
};

// It goes on moving after it has come to each string.
function sweep({ down, move, up }, fraction) {
  const steps = moments.flatMap((at, index) => [
    [at, (index === 0 ? down : move)(index + 1.8, fraction)],
    [at + 40, move(index + 2.2, fraction)],
  ]);
  return [...steps, [470, up(5.2, fraction)]];
}

for (const pointer of ["mouse", "finger"]) {
  play(`however she plays by key or ${pointer}, a busy page keeps her moments`, async (tab) => {
    for (const [name, manner] of Object.entries(manners)) {
      const slides = name.includes("slide");
      await tab.press(slides ? "p" : "t");

      // It's busy for her first steps with nothing focused, and then for the later ones.
      for (const busyFrom of [-20, 80]) {
        await tab.press("Escape");
        if (busyFrom > 0) await tab.evaluate(`document.querySelector("button").focus({ preventScroll: true })`);
        else await tab.evaluate("document.activeElement.blur()");
        const score = (hands) => [[busyFrom, hands.stall(300)], ...manner(hands, hands[pointer])];
        const notes = await record(tab, score);
        assertRhythm(notes, moments, `With ${name}, she`);
        if (slides) assertRhythm(notes[0].moves.slice(-1), [430], "At the slide's end, she");
      }
    }
  });
}
