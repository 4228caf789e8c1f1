#!/usr/bin/env node
// Plays the built page in Chromium, and measures what comes out of it: past the hand-over to the
// audio thread, the synthesizer, the room and the limiter. The fifth string is A at 110 Hz.
import assert from "node:assert/strict";
import { after } from "node:test";
import { startBrowser } from "./support/chromium.mjs";
import { ear, listen, now, onset } from "./support/ear.mjs";
import { placesOnQin, playIn } from "./support/qin.mjs";

const browser = await startBrowser(process.env.SITE, ear);
after(() => browser.close());

const play = playIn(browser);

// Waits for half a second, from the sample `start` on, in which each frequency in `loud` is plainly
// heard, and each in `quiet` is 20 dB under all of those.
async function expectPitches(tab, start, { loud, quiet }) {
  const misses = [];
  for (let from = 0; from < 8; from += 0.25) {
    const sound = await listen(tab, start, from, from + 0.5);
    const weakest = Math.min(...loud.map(sound.at));
    if (weakest > 0.005 && Math.max(...quiet.map(sound.at)) < weakest / 10) return;
    misses.push([...loud, ...quiet].map((hertz) => `${hertz} Hz at ${sound.at(hertz).toFixed(4)}`));
  }

  assert.fail(`It never sounded right. It began with:\n${misses.slice(0, 4).join("\n")}`);
}

async function click(tab, point) {
  await tab.mouse("mousePressed", point);
  await tab.mouse("mouseReleased", point);
}

play("the very first pluck is heard, at a comfortable level, and so is the next", async (tab) => {
  await tab.press("5");
  const start = await onset(tab);
  await expectPitches(tab, start, { loud: [110, 220, 330], quiet: [55, 146.67, 165] });
  const { peak } = await listen(tab, start, 0, 0.5);
  assert.ok(peak > 0.15 && peak < 0.6, `It peaks at ${peak}.`);
  await tab.press("7");
  await expectPitches(tab, await now(tab), { loud: [146.67, 293.33], quiet: [55, 165] });
});

play("seven notes that come while it's loading are all heard, and don't clip", async (tab) => {
  await tab.pressAtOnce(..."1234567");
  const start = await onset(tab);
  const strings = [65.19, 73.33, 86.91, 97.78, 110, 130.37, 146.67];
  await expectPitches(tab, start, { loud: strings, quiet: [55, 120] });

  // The second chord meets a limiter that has settled, and a room that's still ringing.
  const second = await now(tab);
  await tab.pressAtOnce(..."1234567");
  const { peak } = await listen(tab, second, 0, 1.5);
  assert.ok(peak < 1, `It peaks at ${peak}.`);
});

// These peak at about 2.5 times one note, and at 3.5 times or more without the limiter.
play("a chord that's struck again and again is held back, and doesn't clip", async (tab) => {
  await tab.press("5");
  await listen(tab, await onset(tab), 0.9, 1);
  const second = await now(tab);
  await tab.press("5");
  const note = await listen(tab, second, 0, 1);
  const start = await now(tab);
  for (let strike = 1; strike <= 20; strike++) {
    await tab.pressAtOnce(..."1234567");
    await listen(tab, start, strike / 10 - 0.01, strike / 10);
  }

  const { peak } = await listen(tab, start, 0, 2.5);
  assert.ok(peak < 1 && peak < 3 * note.peak, `It peaks at ${peak}, and a note at ${note.peak}.`);
});

play("a pluck under a touch at 2/3 rings with the multiples of 3", async (tab) => {
  const place = await placesOnQin(tab);
  await click(tab, place(5, 2 / 3));
  await expectPitches(tab, await onset(tab), { loud: [330, 660], quiet: [110, 220, 440, 550] });
});

play("a touch between nodes is a thud, which the room answers, and then silence", async (tab) => {
  const place = await placesOnQin(tab);
  const between = place(5, 0.54);
  await click(tab, between);
  const start = await onset(tab);
  const answer = await listen(tab, start, 0.4, 0.6);
  assert.ok(answer.isStereo && answer.peak < 0.02, `The room is at ${answer.peak}.`);
  const silence = await listen(tab, start, 2.2, 2.4);
  assert.ok(silence.peak < 1e-6, `It still rings at ${silence.peak}.`);

  // Chromium's limiter fades in as it starts, so it's a second thud that shows its true level.
  const quietUntil = await now(tab);
  await click(tab, between);
  const thud = await listen(tab, await onset(tab, quietUntil), 0, 0.1);
  assert.ok(thud.peak > 0.05, `The thud peaks at ${thud.peak}.`);
});

play("a slide is heard, though it has no pluck of its own", async (tab) => {
  const place = await placesOnQin(tab);
  const [from, to] = [place(5, 2 / 3), place(5, 1 / 2)];
  await tab.press("p");
  await tab.mouse("mousePressed", from);
  const start = await onset(tab);
  await tab.mouse("mouseMoved", to);
  await expectPitches(tab, start, { loud: [220], quiet: [110, 165] });
});

play("a finger lifts even if a menu swallows the button's release", async (tab) => {
  const place = await placesOnQin(tab);
  const [dot, between] = [place(5, 2 / 3), place(5, 0.54)];
  const fingers = `document.querySelectorAll(".held").length`;
  await tab.mouse("mousePressed", dot);
  await onset(tab);
  await tab.waitFor(`${fingers} === 1`, "No finger came down.");
  await tab.mouse("mousePressed", dot, "right");
  await tab.mouse("mouseMoved", between, "none");
  await tab.waitFor(`${fingers} === 0`, "The finger is still down.");
  await expectPitches(tab, await now(tab), { loud: [330], quiet: [110, 220] });
});

play("a note wakes the sound after the browser has suspended it", async (tab) => {
  await tab.press("5");
  await onset(tab);
  await tab.evaluate("ear.context.suspend()");
  await tab.press("7");
  await expectPitches(tab, await now(tab), { loud: [146.67], quiet: [165] });
});

const alert = `document.querySelector("[role=alert]")?.textContent`;

play("the page says so if it can't make sound", async (tab) => {
  assert.equal(await tab.evaluate(alert), undefined);
  await tab.evaluate("delete window.AudioContext");
  await tab.press("5");
  await tab.waitFor(`${alert}?.startsWith("The sound couldn't start.")`, "It says nothing.");
});

// The synthesizer's script is fetched for the first note, when the network may have gone.
function loseScript(tab, times) {
  return tab.evaluate(`{
    const load = AudioWorklet.prototype.addModule;
    window.lost = 0;
    AudioWorklet.prototype.addModule = function (address) {
      if (address === "/recorder.js" || lost === ${times}) return load.call(this, address);
      return load.call(this, "/missing.js").finally(() => setTimeout(() => lost++, 200));
    };
  }`);
}

for (const times of [1, 3]) {
  play(`each note tries again, until the synthesizer loads on try ${times + 1}`, async (tab) => {
    await loseScript(tab, times);
    for (let tried = 1; tried <= times; tried++) {
      await tab.press("5");
      await tab.waitFor(`lost === ${tried} && !!${alert}`, "It didn't try, and say that it failed.");
    }

    // The notes that were missed don't come late, and the warning goes.
    await tab.press("7");
    await expectPitches(tab, await onset(tab), { loud: [146.67], quiet: [110, 165] });
    await tab.waitFor(`!${alert}`, "It still says that there's no sound.");
  });
}
