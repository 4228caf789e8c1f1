#!/usr/bin/env node
// Records and plays phrases in the built page, with its real storage, clock and sound.
import assert from "node:assert/strict";
import { after } from "node:test";
import { setTimeout as sleep } from "node:timers/promises";
import { startBrowser } from "./support/chromium.mjs";
import { ear, listen, onset } from "./support/ear.mjs";
import { placesOnQin, playIn } from "./support/qin.mjs";

const browser = await startBrowser(process.env.SITE, ear);
after(() => browser.close());

const play = playIn(browser, { timeout: 120_000 });

// Opens the chosen phrase in a second tab, which has it only once it has been saved.
async function inNextTab(first, steps) {
  const name = await first.evaluate(`document.querySelector(".shelf [aria-pressed=true]").textContent`);
  await browser.withTab(async (tab) => {
    await tab.click(name);
    await steps(tab);
  });
}

play("Play keeps its time, though the first note has to wait for the synthesizer", async (first) => {
  await first.click("Record");
  await first.press("5");
  await sleep(2000);
  await first.press("7");
  await first.click("Stop");
  await inNextTab(first, async (tab) => {
    await tab.evaluate(`{
      const load = AudioWorklet.prototype.addModule;
      AudioWorklet.prototype.addModule = function (address) {
        return new Promise((done) => setTimeout(done, 1500)).then(() => load.call(this, address));
      };
    }`);
    await tab.click("Play");
    const start = await onset(tab);
    const alone = await listen(tab, start, 0.1, 0.6);
    assert.ok(alone.at(146.67) < alone.at(110) / 10, "The second note came with the first.");
    assert.ok((await listen(tab, start, 2, 6)).at(146.67) > 0.001, "The second note didn't come.");
  });
});

// At Quarter this note is on A3 for 1.4 seconds, and on C4 from 2.2 to 3.6. If it faded as usual, C4
// would have about a seventh of A3's strength.
play("a slowed slide keeps its pitches, and its strength", async (tab) => {
  await tab.click("Quarter");
  await tab.evaluate(`document.querySelector(".staff li:nth-child(25) button").click()`, { userGesture: true });
  const start = await onset(tab);
  const [first, second] = [await listen(tab, start, 0.4, 0.9), await listen(tab, start, 2.8, 3.3)];
  assert.ok(first.at(261.63) < first.at(220) / 10, "The slide came too soon.");
  assert.ok(second.at(220) < second.at(261.63) / 10, "The slide didn't come.");
  assert.ok(second.at(261.63) > first.at(220) / 4, "The note faded ahead of its slide.");
});

// The page's clock is moved by hand, so that 64 notes and 240 moves a second fill all 60 seconds.
// Each note slides from dot 9 up to dot 7 and back.
const longestPhrase = (dot9, dot7) => `(async () => {
  const qin = document.querySelector("#qin");
  let now = performance.now();
  performance.now = () => now;
  const stamped = (event) => Object.defineProperty(event, "timeStamp", { value: now });
  const send = (type, clientX) => qin.dispatchEvent(stamped(new PointerEvent(type, {
    bubbles: true, pointerId: 1, pointerType: "mouse", buttons: type === "pointerup" ? 0 : 1,
    clientX, clientY: ${dot9.y},
  })));
  for (let note = 0; note < 64; note++) {
    send("pointerdown", ${dot9.x});
    for (let move = 1; move <= 224; move++) {
      now += 4.18;
      send("pointermove", ${dot7.x} + ${dot9.x - dot7.x} * Math.abs(move - 112) / 112);
    }
    send("pointerup", ${dot9.x});
    await new Promise((done) => setTimeout(done));
  }
  delete performance.now;
})()`;

const written = `[...document.querySelectorAll(".written")].map((it) => it.ariaLabel)`;

play("the longest phrase is kept whole, and can be recolored and played", async (first) => {
  await first.click("Record");
  await first.press("p");
  const place = await placesOnQin(first);
  await first.evaluate(longestPhrase(place(5, 2 / 3), place(5, 1 / 2)));
  await first.click("Stop");
  await inNextTab(first, async (tab) => {
    const note = "E3 → A3 → E3, pressed, string 5, dot 9";
    assert.deepEqual(await tab.evaluate(written), Array(64).fill(note));
    await tab.click("Harmonic");
    assert.deepEqual(await tab.evaluate(written), Array(64).fill(`${note}, lacks the color`));
    await tab.click("Play");
    const isPast = (count) => `!!document.querySelector(".staff li:nth-child(n+${count + 1}) [aria-current=true]")`;
    await tab.waitFor(isPast(2), "Play has stalled.");
    await tab.click("Quarter");
    await tab.click("Play");
    await tab.waitFor(isPast(1), "Play has stalled at Quarter.");
  });
});
