#!/usr/bin/env node
// Checks that the qin stays still, in the cases that a page test can't set up.
import assert from "node:assert/strict";
import { after } from "node:test";
import { button, startBrowser } from "./support/chromium.mjs";
import { ear } from "./support/ear.mjs";
import { playIn } from "./support/qin.mjs";

const browser = await startBrowser(process.env.SITE, ear);
after(() => browser.close());

const play = playIn(browser);

function playAtSize(title, [width, height], steps) {
  play(`at ${width}×${height}, ${title}`, async (tab) => {
    const board = width < 640 ? "upright" : width < 1000 ? "short" : "long";
    await tab.resize(width, height, { mobile: board === "upright" });
    await tab.waitFor(`!!document.querySelector(".${board}")`, "The qin wasn't refitted.");
    await steps(tab);
  });
}

const warning = `document.querySelector("[role=alert]")`;

async function pluckWithNoSound(tab) {
  await tab.evaluate("window.SavedContext = AudioContext; delete window.AudioContext");
  await tab.press("5");
  await tab.waitFor(`!!${warning}`, "There's no warning.");
}

async function pluckWithSound(tab) {
  await tab.evaluate("void (window.AudioContext = SavedContext)");
  await tab.press("5");
  await tab.waitFor(`!${warning}`, "The warning is still there.");
}

const overlap = (a, b) => a.left < b.right && b.left < a.right && a.top < b.bottom && b.top < a.bottom;

// Shows the warning and takes it away again, and returns where it was. It has to leave the qin
// still, and keep off all that `uncovered` matches.
async function flashWarning(tab, uncovered = ".wave, .hui, .controls") {
  const qin = await tab.boxes("#qin");
  await pluckWithNoSound(tab);
  assert.deepEqual(await tab.boxes("#qin"), qin);
  const [box] = await tab.boxes("[role=alert]");
  assert.deepEqual((await tab.boxes(uncovered)).filter((part) => overlap(part, box)), []);
  await pluckWithSound(tab);
  assert.deepEqual(await tab.boxes("#qin"), qin);
  return box;
}

function isInWindow(box, [width, height]) {
  return box.left >= 0 && box.right <= width && box.top >= 0 && box.bottom <= height;
}

for (const size of [[1280, 720], [390, 664]]) {
  playAtSize("the warning comes and goes, and moves and covers nothing", size, async (tab) => {
    const box = await flashWarning(tab, ".wave, .hui, .instrument text, header, .controls");
    assert.ok(isInWindow(box, size));
  });
}

for (const size of [[390, 664], [390, 800], [844, 390]]) {
  playAtSize("the warning is seen with the heading scrolled away", size, async (tab) => {
    await tab.evaluate(`document.querySelector("#qin").scrollIntoView()`);
    assert.ok(isInWindow(await flashWarning(tab, ".wave, .hui, .key, .controls"), size));
  });
}

// These give the warning from one line to three, on each size of qin.
for (const size of [[320, 568], [390, 664], [640, 360], [1000, 600], [1400, 500]]) {
  for (const top of [0, 150, 300, 600]) {
    playAtSize(`scrolled by ${top}, the warning keeps off the strings`, size, async (tab) => {
      await tab.evaluate(`scrollTo(0, ${top})`);
      await flashWarning(tab);
    });
  }
}

async function choose(tab, note) {
  await tab.evaluate(`document.querySelector('.piano [aria-label="${note}"]').click()`);
  const heading = `document.querySelector(".ways h2").textContent`;
  await tab.waitFor(`${heading}.endsWith("${note}")`, "The note wasn't chosen.");
}

// Goes as far down as still leaves some of the qin to play. The page hears of that with its next
// frame, just before an observer is first called.
function scrollDown(tab) {
  return tab.evaluate(`new Promise((done) => {
    scrollBy(0, document.querySelector("#qin").getBoundingClientRect().bottom - 100);
    new ResizeObserver(() => done()).observe(document.body);
  })`);
}

// A4 has more ways than fit in a row, and C3 doesn't.
playAtSize("the qin stays still when the list of ways gets shorter", [1280, 720], async (tab) => {
  await choose(tab, "A4");
  await scrollDown(tab);
  const qin = await tab.boxes("#qin");
  await choose(tab, "C3");
  assert.deepEqual(await tab.boxes("#qin"), qin);
});

playAtSize("the qin stays still when the list of ways outgrows the window", [1280, 820], async (tab) => {
  const qin = await tab.boxes("#qin");
  await choose(tab, "A4");
  assert.deepEqual(await tab.boxes("#qin"), qin);
});

// Between them, these show and hide each part of the page that a control can.
const controls = [
  `[aria-label="A4"]`, ".ways .primary", ".ways .primary", `[aria-label="C2"]`, `[aria-label="D4"]`,
  `[aria-label="Clear"]`, ".harmonic .way", ".pressed .way", ".open .way", ".readout button",
  ".buttons button", ".buttons button", ".segmented .pressed", "[role=switch]",
  `[aria-label="Echo a note"]`, `[aria-label="About"]`, ".about footer button",
  ".colorings button:nth-of-type(3)", ".colorings button:nth-of-type(1)",
  ".staff li:last-child button", ".speeds button:last-child",
];

for (const size of [[320, 568], [390, 800], [768, 1024], [1100, 800], [1280, 720], [1280, 820]]) {
  playAtSize("no control moves the qin, even with the page scrolled down", size, async (tab) => {
    for (const control of controls) {
      await scrollDown(tab);
      const qin = await tab.boxes("#qin");
      await tab.evaluate(`document.querySelector('${control}').click()`);
      assert.deepEqual(await tab.boxes("#qin"), qin, `${control} moved it.`);
    }
  });
}

for (const size of [[390, 664], [1280, 720]]) {
  playAtSize("the warning is seen once Practice has scrolled to the qin", size, async (tab) => {
    await tab.evaluate("scrollTo(0, 3000)");
    await tab.click("Practice");
    assert.ok(isInWindow(await flashWarning(tab, ".wave, .hui, .key, .controls"), size));
  });
}

for (const size of [[320, 568], [390, 664], [768, 1024], [1280, 720]]) {
  playAtSize("once a recording has begun, nothing that's done with it moves the qin", size, async (tab) => {
    await tab.click("Record");
    await tab.press("5");
    await scrollDown(tab);
    const qin = await tab.boxes("#qin");
    for (const label of ["Stop", "The study", "Phrase 1", "Rename", "Save", "Delete", "Delete"]) {
      await tab.click(label);
      assert.deepEqual(await tab.boxes("#qin"), qin, `${label} moved it.`);
    }

    await tab.waitFor(`!${button("Phrase 1")}`, "The phrase wasn't deleted.");
    assert.deepEqual(await tab.boxes("#qin"), qin);
  });
}
