#!/usr/bin/env node
// Checks that the qin stays still, in the cases that a page test can't set up.
import assert from "node:assert/strict";
import { after, test } from "node:test";
import { startBrowser } from "./support/chromium.mjs";
import { ear } from "./support/ear.mjs";

const browser = await startBrowser(process.env.SITE, ear);
after(() => browser.close());

function play(title, [width, height], steps) {
  test(`at ${width}×${height}, ${title}`, { timeout: 90_000 }, () =>
    browser.withTab(async (tab) => {
      const board = width < 640 ? "upright" : width < 1000 ? "short" : "long";
      await tab.resize(width, height, { mobile: board === "upright" });
      await tab.waitFor(`!!document.querySelector(".${board}")`, "The qin wasn't refitted.");
      await steps(tab);
    }),
  );
}

const warning = `document.querySelector("[role=alert]")`;

async function pluckWithNoSound(tab) {
  await tab.evaluate("window.SavedContext = AudioContext; delete window.AudioContext");
  await tab.press("5");
  await tab.waitFor(`!!${warning}`, "There's no warning.");
}

async function pluckWithSound(tab) {
  await tab.evaluate("void (window.AudioContext = SavedContext)");
  await tab.press("5");
  await tab.waitFor(`!${warning}`, "The warning is still there.");
}

const overlap = (a, b) => a.left < b.right && b.left < a.right && a.top < b.bottom && b.top < a.bottom;

// The warning has to be wholly in the window, and keep off all that `uncovered` matches.
async function expectHarmlessWarning(tab, [width, height], uncovered) {
  const qin = await tab.boxes("#qin");
  await pluckWithNoSound(tab);
  assert.deepEqual(await tab.boxes("#qin"), qin);
  const [box] = await tab.boxes("[role=alert]");
  assert.ok(box.left >= 0 && box.right <= width && box.top >= 0 && box.bottom <= height);
  assert.deepEqual((await tab.boxes(uncovered)).filter((part) => overlap(part, box)), []);
  await pluckWithSound(tab);
  assert.deepEqual(await tab.boxes("#qin"), qin);
}

for (const size of [[1280, 720], [390, 664]]) {
  play("the warning comes and goes, and moves and covers nothing", size, (tab) =>
    expectHarmlessWarning(tab, size, ".wave, .hui, .instrument text, header, .controls"),
  );
}
