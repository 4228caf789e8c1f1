#!/usr/bin/env node
// Plays the built page on other countries' keyboards. A page test can't say which key typed a sign.
import assert from "node:assert/strict";
import { after, test } from "node:test";
import { startBrowser } from "./support/chromium.mjs";

// Nothing here is heard, and drawing the strings with no GPU would hold up the keys.
const firstScript = `
delete window.AudioContext;
window.requestAnimationFrame = (draw) => setTimeout(() => draw(performance.now()), 500);
window.cancelAnimationFrame = (id) => clearTimeout(id);`;

const browser = await startBrowser(process.env.SITE, { extras: {}, firstScript });
after(() => browser.close());

const play = (title, steps) => test(title, { timeout: 90_000 }, () => browser.withTab(steps));

const held = { nothing: 0, alt: 1, ctrl: 2, meta: 4, shift: 8 };
const silence = "Nothing played yet";

// Presses the key `code`, which types `key`, and returns what the latest note is called.
async function noteAfter(tab, key, code, modifiers = held.nothing) {
  await tab.press(key, { code, modifiers });
  return tab.evaluate(`document.querySelector(".note h2").textContent`);
}

play("a French keyboard's 5 plucks without Shift, and not with Ctrl", async (tab) => {
  assert.equal(await noteAfter(tab, "(", "Digit5", held.ctrl), silence);
  assert.equal(await noteAfter(tab, "(", "Digit5"), "Open string 5");
});

play("a French keyboard's 5 plucks with Shift", async (tab) => {
  assert.equal(await noteAfter(tab, "5", "Digit5", held.shift), "Open string 5");
});
