#!/usr/bin/env node
// Plays the built page on other countries' keyboards. A page test can't say which key typed a sign.
import assert from "node:assert/strict";
import { after } from "node:test";
import { startBrowser } from "./support/chromium.mjs";
import { playIn } from "./support/qin.mjs";

// Nothing here is heard, and drawing the strings with no GPU would hold up the keys.
const firstScript = `
delete window.AudioContext;
window.requestAnimationFrame = (draw) => setTimeout(() => draw(performance.now()), 500);
window.cancelAnimationFrame = (id) => clearTimeout(id);`;

const browser = await startBrowser(process.env.SITE, { extras: {}, firstScript });
after(() => browser.close());

const play = playIn(browser);

const held = { nothing: 0, alt: 1, ctrl: 2, meta: 4, shift: 8 };
const silence = "Nothing played yet";

// Presses the key `code`, which types `key`, and returns what the latest note is called.
async function noteAfter(tab, key, code, modifiers = held.nothing) {
  await tab.press(key, { code, modifiers });
  return tab.evaluate(`document.querySelector(".note h2").textContent`);
}

play("a French keyboard's 5 plucks without Shift, and not with Ctrl", async (tab) => {
  assert.equal(await noteAfter(tab, "(", "Digit5", held.ctrl), silence);
  assert.equal(await noteAfter(tab, "(", "Digit5"), "Open string 5");
});

play("a French keyboard's 5 plucks with Shift", async (tab) => {
  assert.equal(await noteAfter(tab, "5", "Digit5", held.shift), "Open string 5");
});

// What the top row's first eight keys type. The last has an accent that waits for its letter, and
// letters that are the page's other shortcuts.
const topRows = {
  American: [..."12345678"],
  French: [..."&é\"'(-è_"],
  Czech: [..."+ěščřžýá"],
  Persian: [..."۱۲۳۴۵۶۷۸"],
  "made-up": ["Dead", "Unidentified", "t", "p", "9", "0", "%", "x"],
};

for (const [layout, row] of Object.entries(topRows)) {
  play(`the ${layout} top row plucks from 1 to 7, unless Ctrl, Alt or Meta is held`, async (tab) => {
    let latest = silence;
    for (const [index, key] of row.entries()) {
      const code = `Digit${index + 1}`;
      for (const modifiers of [held.ctrl, held.alt, held.meta, held.ctrl | held.alt]) {
        assert.equal(await noteAfter(tab, key, code, modifiers), latest);
      }

      if (index < 7) latest = `Open string ${index + 1}`;
      assert.equal(await noteAfter(tab, key, code), latest);
    }
  });
}

// Programmer Dvorak has its digits in another order.
play("a key that types a string's number plucks just that string, wherever it is", async (tab) => {
  assert.equal(await noteAfter(tab, "7", "Digit2", held.shift), "Open string 7");
  assert.equal(await tab.evaluate(`document.querySelector('[data-string="2"].moving')`), null);
  assert.equal(await noteAfter(tab, "4", "Digit9", held.shift), "Open string 4");
  assert.equal(await noteAfter(tab, "3", "Numpad3"), "Open string 3");
});
