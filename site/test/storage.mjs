#!/usr/bin/env node
// Opens the built page while Chromium blocks its storage, which a page test can't do.
import assert from "node:assert/strict";
import { after } from "node:test";
import { startBrowser } from "./support/chromium.mjs";
import { ear, onset } from "./support/ear.mjs";
import { playIn } from "./support/qin.mjs";

const browser = await startBrowser(process.env.SITE, ear);
after(() => browser.close());

const play = playIn(browser, { timeout: 120_000 });

const refusal = "Saved phrases couldn't be read, because the browser refused its storage.";

// Record is enabled once the page has tried to read its phrases.
async function shown(tab) {
  await tab.waitFor(`!document.querySelector(".phrases header button").disabled`, "It's still loading.");
  const texts = (selector) => tab.evaluate(`[...document.querySelectorAll("${selector}")].map((it) => it.textContent)`);
  const alerts = await texts("[role=alert]");
  return { listed: await texts(".shelf .choice"), alerts: alerts.map((it) => it.split(/(?<=\.) /)[0]) };
}

async function record(tab, key) {
  await tab.click("Record");
  await tab.press(key);
  await tab.click("Stop");
}

play("the page says when its storage is refused, and the phrases come back", async (tab) => {
  assert.deepEqual(await shown(tab), { listed: ["The study"], alerts: [] });
  await record(tab, "1");
  await record(tab, "2");

  // Another tab has a phrase only once it has been saved.
  await browser.withTab((other) => other.click("Phrase 2"));
  await browser.setSiteData("block");
  await tab.reload();
  assert.deepEqual(await shown(tab), { listed: ["The study"], alerts: [refusal] });
  await tab.click("Play");
  await onset(tab);

  await record(tab, "3");
  await tab.waitFor(`document.querySelectorAll("[role=alert]").length === 2`, "It hides a failed save.");
  assert.deepEqual((await shown(tab)).listed, ["The study", "Phrase 1"]);

  await browser.setSiteData("allow");
  await browser.withTab(async (next) => {
    assert.deepEqual(await shown(next), { listed: ["The study", "Phrase 1", "Phrase 2"], alerts: [] });
    for (const [name, note] of [["Phrase 1", "C2"], ["Phrase 2", "D2"]]) {
      await next.click(name);
      await next.waitFor(`document.querySelector(".written b").textContent === "${note}"`, `${name} has changed.`);
    }
  });
});
