// What the scripts have in common: a test that opens the page, and the places on its strings.
import { test } from "node:test";

// Returns `play(title, steps)`, which declares a test that takes its steps in a new tab. `browser`
// is anything that has a `withTab`.
export function playIn(browser, { timeout = 90_000 } = {}) {
  return (title, steps) => test(title, { timeout }, () => browser.withTab(steps));
}

// The drawing of the long qin. Its strings draw together a little, so the gap is the middle's.
const drawing = { width: 1280, bridge: 1166, nut: 46, fourthString: 168, gap: 25.5 };

// Returns `place(string, fraction)`, which is the point in the window that far from the bridge.
export async function placesOnQin(tab) {
  const [qin] = await tab.boxes("#qin");
  const scale = qin.width / drawing.width;
  return (string, fraction) => ({
    x: qin.x + (drawing.bridge - (drawing.bridge - drawing.nut) * fraction) * scale,
    y: qin.y + (drawing.fourthString + drawing.gap * (string - 4)) * scale,
  });
}
