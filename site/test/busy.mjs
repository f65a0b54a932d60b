#!/usr/bin/env node
// A stroke follows the pointer whatever keeps the page busy, and whenever in the stroke that is.
import assert from "node:assert/strict";
import { openTab, quit } from "./support/chromium.mjs";
import { errorOfS, padOf, writeS } from "./support/writing.mjs";

const tab = await openTab();
const spoilt = [];

const stall = (delay, length) => tab.ask((delay, length) => {
  const spin = () => { for (const end = performance.now() + length; performance.now() < end; ); };
  addEventListener("pointerdown", () => setTimeout(spin, delay), { once: true });
}, delay, length);

try {
  await tab.load();
  const pad = await padOf(tab);
  for (const pointer of ["mouse", "touch", "pen"]) {
    // These are the start of the stroke, its middle, its end and the whole of it.
    for (const [delay, length] of [[0, 300], [150, 300], [300, 500], [0, 900]]) {
      await stall(delay, length);
      await writeS(tab, pad, pointer);
      const error = await errorOfS(tab);
      if (error > 10) spoilt.push(`${pointer}: ${error.toFixed(0)} points out, if busy for ${length} ms after ${delay}`);
      await tab.click("New name");
    }
  }
  assert.deepEqual(spoilt, []);
} finally {
  await quit();
}
