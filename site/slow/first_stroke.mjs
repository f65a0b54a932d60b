#!/usr/bin/env node
// Begins a stroke at every moment of the pad's first six blank seconds. It takes about ten minutes.
import assert from "node:assert/strict";
import { setTimeout as sleep } from "node:timers/promises";
import { openTab, quit } from "../test/support/chromium.mjs";
import { errorOfS, padOf, writeS } from "../test/support/writing.mjs";

const tab = await openTab();
const spoilt = [];

try {
  await tab.load();
  for (const rate of [1, 4]) {
    await tab.send("Emulation.setCPUThrottlingRate", { rate });
    for (const blankedBy of ["loading", "Add to guest list", "New name"]) {
      let worst = 0;
      for (let wait = 500; wait <= 6000; wait += 250) {
        await tab.click(blankedBy === "loading" ? "Amelia" : "Henry");
        if (blankedBy === "loading") await tab.click("New name");
        await tab.load();
        const pad = await padOf(tab);
        if (blankedBy !== "loading") await tab.click(blankedBy);
        await sleep(wait);
        await writeS(tab, pad, "mouse");
        const error = await errorOfS(tab);
        worst = Math.max(worst, error);
        if (error > 10) spoilt.push(`${error.toFixed(0)} points out, ${wait} ms after ${blankedBy}, slowed ${rate} times`);
      }
      console.log(`After ${blankedBy}, slowed ${rate} times: ${worst.toFixed(1)} points out at most.`);
    }
  }
  assert.deepEqual(spoilt, []);
} finally {
  await quit();
}
