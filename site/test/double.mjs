#!/usr/bin/env node
// Open takes the page to the pad, so the second half of a double press lands on something else.
import assert from "node:assert/strict";
import { setTimeout as sleep } from "node:timers/promises";
import { openTab, quit } from "./support/chromium.mjs";
import { act } from "./support/writing.mjs";

const tab = await openTab();
const { send, ask, load, until, click, showsGuests } = tab;
const open = "[aria-label='Open guest 1']";

const middleOf = (selector) => ask((selector) => {
  const box = document.querySelector(selector).getBoundingClientRect();
  return { x: box.x + box.width / 2, y: box.y + box.height / 2 };
}, selector);

// Presses once at each of these times, in milliseconds. Each press carries its time, as a real one
// does, so it doesn't matter if a busy machine sends it late.
async function pressAt(pointer, place, times) {
  const start = Date.now();
  for (const [i, time] of times.entries()) {
    await sleep(Math.max(0, start + time - Date.now()));
    const timestamp = (start + time) / 1000;
    for (const step of ["down", "up"]) await act(tab, pointer, step, place, { timestamp, clickCount: i + 1 });
  }
  await sleep(200);
}

const strokes = () => ask(() => document.querySelectorAll(".camera .stroke").length);
const isOpen = () => document.activeElement.id === "desk" && !!document.querySelector(".guest.opened");

try {
  await send("Emulation.setDeviceMetricsOverride", { width: 1300, height: 900, deviceScaleFactor: 1, mobile: false });
  await load();
  for (let i = 1; i <= 6; i++) {
    await click("Henry");
    await click("Add to guest list");
    await showsGuests(i);
  }

  for (const gap of [60, 150, 300, 450]) {
    await click("Amelia");
    await click("6 guests listed");
    const place = await middleOf(open);
    await pressAt("mouse", place, [0, gap]);
    await until(isOpen);
    assert.equal(await strokes(), 3, `with ${gap} ms between the clicks`);
    await sleep(800);
    await pressAt("mouse", place, [0]);
    assert.equal(await strokes(), 4);
    await pressAt("mouse", place, [0, gap]);
    assert.equal(await strokes(), 6);
  }
} finally {
  await quit();
}
