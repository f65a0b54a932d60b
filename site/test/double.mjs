#!/usr/bin/env node
// Two buttons move the page, so the second half of a double press on one lands on something else.
import assert from "node:assert/strict";
import { setTimeout as sleep } from "node:timers/promises";
import { openTab, quit } from "./support/chromium.mjs";
import { act } from "./support/writing.mjs";

const tab = await openTab();
const { send, ask, load, until, click, showsGuests } = tab;
const open = "[aria-label='Open guest 1']";

const middleOf = (selector) => ask((selector) => {
  const box = document.querySelector(selector).getBoundingClientRect();
  return { x: box.x + box.width / 2, y: box.y + box.height / 2 };
}, selector);

// Presses once at each of these times, in milliseconds. Each press carries its time, as a real one
// does, so it doesn't matter if a busy machine sends it late.
async function pressAt(pointer, place, times, start = Date.now()) {
  for (const [i, time] of times.entries()) {
    await sleep(Math.max(0, start + time - Date.now()));
    const timestamp = (start + time) / 1000;
    for (const step of ["down", "up"]) await act(tab, pointer, step, place, { timestamp, clickCount: i + 1 });
  }
  await sleep(200);
}

const strokes = () => ask(() => document.querySelectorAll(".camera .stroke").length);
const isOpen = () => document.activeElement.id === "desk" && !!document.querySelector(".guest.opened");

// All that a stray press could change, and how many steps Undo has.
async function outcome() {
  const shown = await ask(() => ({
    pad: localStorage.signature,
    words: [...document.querySelectorAll(".desk, .guests, .toast")].map((it) => it.innerText),
    focus: document.activeElement.id,
    selection: String(getSelection()),
    scrollY,
  }));
  let steps = 0;
  const undo = () => {
    const button = [...document.querySelectorAll("button:enabled")].find((it) => it.textContent.trim() === "Undo");
    button?.click();
    return !!button;
  };
  while (await ask(undo)) steps++;
  return { ...shown, steps };
}

async function startAfresh() {
  await click("Amelia");
  await load();
  await showsGuests(6);
  await ask(() => scrollTo(0, 0));
}

async function placeAfter(button, target) {
  await startAfresh();
  await ask((button) => document.querySelector(button).click(), button);
  await until(() => scrollY > 0);
  return middleOf(target);
}

// The button is moved to that place until the page jumps, so that no window's size is relied on.
async function pressOver(button, place, pointer, times, busyFor = 0) {
  await startAfresh();
  await ask((button, { x, y }, busyFor) => {
    const { style } = document.querySelector(button);
    Object.assign(style, { position: "fixed", zIndex: 9, left: `${x}px`, top: `${y}px`, translate: "-50% -50%" });
    addEventListener("scroll", () => {
      style.cssText = "";
      for (const end = performance.now() + busyFor; performance.now() < end; );
    }, { once: true });
  }, button, place, busyFor);
  await pressAt(pointer, place, times);
  await until(() => scrollY > 0);
  return outcome();
}

try {
  await send("Emulation.setDeviceMetricsOverride", { width: 1300, height: 900, deviceScaleFactor: 1, mobile: false });
  await load();
  for (let i = 1; i <= 6; i++) {
    await click("Henry");
    await click("Add to guest list");
    await showsGuests(i);
  }

  for (const gap of [60, 150, 300, 450]) {
    await click("Amelia");
    await click("6 guests listed");
    const place = await middleOf(open);
    await pressAt("mouse", place, [0, gap]);
    await until(isOpen);
    assert.equal(await strokes(), 3, `with ${gap} ms between the clicks`);
    await sleep(800);
    await pressAt("mouse", place, [0]);
    assert.equal(await strokes(), 4);
    await pressAt("mouse", place, [0, gap]);
    assert.equal(await strokes(), 6);
  }

  // A press of Enter has no second half, so a click that follows it counts.
  await startAfresh();
  await click("6 guests listed");
  const whereOpenWas = await middleOf(open);
  await ask((open) => document.querySelector(open).focus(), open);
  const entered = Date.now();
  for (const type of ["keyDown", "keyUp"]) {
    await send("Input.dispatchKeyEvent", { type, key: "Enter", text: "\r", windowsVirtualKeyCode: 13, timestamp: entered / 1000 });
  }
  await until(isOpen);
  await pressAt("mouse", whereOpenWas, [300], entered);
  assert.equal(await strokes(), 4);

  // Whatever the second press lands on, and whatever makes it, it's just as if there were none.
  await click("Open guest 2");
  await until(() => document.querySelector(".guest-bar").textContent.includes("guest 2"));
  await click("Sign as");
  await click("Keep changes");
  await until(() => document.querySelectorAll(".guest h3")[1].textContent === "2. Clerk");
  for (const [button, target] of [
    [open, ".pad"],
    [open, ".sign"],
    [open, ".standing h2"],
    [open, ".guest-bar button"],
    ["[aria-label='Open guest 2']", ".pad"],
    [".guest-bar .link", "[aria-label='Remove guest 1']"],
  ]) {
    const place = await placeAfter(button, target);
    const single = await pressOver(button, place, "mouse", [0]);
    for (const [pointer, busyFor] of [["mouse", 0], ["touch", 0], ["pen", 0], ["touch", 700]]) {
      const double = await pressOver(button, place, pointer, [0, 250], busyFor);
      assert.deepEqual(double, single, `${pointer} on ${button}, over ${target}, busy for ${busyFor} ms`);
    }
  }
} finally {
  await quit();
}
