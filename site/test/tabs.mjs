#!/usr/bin/env node
// Two real tabs work on the guest list at the same moment, with the browser's own storage and locks.
import assert from "node:assert/strict";
import { openTab, quit } from "./support/chromium.mjs";

const tabs = [await openTab(), await openTab()];
const [first, second] = tabs;

// This makes all its presses with no frame between them, so that the saves overlap.
const hurry = (tab, ...labels) => tab.ask(async (labels) => {
  for (const label of labels) {
    [...document.querySelectorAll("button:enabled")].find((it) => it.textContent.trim() === label).click();
    await new Promise((go) => setTimeout(go));
  }
}, labels);

const guestsIn = (tab) => tab.ask(() => [...document.querySelectorAll(".guest")].map((guest) => ({
  rank: guest.querySelector("h3").textContent.split(". ")[1],
  shapes: [".stroke", ".flourish"].map((kind) => [...guest.querySelectorAll(kind)].map((it) => it.getAttribute("d"))),
})));

const isSigned = () => /^(Signed.*Knight\.|Nobody.*)$/.test(document.querySelector(".progress [role=status]").textContent);

async function reloadBoth(count) {
  await Promise.all(tabs.map((tab) => tab.load().then(() => tab.showsGuests(count))));
  const [listed, other] = await Promise.all(tabs.map(guestsIn));
  assert.deepEqual(listed, other);
  return listed;
}

try {
  await Promise.all(tabs.map((tab) => tab.load()));
  await first.click("C6");

  // Each tab adds six guests, and no two are alike.
  const presses = (nib) => ["25°", "45°"].flatMap((slant) =>
    [nib, slant, ...["Amelia", "Henry", "Lady Jane"].flatMap((name) => [name, "Add to guest list"])]);
  await Promise.all([hurry(first, ...presses("Fine")), hurry(second, ...presses("Poster"))]);
  await Promise.all(tabs.map((tab) => tab.showsGuests(12)));
  const handsOf = (guests) => guests.map((guest) => guest.shapes[0].join());
  const hands = handsOf(await reloadBoth(12));
  assert.equal(new Set(hands).size, 12);

  // Both sign everyone, while one of them moves a guest.
  await Promise.all(tabs.map((tab) => tab.click("Sign everyone")));
  await second.click("Move guest 12 earlier");
  await Promise.all(tabs.map((tab) => tab.until(isSigned)));
  const knights = await reloadBoth(12);
  assert.deepEqual(handsOf(knights), [...hands.slice(0, 10), hands[11], hands[10]]);
  assert.ok(knights.every((guest) => guest.rank === "Knight"));

  // A removed guest comes back whole, though its file has gone from the disk.
  await first.click("Remove guest 3");
  await second.showsGuests(11);
  await first.send("HeapProfiler.collectGarbage");
  await first.click("Take back the removal");
  await second.showsGuests(12);
  assert.deepEqual(await reloadBoth(12), knights);
} finally {
  await quit();
}
