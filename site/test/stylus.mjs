#!/usr/bin/env node
// Stet's page tests have no stylus and can't drag with the right button, so this uses Chromium's own.
import assert from "node:assert/strict";
import { setTimeout as sleep } from "node:timers/promises";
import { openTab, quit } from "./support/chromium.mjs";
import { act, padOf, placeOn } from "./support/writing.mjs";

const tab = await openTab();
const { ask, load } = tab;
const [finger, stylus] = ["touch", "pen"];

const onPad = async (place) => placeOn(await padOf(tab), place);

const onButton = (label) => ask((label) => {
  const button = [...document.querySelectorAll("button")].find((it) => it.textContent.includes(label));
  const box = button.getBoundingClientRect();
  return { x: box.x + box.width / 2, y: box.y + box.height / 2 };
}, label);

async function write(pointer, ...places) {
  await act(tab, pointer, "down", await onPad(places[0]));
  for (const place of places.slice(1)) await act(tab, pointer, "move", await onPad(place));
  await act(tab, pointer, "up", await onPad(places.at(-1)));
}

async function press(pointer, label) {
  const place = await onButton(label);
  await act(tab, pointer, "down", place);
  await act(tab, pointer, "up", place);
}

// `strokes` has the middle of each stroke from left to right. A tap's click may come a little late.
async function expectPage(strokes, { ignoresFingers, rank }) {
  const expected = { strokes, ignoresFingers, rank };
  let shown;
  for (let tries = 0; tries < 50; tries++) {
    shown = await ask(() => ({
      strokes: [...document.querySelectorAll(".camera .stroke")]
        .map((it) => it.getBBox()).map((box) => Math.round(box.x + box.width / 2)),
      ignoresFingers: document.body.innerText.includes("fingers leave no mark"),
      rank: document.querySelector(".standing h2").textContent,
    }));
    if (JSON.stringify(shown) === JSON.stringify(expected)) return;
    await sleep(100);
  }
  assert.deepEqual(shown, expected);
}

const stem = (x) => [[x, 200], [x, 350]];
const [blank, written] = ["A blank page", "As written"];

try {
  await load();

  // A drag with the right mouse button leaves no mark.
  for (const [step, place] of [["down", [300, 200]], ["move", [400, 300]], ["up", [400, 300]]]) {
    await act(tab, "mouse", step, await onPad(place), { button: "right" });
    assert.equal(await ask(() => document.querySelectorAll(".pad .wet").length), 0);
  }
  await expectPage([], { ignoresFingers: false, rank: blank });

  // A stylus takes over from a resting finger, and one Undo leaves the pad blank.
  await act(tab, finger, "down", await onPad([700, 500]));
  await write(stylus, [300, 200], [300, 350], [400, 350]);
  await act(tab, finger, "up");
  await expectPage([350], { ignoresFingers: true, rank: written });
  await press(stylus, "Undo");
  await expectPage([], { ignoresFingers: true, rank: blank });
  await press(stylus, "Redo");
  await expectPage([350], { ignoresFingers: true, rank: written });

  // A reload has only the L, and lets fingers write again.
  await load();
  await write(finger, ...stem(500));
  await expectPage([350, 500], { ignoresFingers: false, rank: written });

  // A finger's finished stroke stays. After the stylus a finger leaves no mark, but can press Sign.
  await write(stylus, ...stem(600));
  await write(finger, ...stem(700));
  await expectPage([350, 500, 600], { ignoresFingers: true, rank: written });
  await press(finger, "Sign as");
  await expectPage([350, 500, 600], { ignoresFingers: true, rank: "Clerk" });
  await press(finger, "New name");
  await expectPage([], { ignoresFingers: false, rank: blank });
  await write(finger, ...stem(400));
  await expectPage([400], { ignoresFingers: false, rank: written });

  // New name lets fingers back even when the pad is blank already.
  await write(stylus, ...stem(600));
  await press(stylus, "Undo");
  await press(stylus, "Undo");
  await write(finger, ...stem(700));
  await expectPage([], { ignoresFingers: true, rank: blank });
  await press(finger, "New name");
  await expectPage([], { ignoresFingers: false, rank: blank });
  await write(finger, ...stem(700));
  await expectPage([700], { ignoresFingers: false, rank: written });

  // Adding a guest clears the pad too, but doesn't let fingers back.
  await write(stylus, ...stem(600));
  await press(stylus, "Add to guest list");
  await expectPage([], { ignoresFingers: true, rank: blank });
  await write(finger, ...stem(700));
  await expectPage([], { ignoresFingers: true, rank: blank });
} finally {
  await quit();
}
