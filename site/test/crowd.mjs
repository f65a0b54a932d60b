#!/usr/bin/env node
// Lists 150 emperors, and then reloads, writes and prints.
import assert from "node:assert/strict";
import { openTab, quit } from "./support/chromium.mjs";
import { pagesIn } from "./support/pdf.mjs";
import { act } from "./support/writing.mjs";

const tab = await openTab();
const { send, ask, load, until, click, showsGuests } = tab;

// The milliseconds that the page's thread works for at each move of the pen. Others' use of the
// machine doesn't count.
async function costOfWriting() {
  const worked = async () => (await send("Performance.getMetrics")).metrics.find((it) => it.name === "TaskDuration").value;
  await click("Henry");
  const before = await worked();
  await act(tab, "mouse", "down", { x: 200, y: 200 });
  for (let i = 0; i < 100; i++) await act(tab, "mouse", "move", { x: 200 + 5 * i, y: 200 + 40 * Math.sin(i / 3) });
  await act(tab, "mouse", "up", { x: 700, y: 200 });
  assert.equal(await ask(() => document.querySelectorAll(".camera .stroke").length), 4);
  return (await worked() - before) * 1000 / 100;
}

try {
  await load();
  await send("Performance.enable", { timeDomain: "threadTicks" });
  const alone = await costOfWriting();

  await click("DL");
  await click("Lady Jane");
  for (let rank = 0; rank < 8; rank++) await click("Sign as");
  for (let i = 0; i < 150; i++) {
    await click("Add to guest list");
    await until(() => !document.querySelector(".camera .stroke"));
    await click("Undo");
  }

  await load();
  await showsGuests(150);
  const inCompany = await costOfWriting();
  console.log(`A move of the pen takes ${alone.toFixed(1)} ms alone, and ${inCompany.toFixed(1)} with 150 emperors.`);
  assert.ok(inCompany < Math.max(16, 3 * alone));

  await click("Place card");
  await ask(() => { window.print = () => {}; });
  await click("Print the guests");
  await until(() => document.querySelectorAll(".printout [role=img]").length === 150);
  assert.equal(pagesIn((await send("Page.printToPDF", { preferCSSPageSize: true })).data).length, 15);
} finally {
  await quit();
}
