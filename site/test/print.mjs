#!/usr/bin/env node
// Stet's page tests don't split a page into sheets of paper, so this prints to PDF and measures that.
import assert from "node:assert/strict";
import { openTab, quit } from "./support/chromium.mjs";
import { boxRound, pagesIn } from "./support/pdf.mjs";

const { send, ask, load, until, click, showsGuests } = await openTab();
const papers = { a4: [210, 297], letter: [215.9, 279.4] };
const samples = ["Amelia", "Henry", "Lady Jane"];

// This asks for backgrounds and the browser's own captions, to see that none come.
async function print(button, [width, height]) {
  await ask(() => { window.hasPrinted = false; window.print = () => { window.hasPrinted = true; }; });
  await click(button);
  await until(() => window.hasPrinted);
  const { data } = await send("Page.printToPDF", {
    paperWidth: width / 25.4, paperHeight: height / 25.4,
    preferCSSPageSize: true, printBackground: true, displayHeaderFooter: true,
  });
  return pagesIn(data);
}

// The box round each guest's ink in the list's preview, in millimeters.
const previews = () => ask(() => [...document.querySelectorAll(".piece > svg > g")].map((ink) => {
  const [box, { a, e, f }] = [ink.getBBox(), ink.transform.baseVal.consolidate().matrix];
  return { left: a * box.x + e, top: a * box.y + f, right: a * (box.x + box.width) + e, bottom: a * (box.y + box.height) + f };
}));

// Chromium rounds sizes and places to its pixels, of about a quarter of a millimeter.
const assertNear = (found, expected) => assert.ok(Math.abs(found - expected) < 0.4, `${found} isn't ${expected}`);

const inkOf = (page) => page.shapes.filter((it) => it.isFilled && it.color !== "ffffff");

function assertPrinted(shapes, preview, left = 0, top = 0) {
  assert.ok(shapes.every((it) => ["1c1d2b", "8f2320"].includes(it.color)), "there's more than ink");
  const box = boxRound(shapes.flatMap((it) => [[it.left - left, it.top - top], [it.right - left, it.bottom - top]]));
  for (const edge in preview) assertNear(box[edge], preview[edge]);
}

function assertCards(page, expected) {
  const marks = page.shapes.filter((it) => !it.isFilled && (it.left === it.right || it.top === it.bottom));
  const cuts = (edges) => [...new Set(edges)].sort((a, b) => a - b);
  const across = cuts(marks.filter((it) => it.left === it.right).map((it) => it.left));
  const down = cuts(marks.filter((it) => it.top === it.bottom).map((it) => it.top));
  assert.deepEqual([across.length, down.length], [3, Math.ceil(expected.length / 2) + 1]);
  assert.equal(marks.length, 2 * (across.length + down.length));
  across.forEach((x, i) => assertNear(x, across[0] + 90 * i));
  down.forEach((y, i) => assertNear(y, down[0] + 50 * i));
  for (const { left, top, right, bottom } of marks) {
    assert.ok(right < across[0] || left > across[2] || bottom < down[0] || top > down.at(-1));
    assert.ok(Math.min(left, top, page.width - right, page.height - bottom) > 9, "a printer couldn't reach that");
  }

  const cardOf = (shape) => 2 * Math.floor((shape.top - down[0]) / 50) + Math.floor((shape.left - across[0]) / 90);
  const cards = Map.groupBy(inkOf(page), cardOf);
  assert.equal(cards.size, expected.length);
  expected.forEach((preview, i) => assertPrinted(cards.get(i), preview, across[i % 2], down[i >> 1]));
}

try {
  await load();
  for (let i = 0; i < 23; i++) {
    await click(samples[i % 3]);
    for (let signings = 0; signings < (i === 2 ? 8 : i % 2); signings++) await click("Sign as");
    await click("Add to guest list");
    await showsGuests(i + 1);
  }

  const cards = await previews();
  for (const paper of Object.values(papers)) {
    const pages = await print("Print the guests", paper);
    assert.equal(pages.length, 3);
    pages.forEach((page, i) => {
      assertNear(page.width, paper[0]);
      assertNear(page.height, paper[1]);
      assert.ok(!page.hasText);
      assertCards(page, cards.slice(10 * i, 10 * i + 10));
    });
  }

  for (const [stock, width, height] of [["C6", 162, 114], ["DL", 220, 110], ["US A7", 184, 133]]) {
    await click(stock);
    const [envelopes, pages] = [await previews(), await print("Print the guests", papers.a4)];
    assert.equal(pages.length, 23);
    pages.forEach((page, i) => {
      assertNear(page.width, width);
      assertNear(page.height, height);
      assert.ok(!page.hasText);
      assertPrinted(inkOf(page), envelopes[i]);
    });
  }

  // The sheet has just the three strokes of the pad's Henry, on ordinary paper.
  await click("Henry");
  const sheet = await print("Print the sheet", papers.a4);
  assert.equal(sheet.length, 1);
  assertNear(sheet[0].height, 297);
  assert.equal(inkOf(sheet[0]).filter((it) => it.color === "1c1d2b").length, 3);
} finally {
  await quit();
}
