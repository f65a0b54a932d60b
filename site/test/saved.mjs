#!/usr/bin/env node
// Loads what an earlier version of the page saved. A guest's edition is in its file's name, which
// Stet's page tests can't set.
import assert from "node:assert/strict";
import { createHash } from "node:crypto";
import fs from "node:fs";
import { gunzipSync } from "node:zlib";
import { openTab, quit } from "./support/chromium.mjs";

// Amelia and Henry were added and signed up to knight. Then Henry was opened, given the Fine nib on
// the pad, and moved earlier. `ink` has digests of what that page drew. Don't make it again.
const saved = JSON.parse(gunzipSync(fs.readFileSync(new URL("golden/two_knights.json.gz", import.meta.url))));

const { ask, load, until, showsGuests } = await openTab();

const restore = ({ local, files }) => ask(async (local, files) => {
  Object.assign(localStorage, local);
  const opening = indexedDB.open("stet-files/");
  await new Promise((go) => { opening.onsuccess = go; });
  const writing = opening.result.transaction("files", "readwrite");
  for (const file of files) writing.objectStore("files").put({ ...file, body: new Blob([file.body]) });
  await new Promise((go) => { writing.oncomplete = go; });
}, local, files);

const texts = (selector) => ask((selector) => [...document.querySelectorAll(selector)].map((it) => it.textContent), selector);

async function inkIn(selector) {
  const drawn = await ask((selector) => [...document.querySelectorAll(selector)].map((place) =>
    [...place.querySelectorAll(".stroke, .flourish")].map((it) => it.getAttribute("d")).join("\n")), selector);
  return drawn.map((paths) => createHash("sha256").update(paths).digest("hex"));
}

try {
  await load();
  await until(() => document.querySelector(".nobody"));
  await restore(saved);
  await load();
  await showsGuests(2);
  assert.deepEqual(await texts(".guest h3"), ["1. Knight", "2. Knight"]);
  assert.deepEqual(await inkIn(".guest"), [saved.ink.henry, saved.ink.amelia]);
  assert.deepEqual(await inkIn(".camera"), [saved.ink.pad]);
  assert.deepEqual(await texts(".guest-bar p"), ["This is a copy of guest 1."]);
  assert.deepEqual(await texts(".toast"), []);
} finally {
  await quit();
}
