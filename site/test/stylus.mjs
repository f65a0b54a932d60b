#!/usr/bin/env node
// Stet's page tests have no stylus, so this writes on the built site with Chromium's own.
import assert from "node:assert/strict";
import { spawn } from "node:child_process";
import { once } from "node:events";
import fs from "node:fs";
import http from "node:http";
import os from "node:os";
import path from "node:path";
import { setTimeout as sleep } from "node:timers/promises";

const types = { ".html": "text/html", ".js": "text/javascript", ".css": "text/css" };
const server = http.createServer((request, response) => {
  const { pathname } = new URL(request.url, address);
  const file = path.join(process.env.SITE, pathname === "/" ? "index.html" : pathname);
  if (!fs.existsSync(file)) return response.writeHead(404).end();
  response.writeHead(200, { "content-type": types[path.extname(file)] ?? "text/plain" });
  response.end(fs.readFileSync(file));
});
await once(server.listen(0, "127.0.0.1"), "listening");
const address = `http://127.0.0.1:${server.address().port}/`;

// Root can't have Chromium's sandbox.
const profile = fs.mkdtempSync(path.join(os.tmpdir(), "stylus-"));
const flags = ["--headless", "--remote-debugging-pipe", "--window-size=1300,1000"];
if (process.getuid?.() === 0) flags.push("--no-sandbox");
const browser = spawn(process.env.CHROME_PATH ?? "chromium", [...flags, `--user-data-dir=${profile}`], {
  stdio: ["ignore", "ignore", "ignore", "pipe", "pipe"],
});

const replies = new Map();
let unread = "", sessionId;
browser.stdio[4].on("data", (chunk) => {
  const messages = (unread + chunk).split("\0");
  unread = messages.pop();
  for (const message of messages.map((text) => JSON.parse(text))) replies.get(message.id)?.(message);
});

async function send(method, params = {}) {
  const id = replies.size + 1;
  const reply = new Promise((resolve) => replies.set(id, resolve));
  browser.stdio[3].write(JSON.stringify({ id, method, params, sessionId }) + "\0");
  const { result, error } = await reply;
  assert.equal(error, undefined);
  return result;
}

// Asks the page, once it has drawn what it was sent.
async function ask(question, ...values) {
  const drawn = "new Promise((go) => requestAnimationFrame(() => requestAnimationFrame(go)))";
  const expression = `${drawn}.then(() => (${question})(...${JSON.stringify(values)}))`;
  const answer = await send("Runtime.evaluate", { expression, awaitPromise: true, returnByValue: true });
  assert.equal(answer.exceptionDetails, undefined);
  return answer.result.value;
}

async function load() {
  await send("Page.navigate", { url: address });
  for (let tries = 0; tries < 300; tries++) {
    if (await ask(() => !!document.querySelector(".pad")).catch(() => false)) return;
    await sleep(100);
  }
  assert.fail("the page didn't load");
}

const onPad = ([x, y]) => ask((x, y) => {
  const box = document.querySelector(".pad > svg").getBoundingClientRect();
  return { x: box.x + (x * box.width) / 1000, y: box.y + (y * box.width) / 1000 };
}, x, y);

const onButton = (label) => ask((label) => {
  const button = [...document.querySelectorAll("button")].find((it) => it.textContent.includes(label));
  const box = button.getBoundingClientRect();
  return { x: box.x + box.width / 2, y: box.y + box.height / 2 };
}, label);

const touch = (type, ...touchPoints) => send("Input.dispatchTouchEvent", { type, touchPoints });
const finger = {
  down: (place) => touch("touchStart", place),
  move: (place) => touch("touchMove", place),
  up: () => touch("touchEnd"),
};

const pen = (type, place, buttons) => send("Input.dispatchMouseEvent", {
  type, ...place, buttons, button: "left", clickCount: 1, pointerType: "pen",
});
const stylus = {
  down: (place) => pen("mousePressed", place, 1),
  move: (place) => pen("mouseMoved", place, 1),
  up: (place) => pen("mouseReleased", place, 0),
};

async function write(pointer, ...places) {
  await pointer.down(await onPad(places[0]));
  for (const place of places.slice(1)) await pointer.move(await onPad(place));
  await pointer.up(await onPad(places.at(-1)));
}

async function press(pointer, label) {
  const place = await onButton(label);
  await pointer.down(place);
  await pointer.up(place);
}

// `strokes` has the middle of each stroke from left to right. A tap's click may come a little late.
async function expectPage(strokes, { ignoresFingers, rank }) {
  const expected = { strokes, ignoresFingers, rank };
  let shown;
  for (let tries = 0; tries < 50; tries++) {
    shown = await ask(() => ({
      strokes: [...document.querySelectorAll(".camera .stroke")]
        .map((it) => it.getBBox()).map((box) => Math.round(box.x + box.width / 2)),
      ignoresFingers: document.body.innerText.includes("fingers leave no mark"),
      rank: document.querySelector(".standing h2").textContent,
    }));
    if (JSON.stringify(shown) === JSON.stringify(expected)) return;
    await sleep(100);
  }
  assert.deepEqual(shown, expected);
}

const stem = (x) => [[x, 200], [x, 350]];
const [blank, written] = ["A blank page", "As written"];

try {
  const { targetId } = await send("Target.createTarget", { url: "about:blank" });
  ({ sessionId } = await send("Target.attachToTarget", { targetId, flatten: true }));
  await load();

  // A stylus takes over from a resting finger, and one Undo leaves the pad blank.
  await finger.down(await onPad([700, 500]));
  await write(stylus, [300, 200], [300, 350], [400, 350]);
  await finger.up();
  await expectPage([350], { ignoresFingers: true, rank: written });
  await press(stylus, "Undo");
  await expectPage([], { ignoresFingers: true, rank: blank });
  await press(stylus, "Redo");
  await expectPage([350], { ignoresFingers: true, rank: written });

  // A reload has only the L, and lets fingers write again.
  await load();
  await write(finger, ...stem(500));
  await expectPage([350, 500], { ignoresFingers: false, rank: written });

  // A finger's finished stroke stays. After the stylus a finger leaves no mark, but can press Sign.
  await write(stylus, ...stem(600));
  await write(finger, ...stem(700));
  await expectPage([350, 500, 600], { ignoresFingers: true, rank: written });
  await press(finger, "Sign as");
  await expectPage([350, 500, 600], { ignoresFingers: true, rank: "Clerk" });
  await press(finger, "New name");
  await expectPage([], { ignoresFingers: false, rank: blank });
  await write(finger, ...stem(400));
  await expectPage([400], { ignoresFingers: false, rank: written });

  // New name lets fingers back even when the pad is blank already.
  await write(stylus, ...stem(600));
  await press(stylus, "Undo");
  await press(stylus, "Undo");
  await write(finger, ...stem(700));
  await expectPage([], { ignoresFingers: true, rank: blank });
  await press(finger, "New name");
  await expectPage([], { ignoresFingers: false, rank: blank });
  await write(finger, ...stem(700));
  await expectPage([700], { ignoresFingers: false, rank: written });
} finally {
  browser.kill();
  await once(browser, "exit");
  server.close();
  server.closeAllConnections();
  fs.rmSync(profile, { recursive: true, force: true, maxRetries: 10 });
}
