// Serves the built site, and opens it in Chromium for the scripts.
import assert from "node:assert/strict";
import { spawn } from "node:child_process";
import { once } from "node:events";
import fs from "node:fs";
import http from "node:http";
import os from "node:os";
import path from "node:path";
import { setTimeout as sleep } from "node:timers/promises";

const types = { ".html": "text/html", ".js": "text/javascript", ".css": "text/css" };
const server = http.createServer((request, response) => {
  const { pathname } = new URL(request.url, address);
  const file = path.join(process.env.SITE, pathname === "/" ? "index.html" : pathname);
  if (!fs.existsSync(file)) return response.writeHead(404).end();
  response.writeHead(200, { "content-type": types[path.extname(file)] ?? "text/plain" });
  response.end(fs.readFileSync(file));
});
await once(server.listen(0, "127.0.0.1"), "listening");
const address = `http://127.0.0.1:${server.address().port}/`;

// Root can't have Chromium's sandbox.
const profile = fs.mkdtempSync(path.join(os.tmpdir(), "signature-"));
const flags = ["--headless", "--remote-debugging-pipe", "--window-size=1300,1000"];
if (process.getuid?.() === 0) flags.push("--no-sandbox");
const browser = spawn(process.env.CHROME_PATH ?? "chromium", [...flags, `--user-data-dir=${profile}`], {
  stdio: ["ignore", "ignore", "ignore", "pipe", "pipe"],
});

const replies = new Map();
let unread = "";
browser.stdio[4].on("data", (chunk) => {
  const messages = (unread + chunk).split("\0");
  unread = messages.pop();
  for (const message of messages.map((text) => JSON.parse(text))) replies.get(message.id)?.(message);
});

async function sendTo(sessionId, method, params = {}) {
  const id = replies.size + 1;
  const reply = new Promise((resolve) => replies.set(id, resolve));
  browser.stdio[3].write(JSON.stringify({ id, method, params, sessionId }) + "\0");
  const { result, error } = await reply;
  assert.equal(error, undefined);
  return result;
}

// Each tab has a window of its own, since one that's behind another gets no frames.
export async function openTab() {
  const { targetId } = await sendTo(undefined, "Target.createTarget", { url: "about:blank", newWindow: true });
  const { sessionId } = await sendTo(undefined, "Target.attachToTarget", { targetId, flatten: true });
  const send = (method, params) => sendTo(sessionId, method, params);

  // Asks the page, once it has drawn what it was sent.
  async function ask(question, ...values) {
    const drawn = "new Promise((go) => requestAnimationFrame(() => requestAnimationFrame(go)))";
    const expression = `${drawn}.then(() => (${question})(...${JSON.stringify(values)}))`;
    const answer = await send("Runtime.evaluate", { expression, awaitPromise: true, returnByValue: true });
    assert.equal(answer.exceptionDetails, undefined);
    return answer.result.value;
  }

  async function load() {
    await send("Page.navigate", { url: address });
    for (let tries = 0; tries < 300; tries++) {
      if (await ask(() => !!document.querySelector(".pad")).catch(() => false)) return;
      await sleep(100);
    }
    assert.fail("the page didn't load");
  }

  async function until(question, ...values) {
    const deadline = Date.now() + 120_000;
    while (!(await ask(question, ...values))) assert.ok(Date.now() < deadline, `never true: ${question}`);
  }

  // Presses the button whose label begins with these words, once it can be pressed.
  const click = (label) => until((label) => {
    const button = [...document.querySelectorAll("button:enabled")]
      .find((it) => (it.ariaLabel ?? it.textContent.trim()).startsWith(label));
    button?.click();
    return !!button;
  }, label);

  const showsGuests = (count) => until((count) => document.querySelectorAll(".piece > svg").length === count, count);

  return { send, ask, load, until, click, showsGuests };
}

export async function quit() {
  // If it were killed, its helpers would go on writing in the profile as that's removed.
  sendTo(undefined, "Browser.close");
  await once(browser, "exit");
  server.close();
  server.closeAllConnections();
  fs.rmSync(profile, { recursive: true, force: true, maxRetries: 10 });
}
