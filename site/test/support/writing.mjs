// Writes as a real hand does, without pausing for the page, and measures what the page made of it.
import { setTimeout as sleep } from "node:timers/promises";

// An S that's 160 points tall, as two arcs of 225° each.
const theS = Array.from({ length: 61 }, (_, i) => {
  const turn = (1.25 * Math.PI * Math.abs(i - 30)) / 30;
  const half = i < 30 ? -1 : 1;
  return [400 + half * 60 * Math.sin(turn), 300 + half * 40 * (1 - Math.cos(turn))];
});

const mouseTypes = { down: "mousePressed", move: "mouseMoved", up: "mouseReleased" };
const touchTypes = { down: "touchStart", move: "touchMove", up: "touchEnd" };
const buttonBits = { left: 1, right: 2 };

// `pointer` is "mouse", "pen" or "touch", and `step` is "down", "move" or "up".
export function act({ send }, pointer, step, place, { timestamp, clickCount = 1, button = "left" } = {}) {
  if (pointer === "touch") {
    return send("Input.dispatchTouchEvent", { type: touchTypes[step], touchPoints: step === "up" ? [] : [place], timestamp });
  }
  return send("Input.dispatchMouseEvent", {
    type: mouseTypes[step], ...place, button, buttons: step === "up" ? 0 : buttonBits[button],
    pointerType: pointer, clickCount, timestamp,
  });
}

export const padOf = ({ ask }) => ask(() => document.querySelector(".pad > svg").getBoundingClientRect().toJSON());

// Where a place that's given in the pad's own points is in the window.
export const placeOn = (pad, [x, y]) => ({ x: pad.x + (x * pad.width) / 1000, y: pad.y + (y * pad.width) / 1000 });

// It takes 0.6 seconds.
export async function writeS(tab, pad, pointer) {
  const places = theS.map((place) => placeOn(pad, place));
  const start = performance.now();
  const sent = [act(tab, pointer, "down", places[0])];
  for (let i = 1; i < places.length; i++) {
    await sleep(Math.max(0, start + 10 * i - performance.now()));
    sent.push(act(tab, pointer, "move", places[i]));
  }
  await Promise.all([...sent, act(tab, pointer, "up", places.at(-1))]);
}

// The farthest that the pad's one saved stroke is from the S, or the S from it, in points.
export async function errorOfS({ ask, until }) {
  await until(() => document.querySelectorAll(".camera .stroke").length === 1);
  const dots = await ask(() => JSON.parse(localStorage.signature).strokes[0].dots.map(({ x, y }) => [x / 10, y / 10]));
  const farthest = (from, to) => Math.max(...from.map(([x, y]) => Math.min(...to.map(([u, v]) => Math.hypot(x - u, y - v)))));
  return Math.max(farthest(dots, theS), farthest(theS, dots));
}
