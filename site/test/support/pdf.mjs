// Reads back the PDFs that Chromium prints, as far as the scripts need. Lengths are in millimeters,
// from a page's top left corner.
import zlib from "node:zlib";

const mmPerPoint = 25.4 / 72;

// Each page has its size, whether there's text on it, and a box for each shape that's painted.
export function pagesIn(base64) {
  const pdf = Buffer.from(base64, "base64").toString("latin1");
  const pages = pdf.matchAll(/\/Type \/Page\n[^]*?\/MediaBox \[0 0 (\S+) (\S+)\][^]*?\/Contents (\d+) 0 R/g);
  return [...pages].map(([, width, height, contents]) => {
    const object = pdf.slice(pdf.indexOf(`\n${contents} 0 obj`));
    const stream = object.slice(object.indexOf("stream\n") + 7, object.indexOf("\nendstream"));
    const words = zlib.inflateSync(Buffer.from(stream, "latin1")).toString("latin1").split(/\s+/);
    const page = { width: width * mmPerPoint, height: height * mmPerPoint };
    return { ...page, hasText: words.includes("BT"), shapes: shapesIn(words, page.height) };
  });
}

function shapesIn(words, pageHeight) {
  const shapes = [], saved = [];
  let matrix = [1, 0, 0, 1, 0, 0], color = "", numbers = [], corners = [];
  const add = (x, y) => {
    const [a, b, c, d, e, f] = matrix;
    corners.push([(a * x + c * y + e) * mmPerPoint, pageHeight - (b * x + d * y + f) * mmPerPoint]);
  };

  for (const word of words) {
    if (!Number.isNaN(Number(word))) {
      numbers.push(Number(word));
      continue;
    }
    if (word === "q") saved.push({ matrix, color });
    if (word === "Q") ({ matrix, color } = saved.pop());
    if (word === "cm") matrix = times(numbers, matrix);
    if (word === "rg") color = numbers.map((it) => Math.round(it * 255).toString(16).padStart(2, "0")).join("");
    if (word === "m" || word === "l") add(...numbers);
    if (word === "re") for (const far of [0, 1]) add(numbers[0] + far * numbers[2], numbers[1] + far * numbers[3]);
    if (word === "f" || word === "S") shapes.push({ ...boxRound(corners), isFilled: word === "f", color });
    if (["f", "S", "n"].includes(word)) corners = [];
    numbers = [];
  }
  return shapes;
}

const times = ([a, b, c, d, e, f], [A, B, C, D, E, F]) =>
  [a * A + b * C, a * B + b * D, c * A + d * C, c * B + d * D, e * A + f * C + E, e * B + f * D + F];

export function boxRound(corners) {
  const [xs, ys] = [corners.map(([x]) => x), corners.map(([, y]) => y)];
  return { left: Math.min(...xs), top: Math.min(...ys), right: Math.max(...xs), bottom: Math.max(...ys) };
}
