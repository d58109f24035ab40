#!/usr/bin/env node
// Checks that every sock's cuff, heel, toe and pattern really show on the screen, whatever a style
// sheet says. site/src/photos.tests takes the pictures, and says which pixels to look at.
import assert from "node:assert/strict";
import { spawnSync } from "node:child_process";
import { readFileSync } from "node:fs";
import { inflateSync } from "node:zlib";

function takePhotos() {
  const line = "photograph_heaps(each(Device.all))";
  const run = spawnSync("stet", ["eval", "site/src/photos.tests", "--json", "--for", "8m", line], {
    encoding: "utf8",
    maxBuffer: 1 << 28,
  });

  const tried = JSON.parse(run.stdout || "{}").lines?.[0];
  assert(tried?.outcome === "ran" && tried.is_complete, run.error ?? run.stderr + tried?.message);
  return tried.cases.flatMap((one) => {
    assert(one.ending === "finished", one.results.join("\n"));

    // The result is written as a string in Stet, which escapes its braces.
    return JSON.parse(JSON.parse(one.results[0].replace(/\\([{}])/g, "$1")));
  });
}

// What each of PNG's five filters predicts a byte to be, from its neighbors.
const predictors = [
  () => 0,
  (left) => left,
  (_, up) => up,
  (left, up) => (left + up) >> 1,
  (left, up, corner) => {
    const miss = (byte) => Math.abs(left + up - corner - byte);
    if (miss(left) <= miss(up) && miss(left) <= miss(corner)) return left;
    return miss(up) <= miss(corner) ? up : corner;
  },
];

// Returns a function that gives the color at x and y, such as "#e5503a".
function readPicture(name) {
  const file = readFileSync(`tmp/screenshots/${name}.png`);
  assert.deepEqual([...file.subarray(24, 29)], [8, 2, 0, 0, 0], `${name} isn't plain 8-bit RGB`);
  const chunks = [];
  for (let at = 8; at < file.length; at += file.readUInt32BE(at) + 12) {
    if (file.toString("ascii", at + 4, at + 8) !== "IDAT") continue;
    chunks.push(file.subarray(at + 8, at + 8 + file.readUInt32BE(at)));
  }

  // Each row starts with the number of its filter.
  const bytes = inflateSync(Buffer.concat(chunks));
  const stride = 1 + 3 * file.readUInt32BE(16);
  for (let row = 0; row < bytes.length; row += stride) {
    const predict = predictors[bytes[row]];
    for (let at = row + 1; at < row + stride; at++) {
      const left = at > row + 3 ? bytes[at - 3] : 0;
      const up = row > 0 ? bytes[at - stride] : 0;
      const corner = at > row + 3 && row > 0 ? bytes[at - stride - 3] : 0;
      bytes[at] += predict(left, up, corner);
    }
  }

  return (x, y) => "#" + bytes.toString("hex", y * stride + 3 * x + 1, y * stride + 3 * x + 4);
}

const photos = takePhotos();
assert.equal(photos.length, 7);
for (const { name, patches, lifted } of photos) {
  const colorAt = readPicture(name);
  assert.equal(lifted.length, 4);
  for (const { sock, part, pixels } of [...patches, ...lifted]) {
    for (const { x, y, color } of pixels) {
      const shown = colorAt(x, y);
      assert(shown === color, `in ${name}, sock ${sock}'s ${part} shows ${shown} for ${color}`);
    }
  }

  for (const part of ["cuff", "heel", "toe"]) {
    const shown = patches
      .filter((patch) => patch.part === part)
      .map(({ pixels: [{ x, y }] }) => colorAt(x, y));

    const counts = [...new Set(shown)].map((color) => shown.filter((one) => one === color).length);
    const third = shown.length / 3;
    assert.deepEqual(counts, [third, third, third], `in ${name}, the ${part}s aren't in thirds`);
  }
}
