// The pixels of one of Chromium's screenshots. A color is [red, green, blue], each from 0 to 255.
import assert from "node:assert";
import { inflateSync } from "node:zlib";

// What each of PNG's five filters predicts for a byte, from its neighbors.
const predictors = [
  () => 0,
  (left) => left,
  (_, up) => up,
  (left, up) => (left + up) >> 1,
  (left, up, corner) => {
    const error = (byte) => Math.abs(left + up - corner - byte);
    return [left, up, corner].reduce((best, byte) => (error(byte) < error(best) ? byte : best));
  },
];

function luminance(color) {
  const [red, green, blue] = color
    .map((byte) => byte / 255)
    .map((part) => (part <= 0.04045 ? part / 12.92 : ((part + 0.055) / 1.055) ** 2.4));
  return 0.2126 * red + 0.7152 * green + 0.0722 * blue;
}

// As WCAG defines it, from 1 to 21.
export function contrast(one, other) {
  const both = [luminance(one) + 0.05, luminance(other) + 0.05];
  return Math.max(...both) / Math.min(...both);
}

// The pixels that lie wholly in a box.
export function pointsIn({ left, top, right, bottom }) {
  const points = [];
  for (let y = Math.ceil(top); y + 1 <= bottom; y++) {
    for (let x = Math.ceil(left); x + 1 <= right; x++) points.push([x, y]);
  }

  return points;
}

export class Picture {
  constructor(png) {
    const width = png.readUInt32BE(16), height = png.readUInt32BE(20);
    assert.deepEqual([png[24], png[25]], [8, 2], "it's in 8-bit RGB");
    const chunks = [];
    for (let at = 8; at < png.length; at += png.readUInt32BE(at) + 12) {
      const isPixels = png.toString("latin1", at + 4, at + 8) === "IDAT";
      if (isPixels) chunks.push(png.subarray(at + 8, at + 8 + png.readUInt32BE(at)));
    }

    const filtered = inflateSync(Buffer.concat(chunks)), stride = width * 3 + 1;
    this.rows = [];
    for (let y = 0; y < height; y++) {
      const row = filtered.subarray(y * stride + 1, (y + 1) * stride), above = this.rows[y - 1] ?? [];
      const predict = predictors[filtered[y * stride]];
      for (let i = 0; i < row.length; i++) row[i] += predict(row[i - 3] ?? 0, above[i] ?? 0, above[i - 3] ?? 0);
      this.rows.push(row);
    }
  }

  at(x, y) { return [...this.rows[Math.floor(y)].subarray(Math.floor(x) * 3, Math.floor(x) * 3 + 3)]; }

  // The colors in a box, with the commonest first.
  colorsIn(box) {
    const counts = new Map();
    for (const point of pointsIn(box)) {
      const color = this.at(...point).join();
      counts.set(color, (counts.get(color) ?? 0) + 1);
    }

    return [...counts].sort((a, b) => b[1] - a[1]).map(([color]) => color.split(",").map(Number));
  }

  // How well the strongest mark in a box stands out from its background.
  contrastIn(box) {
    const colors = this.colorsIn(box);
    return Math.max(...colors.map((color) => contrast(color, colors[0])));
  }
}
