// The pixels of a screenshot. A color is written as "#rrggbb", and a box as the browser gives one.
import { inflateSync } from "node:zlib";

export const cueColors = { sun: "#dd8a00", landmarks: "#1b8757", compass: "#7442c8" };

function paeth(left, above, corner) {
  const guess = left + above - corner;
  return [above, corner].reduce((best, it) => (Math.abs(guess - it) < Math.abs(guess - best) ? it : best), left);
}

const predictors = [() => 0, (left) => left, (_, above) => above, (left, above) => (left + above) >> 1, paeth];

export class Picture {
  // Chromium's PNGs have a byte for each channel, and aren't interlaced.
  constructor(png) {
    const chunks = [];
    for (let at = 8; at < png.length; at += png.readUInt32BE(at) + 12) {
      if (png.toString("ascii", at + 4, at + 8) === "IDAT") chunks.push(png.subarray(at + 8, at + 8 + png.readUInt32BE(at)));
    }

    const channels = png[25] === 6 ? 4 : 3;
    const stride = png.readUInt32BE(16) * channels + 1;
    const bytes = inflateSync(Buffer.concat(chunks));
    for (let row = 0; row < bytes.length; row += stride) {
      const predict = predictors[bytes[row]];
      for (let at = row + 1; at < row + stride; at++) {
        const hasLeft = at > row + channels;
        const corner = hasLeft && row > 0 ? bytes[at - stride - channels] : 0;
        bytes[at] += predict(hasLeft ? bytes[at - channels] : 0, row > 0 ? bytes[at - stride] : 0, corner);
      }
    }

    Object.assign(this, { bytes, channels, stride });
  }

  at(x, y) {
    const start = Math.floor(y) * this.stride + 1 + Math.floor(x) * this.channels;
    return "#" + this.bytes.toString("hex", start, start + 3);
  }

  middleOf(box) { return this.at(box.x + box.width / 2, box.y + box.height / 2); }

  pixelsIn(box) {
    const pixels = [];
    for (let y = Math.round(box.top); y < Math.round(box.bottom); y++) {
      for (let x = Math.round(box.left); x < Math.round(box.right); x++) pixels.push(this.at(x, y));
    }

    return pixels;
  }

  // The commonest color in a box.
  groundOf(box) {
    const groups = Object.values(Object.groupBy(this.pixelsIn(box), (it) => it));
    return groups.reduce((most, it) => (it.length > most.length ? it : most))[0];
  }
}

function channelsOf(color) { return [1, 3, 5].map((at) => parseInt(color.slice(at, at + 2), 16) / 255); }

export function areDistinct(one, other) {
  return channelsOf(one).some((it, i) => Math.abs(it - channelsOf(other)[i]) >= 0.25);
}

function luminance(color) {
  const [r, g, b] = channelsOf(color).map((it) => (it <= 0.04045 ? it / 12.92 : ((it + 0.055) / 1.055) ** 2.4));
  return 0.2126 * r + 0.7152 * g + 0.0722 * b;
}

// WCAG's ratio, from 1 to 21. Text needs 4.5, and a shape needs 3.
export function contrast(one, other) {
  const [dark, light] = [luminance(one), luminance(other)].sort((a, b) => a - b);
  return (light + 0.05) / (dark + 0.05);
}
