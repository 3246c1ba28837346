#!/usr/bin/env node
// Checks that what the player sees is what the lion judges. site/src/pictures.tests takes pictures
// of the page in Chromium, and says what the rules would have at each point of a grid. This reads
// the pixels. After a failure, the pictures are in tmp/screenshots.
import { execFile } from "node:child_process";
import { readFileSync } from "node:fs";
import { promisify } from "node:util";
import { inflateSync } from "node:zlib";

// Each scene names the paints that are out of its sight.
const scenes = {
  "among_benches()": [],
  "among_rings_and_a_planter()": [],
  "close_up_after_a_bump()": ["plaster"],
  "close_up_beside_a_wall()": [],
};

// A coat has to be the floor's very color, or a perfect zebra would show.
const isNear = (wanted) => (color) => color.every((part, i) => Math.abs(part - wanted[i]) <= 2);
const isDark = (color) => Math.max(...color) < 45;
const isLight = (color) => Math.min(...color) > 125;

// Each has a letter, from `Paint` in pictures.tests. `least` stops an empty picture from passing.
const paints = {
  b: { name: "black", least: 1000, fits: isNear([0x1c, 0x1a, 0x1d]) },
  w: { name: "white", least: 1000, fits: isNear([0xf1, 0xeb, 0xdd]) },
  d: { name: "shaded black", least: 10, fits: isDark },
  l: { name: "shaded white", least: 10, fits: isLight },
  f: { name: "furniture", least: 100, fits: (color) => !isDark(color) && !isLight(color) },
  p: { name: "plaster", least: 100, fits: isNear([0x5d, 0x3b, 0x27]) },
};

// Returns the words of the scene's answer, the first of which names its picture.
async function play(scene) {
  const run = await promisify(execFile)("stet", ["eval", "site/src/pictures.tests", "--for", "3m", "--json", scene]);
  const result = JSON.parse(run.stdout).lines[0].cases[0]?.results[0];
  if (!/^"[\w -]+"$/.test(result)) throw new Error(`${scene} failed:\n${run.stdout}${run.stderr}`);
  return JSON.parse(result).split(" ");
}

async function takePicture(scene) {
  const [name, left, top, spacing, ...rows] = await play(scene);
  return { name, left: Number(left), top: Number(top), spacing: Number(spacing), rows };
}

// A PNG stores each byte as its difference from a guess, and each row says how it guessed.
function guess(filter, left, above, corner) {
  if (filter < 4) return [0, left, above, (left + above) >> 1][filter];
  const miss = (byte) => Math.abs(left + above - corner - byte);
  return [left, above, corner].reduce((best, byte) => (miss(byte) < miss(best) ? byte : best));
}

// Returns a function that gives a pixel's red, green and blue.
function readPng(path) {
  const file = readFileSync(path);
  const [width, height] = [file.readUInt32BE(16), file.readUInt32BE(20)];
  const pixelSize = { 2: 3, 6: 4 }[file[25]];
  if (file[24] !== 8 || !pixelSize || file[28] !== 0) throw new Error(`${path} isn't plain RGB`);

  const chunks = [];
  for (let at = 8; at < file.length; at += 12 + file.readUInt32BE(at)) {
    if (file.toString("latin1", at + 4, at + 8) !== "IDAT") continue;
    chunks.push(file.subarray(at + 8, at + 8 + file.readUInt32BE(at)));
  }

  const bytes = inflateSync(Buffer.concat(chunks));
  const rowSize = 1 + width * pixelSize;
  const byteAt = (i, y) => (i < 0 || y < 0 ? 0 : bytes[y * rowSize + 1 + i]);
  for (let y = 0; y < height; y++) {
    for (let i = 0; i < rowSize - 1; i++) {
      const [left, corner] = [byteAt(i - pixelSize, y), byteAt(i - pixelSize, y - 1)];
      bytes[y * rowSize + 1 + i] += guess(bytes[y * rowSize], left, byteAt(i, y - 1), corner);
    }
  }

  return (x, y) => [0, 1, 2].map((part) => byteAt(x * pixelSize + part, y));
}

function faultsIn({ name, left, top, spacing, rows }, outOfSight) {
  const colorAt = readPng(`tmp/screenshots/${name}.png`);
  const points = rows.flatMap((row, down) =>
    [...row].map((letter, across) => ({ letter, x: left + across * spacing, y: top + down * spacing })),
  );

  return Object.entries(paints).flatMap(([letter, paint]) => {
    const wanted = points.filter((point) => point.letter === letter);
    const least = outOfSight.includes(paint.name) ? 0 : paint.least;
    if (wanted.length < least) return `${name} has only ${wanted.length} points of ${paint.name}`;
    const wrong = wanted.filter(({ x, y }) => !paint.fits(colorAt(x, y)));
    if (wrong.length === 0) return [];
    const { x, y } = wrong[0];
    return `${name}: ${wrong.length} of ${wanted.length} points aren't ${paint.name}, ` +
      `such as (${x}, ${y}), which is rgb(${colorAt(x, y)})`;
  });
}

// A mismatch has to show to someone who can't tell red from green, so these go by gray alone.
const grayOf = ([red, green, blue]) => 0.299 * red + 0.587 * green + 0.114 * blue;
const isMarked = (color) => grayOf(color) < 90;

async function takeSamples(scene) {
  const [name, ...words] = await play(scene);
  const colorAt = readPng(`tmp/screenshots/${name}.png`);
  return words
    .map((word) => word.split("_"))
    .map(([letter, x, y]) => ({ letter, x, y, color: colorAt(Number(x), Number(y)) }));
}

async function faultsInTheShareMarked() {
  const places = await takeSamples("outline_of_a_caught_zebra()");
  const percent = Math.round((100 * places.filter(({ color }) => isMarked(color)).length) / places.length);
  return Math.abs(percent - 26) <= 5 ? [] : [`a zebra that's 74% hidden has ${percent}% of its outline marked`];
}

// Between them, these have zebras that are hidden, showing and caught, whenever marks are shown.
const outlineScenes = [
  "outlines_while_aiming()",
  "outline_under_the_nose()",
  "outlines_in_the_result()",
  "outlines_in_a_crowd()",
];

const isReddish = ([red, green]) => red > green + 40;
const verdicts = {
  m: { name: "dark red", fits: (color) => isMarked(color) && isReddish(color) },
  u: { name: "light, and not red", fits: (color) => grayOf(color) > 130 && !isReddish(color) },
};

async function faultsInOutlines(scene) {
  const samples = await takeSamples(scene);
  return Object.entries(verdicts).flatMap(([letter, { name, fits }]) => {
    const wanted = samples.filter((sample) => sample.letter === letter);
    if (wanted.length < 15) return `${scene} has only ${wanted.length} places that should be ${name}`;
    const wrong = wanted.filter(({ color }) => !fits(color));
    if (wrong.length === 0) return [];
    const { x, y, color } = wrong[0];
    return `${scene}: ${wrong.length} of ${wanted.length} places aren't ${name}, ` +
      `such as (${x}, ${y}), which is rgb(${color})`;
  });
}

// A few scenes are played at a time, each in a browser of its own.
const faults = [
  await Promise.all(Object.entries(scenes).map(async ([scene, unseen]) => faultsIn(await takePicture(scene), unseen))),
  await Promise.all([faultsInTheShareMarked(), ...outlineScenes.map(faultsInOutlines)]),
].flat(2);
for (const fault of faults) console.error(fault);
process.exitCode = faults.length === 0 ? 0 : 1;
