#!/usr/bin/env node
// Checks that the wheel doesn't spin the zebra while Ctrl is held, which is how a page is zoomed.
// A page test's wheel can't hold a key.
import assert from "node:assert/strict";
import { setTimeout as sleep } from "node:timers/promises";
import { ask, play, readings, send } from "./chromium.mjs";

const ctrl = 2;

// Returns the spin, once the page has heard the turn.
async function turnOverTheBoard(deltaY, modifiers = 0) {
  const before = await ask("turnsHeard");
  await send("Input.dispatchMouseEvent", { type: "mouseWheel", x: 400, y: 400, deltaX: 0, deltaY, modifiers });
  while ((await ask("turnsHeard")) === before) await sleep(20);
  await sleep(200);
  return (await readings()).split(",")[2];
}

await play({ width: 1280, height: 800 }, async () => {
  await ask(`var turnsHeard = 0; addEventListener("wheel", () => turnsHeard++, { capture: true })`);
  assert.equal(await turnOverTheBoard(1), "1° clockwise");
  assert.equal(await turnOverTheBoard(31), "3° clockwise");
  assert.equal(await turnOverTheBoard(1000), "18° clockwise");
  assert.equal(await turnOverTheBoard(120, ctrl), "18° clockwise");
});
