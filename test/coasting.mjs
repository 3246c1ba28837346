#!/usr/bin/env node
// Checks that a touch which stops the page from coasting doesn't set the slider that it lands on.
// A page test's page never coasts.
import assert from "node:assert/strict";
import { setTimeout as sleep } from "node:timers/promises";
import { ask, play, readings, send } from "./chromium.mjs";

const direction = async () => (await readings()).split(",")[0];

function touch(type, y, timestamp) {
  return send("Input.dispatchTouchEvent", { type, timestamp, touchPoints: y ? [{ x: 300, y }] : [] });
}

async function tap() {
  await touch("touchStart", 400);
  await touch("touchEnd");
}

// Returns whether the tap really did land on a moving page, which a busy machine can prevent.
async function flingAndTap() {
  await ask(`slider.value = 0; slider.dispatchEvent(new Event("input", { bubbles: true })); scrollTo(0, 1000)`);
  await sleep(300);
  const began = Date.now() / 1000 - 0.1;
  await touch("touchStart", 600, began);
  for (let move = 1; move <= 5; move++) await touch("touchMove", 600 - 50 * move, began + 0.016 * move);
  await touch("touchEnd", null, began + 0.09);
  await sleep(150);
  await tap();
  return ask("landedWhileMoving");
}

await play({ width: 390, height: 750, isPhone: true }, async () => {
  // The slider is made so tall that the page coasts a long way, and every touch lands on it.
  await ask(`
    var slider = document.querySelector("input"), movedAt = -Infinity, landedWhileMoving = false;
    slider.style.height = "9000px";
    addEventListener("scroll", () => (movedAt = performance.now()));
    addEventListener("scrollend", () => (movedAt = -Infinity));
    addEventListener("pointerdown", () => (landedWhileMoving = performance.now() - movedAt < 100));
  `);

  for (let tries = 1; !(await flingAndTap()); tries++) {
    assert(tries < 20, "the page never coasted");
  }

  await sleep(500);
  assert.equal(await direction(), "straight ahead", "the touch that stopped the page set the slider");
  await tap();
  await sleep(500);
  assert.match(await direction(), /° right$/, "a tap on the page at rest didn't set the slider");
});
