#!/usr/bin/env node
// Checks that a touch which stops the page from coasting doesn't set the slider that it lands on.
// A page test's page never coasts, so this drives the built page in Chromium itself.
import assert from "node:assert/strict";
import { execFileSync, spawn } from "node:child_process";
import { once } from "node:events";
import { existsSync, mkdtempSync, readFileSync, rmSync } from "node:fs";
import { createServer } from "node:http";
import { tmpdir } from "node:os";
import { extname, join } from "node:path";
import { setTimeout as sleep } from "node:timers/promises";

const folder = mkdtempSync(join(tmpdir(), "coasting-"));
execFileSync("stet", ["build", "--dev", "-o", join(folder, "site")]);

const types = { ".html": "text/html", ".js": "text/javascript", ".css": "text/css" };
const server = createServer((request, response) => {
  const path = join(folder, "site", request.url === "/" ? "index.html" : request.url);
  if (!existsSync(path)) return response.writeHead(404).end();
  response.writeHead(200, { "content-type": types[extname(path)] ?? "text/plain" }).end(readFileSync(path));
}).listen(0, "127.0.0.1");
await once(server, "listening");

// Chromium won't start its sandbox as root.
const flags = ["--headless", "--remote-debugging-pipe", `--user-data-dir=${join(folder, "profile")}`];
if (process.getuid() === 0) flags.push("--no-sandbox");
const chromium = spawn(process.env.CHROME_PATH ?? process.env.CHROME ?? "chromium", flags, {
  stdio: ["ignore", "ignore", "ignore", "pipe", "pipe"],
  timeout: 120_000,
});
chromium.on("exit", (_, signal) => assert.equal(signal, null, "Chromium was stopped"));

// Each message of the DevTools protocol is JSON, and ends with a zero byte.
const replies = [];
let unread = "";
let sessionId;
chromium.stdio[4].on("data", (bytes) => {
  const messages = (unread + bytes).split("\0");
  unread = messages.pop();
  for (const message of messages.map((text) => JSON.parse(text))) replies[message.id]?.(message);
});

async function send(method, params) {
  const { error, result } = await new Promise((resolve) => {
    const id = replies.push(resolve) - 1;
    chromium.stdio[3].write(`${JSON.stringify({ id, method, params, sessionId })}\0`);
  });
  assert.ifError(error);
  return result;
}

const ask = async (expression) => (await send("Runtime.evaluate", { expression })).result.value;
const direction = () => ask(`document.querySelector(".reading")?.textContent`);

function touch(type, y, timestamp) {
  return send("Input.dispatchTouchEvent", { type, timestamp, touchPoints: y ? [{ x: 300, y }] : [] });
}

async function tap() {
  await touch("touchStart", 400);
  await touch("touchEnd");
}

// Returns whether the tap really did land on a moving page, which a busy machine can prevent.
async function flingAndTap() {
  await ask(`slider.value = 0; slider.dispatchEvent(new Event("input", { bubbles: true })); scrollTo(0, 1000)`);
  await sleep(300);
  const began = Date.now() / 1000 - 0.1;
  await touch("touchStart", 600, began);
  for (let move = 1; move <= 5; move++) await touch("touchMove", 600 - 50 * move, began + 0.016 * move);
  await touch("touchEnd", null, began + 0.09);
  await sleep(150);
  await tap();
  return ask("landedWhileMoving");
}

try {
  const { targetId } = await send("Target.createTarget", { url: "about:blank" });
  ({ sessionId } = await send("Target.attachToTarget", { targetId, flatten: true }));
  await send("Emulation.setDeviceMetricsOverride", { width: 390, height: 750, deviceScaleFactor: 1, mobile: true });
  await send("Emulation.setTouchEmulationEnabled", { enabled: true });
  await send("Page.navigate", { url: `http://127.0.0.1:${server.address().port}/` });
  while (!(await direction())) await sleep(20);

  // The slider is made so tall that the page coasts a long way, and every touch lands on it.
  await ask(`
    var slider = document.querySelector("input"), movedAt = -Infinity, landedWhileMoving = false;
    slider.style.height = "9000px";
    addEventListener("scroll", () => (movedAt = performance.now()));
    addEventListener("scrollend", () => (movedAt = -Infinity));
    addEventListener("pointerdown", () => (landedWhileMoving = performance.now() - movedAt < 100));
  `);

  for (let tries = 1; !(await flingAndTap()); tries++) {
    assert(tries < 20, "the page never coasted");
  }

  await sleep(500);
  assert.equal(await direction(), "straight ahead", "the touch that stopped the page set the slider");
  await tap();
  await sleep(500);
  assert.match(await direction(), /° right$/, "a tap on the page at rest didn't set the slider");
} finally {
  sessionId = undefined;
  send("Browser.close");
  await once(chromium, "exit");
  server.close();
  rmSync(folder, { recursive: true, force: true, maxRetries: 5 });
}
