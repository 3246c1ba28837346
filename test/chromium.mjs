// Drives the built page in Chromium itself, for the scripts that need what a page test can't do.
import assert from "node:assert/strict";
import { execFileSync, spawn } from "node:child_process";
import { once } from "node:events";
import { existsSync, mkdtempSync, readFileSync, rmSync } from "node:fs";
import { createServer } from "node:http";
import { tmpdir } from "node:os";
import { extname, join } from "node:path";
import { setTimeout as sleep } from "node:timers/promises";

const folder = mkdtempSync(join(tmpdir(), "zebra-"));
execFileSync("stet", ["build", "--dev", "-o", join(folder, "site")]);

const types = { ".html": "text/html", ".js": "text/javascript", ".css": "text/css" };
const server = createServer((request, response) => {
  const path = join(folder, "site", request.url === "/" ? "index.html" : request.url);
  if (!existsSync(path)) return response.writeHead(404).end();
  response.writeHead(200, { "content-type": types[extname(path)] ?? "text/plain" }).end(readFileSync(path));
}).listen(0, "127.0.0.1");
await once(server, "listening");

// Chromium won't start its sandbox as root.
const flags = ["--headless", "--remote-debugging-pipe", `--user-data-dir=${join(folder, "profile")}`];
if (process.getuid() === 0) flags.push("--no-sandbox");
const chromium = spawn(process.env.CHROME_PATH ?? process.env.CHROME ?? "chromium", flags, {
  stdio: ["ignore", "ignore", "ignore", "pipe", "pipe"],
  timeout: 120_000,
});
chromium.on("exit", (_, signal) => assert.equal(signal, null, "Chromium was stopped"));

// Each message of the DevTools protocol is JSON, and ends with a zero byte.
const replies = [];
let unread = "";
let sessionId;
chromium.stdio[4].on("data", (bytes) => {
  const messages = (unread + bytes).split("\0");
  unread = messages.pop();
  for (const message of messages.map((text) => JSON.parse(text))) replies[message.id]?.(message);
});

export async function send(method, params) {
  const { error, result } = await new Promise((resolve) => {
    const id = replies.push(resolve) - 1;
    chromium.stdio[3].write(`${JSON.stringify({ id, method, params, sessionId })}\0`);
  });
  assert.ifError(error);
  return result;
}

export const ask = async (expression) => (await send("Runtime.evaluate", { expression })).result.value;
export const readings = () => ask(`[...document.querySelectorAll(".reading")].map((it) => it.textContent).join()`);

// Opens the game in a window of this size, takes the steps, and closes the browser. A script can
// do that once.
export async function play({ width, height, isPhone = false }, steps) {
  try {
    const { targetId } = await send("Target.createTarget", { url: "about:blank" });
    ({ sessionId } = await send("Target.attachToTarget", { targetId, flatten: true }));
    await send("Emulation.setDeviceMetricsOverride", { width, height, deviceScaleFactor: 1, mobile: isPhone });
    await send("Emulation.setTouchEmulationEnabled", { enabled: isPhone });
    await send("Page.navigate", { url: `http://127.0.0.1:${server.address().port}/` });
    while (!(await readings())) await sleep(20);
    await steps();
  } finally {
    sessionId = undefined;
    send("Browser.close");
    await once(chromium, "exit");
    server.close();
    rmSync(folder, { recursive: true, force: true, maxRetries: 5 });
  }
}
