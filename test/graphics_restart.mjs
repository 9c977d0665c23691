#!/usr/bin/env node
// Crashes Chromium's GPU process under the built page, which a page test can't do, and checks that
// every canvas comes back by itself. With reduced motion, each should be just as it was.
import { spawn } from "node:child_process";
import fs from "node:fs";
import http from "node:http";
import os from "node:os";
import path from "node:path";
import { setTimeout as sleep } from "node:timers/promises";

const types = { ".html": "text/html", ".js": "text/javascript", ".css": "text/css" };

const server = http.createServer((request, response) => {
  const { pathname } = new URL(request.url, "http://site");
  const file = path.join(process.env.SITE, pathname === "/" ? "index.html" : pathname);
  if (!fs.existsSync(file)) return response.writeHead(404).end();
  response.setHeader("content-type", types[path.extname(file)] ?? "application/octet-stream");
  response.end(fs.readFileSync(file));
});
await new Promise((resolve) => server.listen(0, "127.0.0.1", resolve));

// Only an accelerated canvas is lost, so these turn on a GPU that's drawn in software.
const profile = fs.mkdtempSync(path.join(os.tmpdir(), "terraces-"));
const chromium = spawn(
  process.env.CHROME_PATH ?? "chromium",
  [
    "--headless",
    "--no-sandbox",
    "--remote-debugging-pipe",
    `--user-data-dir=${profile}`,
    "--window-size=800,700",
    "--use-angle=swiftshader",
    "--enable-unsafe-swiftshader",
    "--ignore-gpu-blocklist",
    "--enable-gpu-rasterization",
    "--force-prefers-reduced-motion",
  ],
  { stdio: ["ignore", "ignore", "pipe", "pipe", "pipe"] },
);
const exited = new Promise((resolve) => chromium.on("exit", resolve));

// Chromium's helpers outlive it for a moment, and still write to the profile. They all share its
// stderr, so that closes only when the last of them has gone.
chromium.stderr.resume();
const allExited = new Promise((resolve) => chromium.on("close", resolve));
const watchdog = setTimeout(() => chromium.kill(), 150_000);

// DevTools' messages are JSON, and each ends with a NUL.
const waiting = new Map();
let unread = "";
chromium.stdio[4].on("data", (chunk) => {
  const messages = (unread + chunk).split("\0");
  unread = messages.pop();
  for (const message of messages.map((text) => JSON.parse(text))) waiting.get(message.id)?.(message);
});

async function send(method, params = {}, sessionId) {
  const id = waiting.size + 1;
  const answered = new Promise((resolve) => waiting.set(id, resolve));
  chromium.stdio[3].write(JSON.stringify({ id, method, params, sessionId }) + "\0");
  const answer = await Promise.race([answered, exited.then(() => ({ error: "Chromium stopped" }))]);
  const error = answer.error ?? answer.result.exceptionDetails;
  if (error) throw new Error(`${method}: ${JSON.stringify(error)}`);
  return answer.result;
}

// Returns false if that takes over half a minute.
async function becomesTrue(condition) {
  for (const end = Date.now() + 30_000; Date.now() < end; await sleep(250)) {
    if (await condition()) return true;
  }
  return false;
}

// This runs in the page. It reads a small copy, since Chromium stops accelerating a canvas that's
// read often.
function thumbnails() {
  return [...document.querySelectorAll("canvas")].map((canvas) => {
    const pen = new OffscreenCanvas(32, 32).getContext("2d", { willReadFrequently: true });
    if (canvas.width > 0) pen.drawImage(canvas, 0, 0, 32, 32);
    const { data } = pen.getImageData(0, 0, 32, 32);

    // Each color counts by its opacity, as it does on the screen. getImageData divides by that,
    // which makes a large difference out of one step of rounding in a pixel that's nearly clear.
    const opacity = (at) => data[at | 3] / 255;
    const pixels = [...data].map((value, at) => (at % 4 < 3 ? value * opacity(at) : value));
    return { name: canvas.id || canvas.ariaLabel, pixels };
  });
}

async function check() {
  const url = `http://127.0.0.1:${server.address().port}/`;
  const { targetId } = await send("Target.createTarget", { url });
  const { sessionId } = await send("Target.attachToTarget", { targetId, flatten: true });
  const inPage = async (expression) =>
    (await send("Runtime.evaluate", { expression, returnByValue: true }, sessionId)).result.value;
  const look = () => inPage(`(${thumbnails})()`);

  let before = [];
  const isPainted = await becomesTrue(async () => {
    await sleep(1000);
    before = await look().catch(() => []);
    return before.length > 0 && before.every(({ pixels }) => pixels.some((value) => value > 0));
  });
  if (!isPainted) throw new Error("The page was never painted.");

  await inPage(`window.restored = 0;
    for (const canvas of document.querySelectorAll("canvas")) {
      canvas.addEventListener("contextrestored", () => restored++);
    }`);
  await send("Browser.crashGpuProcess");
  if (!(await becomesTrue(async () => (await inPage("restored")) >= before.length))) {
    throw new Error("Chromium didn't lose and restore every canvas.");
  }

  // Colors may be rounded a little differently after the restart.
  let changed = [];
  const isBack = await becomesTrue(async () => {
    const after = await look();
    changed = before.filter(({ pixels }, canvas) =>
      pixels.some((value, at) => Math.abs(value - after[canvas].pixels[at]) > 8),
    );
    return changed.length === 0;
  });
  if (!isBack) throw new Error(`These didn't come back: ${changed.map((it) => it.name).join("; ")}`);
}

try {
  await check();
} finally {
  // Chromium quits when its DevTools pipe is closed.
  chromium.stdio[3].destroy();
  await allExited;
  clearTimeout(watchdog);
  server.close();
  fs.rmSync(profile, { recursive: true, force: true });
}
