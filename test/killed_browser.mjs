#!/usr/bin/env node
// What was saved outlasts a browser that's killed, as by a flat battery. A page test can't kill its
// browser, so this drives Chromium itself.
import assert from "node:assert/strict";
import { spawn } from "node:child_process";
import { once } from "node:events";
import fs from "node:fs";
import http from "node:http";
import os from "node:os";
import path from "node:path";
import { setTimeout as sleep } from "node:timers/promises";

const { SITE, CHROME_PATH = "chromium" } = process.env;
const types = { ".html": "text/html", ".js": "text/javascript", ".css": "text/css" };
const profile = fs.mkdtempSync(path.join(os.tmpdir(), "windrow-"));
let browser, send;

const server = http.createServer((request, response) => {
  const file = path.join(SITE, request.url === "/" ? "index.html" : path.normalize(request.url));
  fs.readFile(file, (error, body) => {
    response.writeHead(error ? 404 : 200, { "content-type": types[path.extname(file)] ?? "" });
    response.end(body);
  });
}).listen(0, "127.0.0.1").unref();
await once(server, "listening");
const url = `http://127.0.0.1:${server.address().port}/`;

setTimeout(() => assert.fail("The browser took too long."), 240_000).unref();
process.on("exit", () => {
  if (browser?.pid) process.kill(-browser.pid, "SIGKILL");
  fs.rmSync(profile, { recursive: true, force: true, maxRetries: 10 });
});

async function open() {
  const flags = ["--headless", "--remote-debugging-pipe", `--user-data-dir=${profile}`];
  if (process.getuid() === 0) flags.push("--no-sandbox");
  const stdio = ["ignore", "ignore", "ignore", "pipe", "pipe"];
  browser = spawn(CHROME_PATH, flags, { stdio, detached: true });

  const replies = [];
  let unread = "", sessionId;
  browser.stdio[4].setEncoding("utf8").on("data", (text) => {
    const messages = (unread + text).split("\0");
    unread = messages.pop();
    for (const { id, result } of messages.map((message) => JSON.parse(message))) {
      replies[id]?.(result);
    }
  });
  send = (method, params) => new Promise((resolve) => {
    const id = replies.push(resolve) - 1;
    browser.stdio[3].write(`${JSON.stringify({ id, method, params, sessionId })}\0`);
  });

  const { targetId } = await send("Target.createTarget", { url });
  ({ sessionId } = await send("Target.attachToTarget", { targetId, flatten: true }));
  while (!(await run(`!!document.querySelector(".choice")`))) await sleep(100);
}

async function kill() {
  process.kill(-browser.pid, "SIGKILL");
  await once(browser, "exit");
  browser = undefined;
}

const run = async (expression) => (await send("Runtime.evaluate", { expression }))?.result.value;
const answers = () => run(
  `[...document.querySelectorAll(".status-text:not(.muted)")].map(line => line.textContent).join()`,
);

// Chromium writes a first save to disk within seconds, and holds back the next for up to a minute.
await open();
for (const label of ["Earthy", "Loose"]) {
  await run(`document.querySelector(".choice[aria-label=${label}]").click()`);
  await sleep(10_000);
}

const expected = "Earthy,Loose";
assert.equal(await answers(), expected);
await kill();

// What a crash took comes back a moment after the page opens.
await open();
for (let tries = 0; tries < 200 && await answers() !== expected; tries++) await sleep(100);
assert.equal(await answers(), expected);
await kill();
