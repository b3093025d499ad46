// Opens the built page in Chromium, for the scripts beside this file.
import assert from "node:assert/strict";
import { spawn, spawnSync } from "node:child_process";
import { once } from "node:events";
import fs from "node:fs";
import http from "node:http";
import os from "node:os";
import path from "node:path";
import { setTimeout as sleep } from "node:timers/promises";

export const header =
  "search_date,route,days_out,quote_age_minutes,quoted,final_price,bags,seats,exchange,booked\n";

const chrome = [process.env.CHROME, process.env.CHROME_PATH, "chromium", "google-chrome"].find(
  (name) => name && spawnSync(name, ["--version"]).status === 0,
);
if (!chrome) {
  fs.writeFileSync(process.env.SKIP_FILE, "Chromium wasn't found.");
  process.exit(0);
}

const types = { ".html": "text/html", ".js": "text/javascript", ".css": "text/css" };
const server = http.createServer((request, response) => {
  const file = path.join(process.env.SITE, request.url === "/" ? "index.html" : request.url);
  if (!fs.existsSync(file)) return response.writeHead(404).end();
  response.writeHead(200, { "content-type": types[path.extname(file)] ?? "text/plain" });
  response.end(fs.readFileSync(file));
});
await once(server.listen(0, "127.0.0.1"), "listening");

// Chromium's own sandbox can't start as root.
const folder = fs.mkdtempSync(path.join(os.tmpdir(), "fares-"));
const flags = ["--headless", "--remote-debugging-pipe", `--user-data-dir=${folder}/profile`];
if (process.getuid() === 0) flags.push("--no-sandbox");
const browser = spawn(chrome, flags, {
  stdio: ["ignore", "ignore", "ignore", "pipe", "pipe"],
  timeout: 120_000,
});

const waiting = [];
let received = "";
browser.stdio[4].setEncoding("utf8").on("data", (text) => {
  const messages = (received + text).split("\0");
  received = messages.pop();
  for (const message of messages.map((it) => JSON.parse(it))) waiting[message.id]?.(message);
});

async function call(method, params, sessionId) {
  const { result, error } = await new Promise((resolve) => {
    const id = waiting.push(resolve) - 1;
    browser.stdio[3].write(`${JSON.stringify({ id, method, params, sessionId })}\0`);
  });
  assert.ifError(error);
  return result;
}

let sessionId;

// Sends the page a command of the DevTools protocol.
export const send = (method, params) => call(method, params, sessionId);

export async function find(selector, property = "") {
  const expression = `document.querySelector(${JSON.stringify(selector)})${property}`;
  return (await send("Runtime.evaluate", { expression })).result;
}

export const textOf = async (selector) => (await find(selector, "?.textContent")).value;

// Returns as soon as the file has been chosen, which is before the page has read it.
export async function chooseLog(name, text) {
  const file = path.join(folder, name);
  fs.writeFileSync(file, text);
  const { objectId } = await find("input[type=file]");
  await send("DOM.setFileInputFiles", { files: [file], objectId });
}

// Runs a script's checks once the page is drawn, and then closes everything.
export async function withPage(checks) {
  try {
    const url = `http://127.0.0.1:${server.address().port}/`;
    const { targetId } = await call("Target.createTarget", { url });
    ({ sessionId } = await call("Target.attachToTarget", { targetId, flatten: true }));
    while (!(await textOf(".summary"))) await sleep(50);
    await checks();
  } finally {
    call("Browser.close");
    await once(browser, "close");
    server.close();
    fs.rmSync(folder, { recursive: true, force: true, maxRetries: 5 });
  }
}
