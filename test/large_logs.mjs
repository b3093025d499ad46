#!/usr/bin/env node
// Opens the largest logs in the built page, by the real clock, which a page test doesn't have.
import assert from "node:assert/strict";
import { spawn, spawnSync } from "node:child_process";
import { once } from "node:events";
import fs from "node:fs";
import http from "node:http";
import os from "node:os";
import path from "node:path";
import { setTimeout as sleep } from "node:timers/promises";

const header =
  "search_date,route,days_out,quote_age_minutes,quoted,final_price,bags,seats,exchange,booked\n";

// All 3,000 fares of 50 routes get rises, which makes the most checks to rank.
function usualRow(i) {
  const date = new Date(Date.UTC(2027, 0, 1 + (i % 365))).toISOString().slice(0, 10);
  const route = `JFK-A${String.fromCharCode(65 + (i % 5), 65 + (Math.floor(i / 5) % 10))}`;
  const price = i % 7 === 0 ? "301.90" : "269.40";
  return `${date},${route},${Math.floor(i / 50) % 60},${i % 1440},219.50,${price},35,18.40,-3.50,yes\n`;
}

// This is as short as a rise can be written, so 50 MB of it has the most surprises on one fare.
const shortRow = "2027-01-04,JFK-LAX,0,0,1,2,,,,\n";

const logs = [
  { name: "usual.csv", rows: 350_000, row: usualRow, seconds: 10, outcome: /takes 3,450 checks/ },
  { name: "densest.csv", rows: 1_612_900, row: () => shortRow, seconds: 50, outcome: /nothing/ },
];

const chrome = [process.env.CHROME, process.env.CHROME_PATH, "chromium", "google-chrome"].find(
  (name) => name && spawnSync(name, ["--version"]).status === 0,
);
if (!chrome) {
  fs.writeFileSync(process.env.SKIP_FILE, "Chromium wasn't found.");
  process.exit(0);
}

const types = { ".html": "text/html", ".js": "text/javascript", ".css": "text/css" };
const server = http.createServer((request, response) => {
  const file = path.join(process.env.SITE, request.url === "/" ? "index.html" : request.url);
  if (!fs.existsSync(file)) return response.writeHead(404).end();
  response.writeHead(200, { "content-type": types[path.extname(file)] ?? "text/plain" });
  response.end(fs.readFileSync(file));
});
await once(server.listen(0, "127.0.0.1"), "listening");

// Chromium's own sandbox can't start as root.
const folder = fs.mkdtempSync(path.join(os.tmpdir(), "large-logs-"));
const flags = ["--headless", "--remote-debugging-pipe", `--user-data-dir=${folder}/profile`];
if (process.getuid() === 0) flags.push("--no-sandbox");
const browser = spawn(chrome, flags, {
  stdio: ["ignore", "ignore", "ignore", "pipe", "pipe"],
  timeout: 120_000,
});

const waiting = [];
let received = "";
browser.stdio[4].setEncoding("utf8").on("data", (text) => {
  const messages = (received + text).split("\0");
  received = messages.pop();
  for (const message of messages.map((it) => JSON.parse(it))) waiting[message.id]?.(message);
});

async function send(method, params, sessionId) {
  const { result, error } = await new Promise((resolve) => {
    const id = waiting.push(resolve) - 1;
    browser.stdio[3].write(`${JSON.stringify({ id, method, params, sessionId })}\0`);
  });
  assert.ifError(error);
  return result;
}

try {
  const url = `http://127.0.0.1:${server.address().port}/`;
  const { targetId } = await send("Target.createTarget", { url });
  const { sessionId } = await send("Target.attachToTarget", { targetId, flatten: true });
  const find = async (selector, property = "") => {
    const expression = `document.querySelector("${selector}")${property}`;
    return (await send("Runtime.evaluate", { expression }, sessionId)).result;
  };
  const textOf = async (selector) => (await find(selector, "?.textContent")).value;

  const chooseMinimum = async (value) => {
    await find("#minimum", `.value = "${value}"`);
    await find("#minimum", `.dispatchEvent(new Event("change", { bubbles: true }))`);
  };

  while (!(await textOf(".summary"))) await sleep(50);
  for (const { name, rows, row, seconds, outcome } of logs) {
    const file = path.join(folder, name);
    fs.writeFileSync(file, header + Array.from({ length: rows }, (_, i) => row(i)).join(""));
    const { objectId } = await find("input[type=file]");
    const start = performance.now();
    const elapsed = () => (performance.now() - start) / 1000;
    await send("DOM.setFileInputFiles", { files: [file], objectId }, sessionId);

    let saidReading = false;
    while ((await textOf(".open-file b")) !== name && elapsed() < seconds) {
      saidReading ||= (await textOf(".reading")) === `Reading ${name}…`;
      await sleep(50);
    }

    console.log(`${name} took ${elapsed().toFixed(1)} s`);
    assert(elapsed() < seconds, `${name} didn't open within ${seconds} s`);
    assert(saidReading, `the page never said that it was reading ${name}`);
    assert((await textOf(".counts")).startsWith(`${rows.toLocaleString("en-US")} rows used, 0 out`));
    assert.match(await textOf(".focus-bar a"), /^\d+ checks a day would avoid [\d.]+ surprises/);

    const chosenAt = elapsed();
    await chooseMinimum("one_hour");
    while (!(await textOf(".cost")) && elapsed() < chosenAt + 5) await sleep(10);
    console.log(`a minimum took ${(elapsed() - chosenAt).toFixed(2)} s more`);
    assert(elapsed() < chosenAt + 5, `${name} wasn't planned with a minimum within 5 s`);
    assert.match(await textOf("#minimum-outcome"), outcome);
    await chooseMinimum("no_minimum");
  }
} finally {
  send("Browser.close");
  await once(browser, "close");
  server.close();
  fs.rmSync(folder, { recursive: true, force: true, maxRetries: 5 });
}
