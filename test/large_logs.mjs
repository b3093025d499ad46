#!/usr/bin/env node
// Opens the largest logs in the built page, by the real clock, which a page test doesn't have.
import assert from "node:assert/strict";
import { setTimeout as sleep } from "node:timers/promises";
import { chooseLog, find, header, textOf, withPage } from "./chromium.mjs";

// All 3,000 fares of 50 routes get rises, which makes the most checks to rank.
function usualRow(i) {
  const date = new Date(Date.UTC(2027, 0, 1 + (i % 365))).toISOString().slice(0, 10);
  const route = `JFK-A${String.fromCharCode(65 + (i % 5), 65 + (Math.floor(i / 5) % 10))}`;
  const price = i % 7 === 0 ? "301.90" : "269.40";
  return `${date},${route},${Math.floor(i / 50) % 60},${i % 1440},219.50,${price},35,18.40,-3.50,yes\n`;
}

// This is as short as a rise can be written, so 50 MB of it has the most surprises on one fare.
const shortRow = "2027-01-04,JFK-LAX,0,0,1,2,,,,\n";

const logs = [
  { name: "usual.csv", rows: 350_000, row: usualRow, seconds: 10, outcome: /takes 3,450 checks/ },
  { name: "densest.csv", rows: 1_612_900, row: () => shortRow, seconds: 50, outcome: /nothing/ },
];

await withPage(async () => {
  const chooseMinimum = async (value) => {
    await find("#minimum", `.value = "${value}"`);
    await find("#minimum", `.dispatchEvent(new Event("change", { bubbles: true }))`);
  };

  for (const { name, rows, row, seconds, outcome } of logs) {
    const text = header + Array.from({ length: rows }, (_, i) => row(i)).join("");
    const start = performance.now();
    const elapsed = () => (performance.now() - start) / 1000;
    await chooseLog(name, text);

    let saidReading = false;
    while ((await textOf(".open-file b")) !== name && elapsed() < seconds) {
      saidReading ||= (await textOf(".reading")) === `Reading ${name}…`;
      await sleep(50);
    }

    console.log(`${name} took ${elapsed().toFixed(1)} s`);
    assert(elapsed() < seconds, `${name} didn't open within ${seconds} s`);
    assert(saidReading, `the page never said that it was reading ${name}`);
    assert((await textOf(".counts")).startsWith(`${rows.toLocaleString("en-US")} rows used, 0 out`));
    assert.match(await textOf(".focus-bar a"), /^\d+ checks a day would avoid [\d.]+ surprises/);

    const chosenAt = elapsed();
    await chooseMinimum("one_hour");
    while (!(await textOf(".cost")) && elapsed() < chosenAt + 5) await sleep(10);
    console.log(`a minimum took ${(elapsed() - chosenAt).toFixed(2)} s more`);
    assert(elapsed() < chosenAt + 5, `${name} wasn't planned with a minimum within 5 s`);
    assert.match(await textOf("#minimum-outcome"), outcome);
    await chooseMinimum("no_minimum");
  }
});
