#!/usr/bin/env node
// Reads the built page's pixels with forced colors on, which a page test can't turn on.
import assert from "node:assert/strict";
import { setTimeout as sleep } from "node:timers/promises";
import { chooseLog, find, header, send, textOf, withPage } from "./chromium.mjs";

// These are the rows of the log in README.md.
const smallLog = `${header}2027-01-04,JFK-LAX,0,900,200,230,,,,no
2027-01-04,JFK-LAX,0,60,200.10,270.40,35.10,35.20,,yes
2027-01-04,JFK-LAX,1,600,200,225,35,,,yes
2027-01-07,JFK-LAX,1,1439,200,196.5,,,-3.50,yes
2027-01-07,JFK-LAX,0,30,200,,35,,,
2027-01-07,ATL-ORD,59,0,150,,,,,no`;

async function inPage(work, ...values) {
  const expression = `(${work})(...${JSON.stringify(values)})`;
  const reply = await send("Runtime.evaluate", { expression, awaitPromise: true, returnByValue: true });
  assert.ifError(reply.exceptionDetails);
  return reply.result.value;
}

async function setColors(scheme, forced) {
  const media = { "forced-colors": forced, "prefers-color-scheme": scheme, "prefers-reduced-motion": "reduce" };
  const features = Object.entries(media).map(([name, value]) => ({ name, value }));
  await send("Emulation.setEmulatedMedia", { features });
}

// Takes a picture, and leaves the page a `colorAt` that reads it.
async function takePicture() {
  await inPage(async (png) => {
    const image = await createImageBitmap(new Blob([Uint8Array.from(atob(png), (c) => c.charCodeAt(0))]));
    const context = new OffscreenCanvas(image.width, image.height).getContext("2d");
    context.drawImage(image, 0, 0);
    const { data, width } = context.getImageData(0, 0, image.width, image.height);
    window.colorAt = (x, y) => {
      const at = 4 * (Math.floor(y) * width + Math.floor(x));
      return data.slice(at, at + 3).join();
    };
  }, (await send("Page.captureScreenshot")).data);
}

// How each element looks. `colors` are all those inside its edges, and `middle` is the one at its
// center. One that `isFull` is hidden behind the bar inside it.
const looksOf = (selector) =>
  inPage((selector) => [...document.querySelectorAll(selector)].map((element) => {
    const { x, y, width, height } = element.getBoundingClientRect();
    const colors = new Set();
    for (let down = 2.5; down < height - 2; down++) {
      for (let across = 2.5; across < width - 2; across++) colors.add(colorAt(x + across, y + down));
    }

    const middle = colorAt(x + width / 2, y + height / 2);
    const isFull = element.firstElementChild?.getBoundingClientRect().width >= width - 4;
    return { middle, colors: [...colors].sort(), isFull, shade: element.dataset.shade };
  }), selector);

const pageColor = () => inPage(() => colorAt(1, innerHeight - 1));

// WCAG's ratio, from 1 for the same lightness to 21 for black and white.
function contrast(...colors) {
  const linear = (c) => (c <= 0.04045 ? c / 12.92 : ((c + 0.055) / 1.055) ** 2.4);
  const lights = colors.map((color) => {
    const [r, g, b] = color.split(",").map((c) => linear(c / 255));
    return 0.2126 * r + 0.7152 * g + 0.0722 * b + 0.05;
  });
  return Math.max(...lights) / Math.min(...lights);
}

async function checkShades(map) {
  const key = (await looksOf(`${map} .shade-key [data-shade]`)).map((look) => look.middle);
  for (const [shade, color] of key.entries()) {
    for (const other of key.slice(0, shade)) {
      assert(contrast(color, other) >= 1.25, `${map}: shade ${shade} is too like an earlier one`);
    }
  }

  const cells = await looksOf(`${map} .fare-grid i`);
  assert.equal(new Set(cells.map((cell) => cell.shade)).size, 6);
  for (const cell of cells) assert.deepEqual(cell.colors, [key[cell.shade]], `${map} doesn't match its key`);
}

async function checkBarsAndKeys() {
  const page = await pageColor();
  for (const selector of [".split-bar span", ".rises-by-day i", ".track i", ".swatch:not(.likely)"]) {
    const looks = (await looksOf(selector)).filter((look) => look.colors.length > 0);
    assert(looks.length >= 4);
    for (const { colors } of looks) {
      assert(colors.some((color) => contrast(color, page) >= 3), `${selector} doesn't show`);
    }
  }

  const [rose, dropped] = await looksOf(".age-panel .swatch");
  assert.notEqual(rose.middle, dropped.middle);
  assert.equal(rose.middle, (await looksOf(".age-panel circle.rose")).at(-1).middle);
  assert.equal(dropped.middle, (await looksOf(".age-panel circle.dropped")).at(-1).middle);
}

// The slider is solid under the chosen days and faint under the rest. Its thumbs cover two on each side.
async function checkSlider(first, last) {
  const page = await pageColor();
  const track = await inPage(() => {
    const days = document.querySelector(".brush").getBoundingClientRect();
    const slider = document.querySelector(".day-slider input").getBoundingClientRect();
    const under = (day) => colorAt(days.x + ((day + 0.5) * days.width) / 60, slider.y + slider.height / 2);
    return Array.from({ length: 60 }, (_, day) => under(day));
  });
  for (const [day, color] of track.entries()) {
    if (day >= first && day <= last) assert(contrast(color, page) >= 7, `day ${day} looks left out`);
    if (day < first - 2 || day > last + 2) assert(contrast(color, page) < 3, `day ${day} looks chosen`);
  }
}

// No fare outside the focus looks like one in it, whatever their shades.
async function checkFocus(map, route, first, last) {
  const inside = new Set(), outside = new Set();
  for (const [fare, cell] of (await looksOf(`${map} .fare-grid i`)).entries()) {
    const isInside = Math.floor(fare / 60) === route && fare % 60 >= first && fare % 60 <= last;
    (isInside ? inside : outside).add(cell.colors.join(" "));
  }

  assert([...inside].every((look) => !outside.has(look)), `${map} doesn't show the focus`);
}

async function checkPickedRoute() {
  const page = await pageColor();
  const edges = await inPage(() => [...document.querySelectorAll(".route")].map((button) => {
    const { x, y, height } = button.getBoundingClientRect();
    return colorAt(x + 4, y + height / 2);
  }));
  assert.deepEqual(edges.flatMap((color, route) => (contrast(color, page) >= 3 ? [route] : [])), [5]);
}

async function checkUnknownFares() {
  for (const { colors, shade } of await looksOf(".stale-map .shade")) {
    const isHatched = contrast(...colors) >= 3;
    assert.equal(isHatched, shade === undefined, "only an unknown fare is hatched, and every one is");
  }
}

// A mark is any element that has a background and no words, so this covers those added in future.
const findMarks = () =>
  inPage(() => [...document.querySelectorAll(".page *")].flatMap((element) => {
    const { backgroundColor, backgroundImage } = getComputedStyle(element);
    const isPainted = backgroundColor !== "rgba(0, 0, 0, 0)" || backgroundImage !== "none";
    element.toggleAttribute("data-mark", isPainted && !element.textContent && !element.matches("button, input"));
    if (!element.hasAttribute("data-mark")) return [];

    const section = element.closest("section")?.className;
    const name = `${element.localName}.${element.className} in ${section}`;
    return [{ section, name, paint: `${backgroundColor} ${backgroundImage}` }];
  }));

// No mark vanishes, and two in a section that are usually painted differently don't look alike.
async function checkMarks(marks) {
  const page = await pageColor(), paints = new Map(), faults = new Set();
  for (const [i, { colors, isFull }] of (await looksOf("[data-mark]")).entries()) {
    if (colors.length === 0 || isFull) continue;
    const { section, name, paint } = marks[i], look = `${section} ${colors.join(" ")}`;
    if (colors.every((color) => color === page)) faults.add(`${name} vanishes`);
    else if ((paints.get(look) ?? paint) !== paint) faults.add(`${name} looks like another mark`);
    paints.set(look, paint);
  }

  assert(marks.length > 240);
  assert.deepEqual([...faults], []);
}

async function inBothSchemes(checks) {
  for (const scheme of ["light", "dark"]) {
    await setColors(scheme, "none");
    const marks = await findMarks();
    await setColors(scheme, "active");
    await takePicture();
    await checkMarks(marks);
    await checks();
  }
}

async function waitFor(selector, start) {
  for (let tries = 0; !(await textOf(selector))?.startsWith(start); tries++) {
    assert(tries < 400, `${selector} never said "${start}"`);
    await sleep(50);
  }
}

await withPage(async () => {
  // The whole page fits in this window, with bare page below it.
  await send("Emulation.setDeviceMetricsOverride", { width: 1280, height: 3400, deviceScaleFactor: 1, mobile: false });
  await find(".replay button", ".click()");
  await waitFor(".verdict", "The replay avoided");
  await inBothSchemes(async () => {
    await checkShades(".stale-map");
    await checkShades(".plan-map");
    await checkBarsAndKeys();
    await checkSlider(0, 59);
  });

  await find(".hot-spots button", ".click()");
  await waitFor(".focus-bar p", "Denver, 22–28 days out");
  await inBothSchemes(async () => {
    await checkPickedRoute();
    await checkFocus(".stale-map", 5, 22, 28);
    await checkFocus(".plan-map", 5, 22, 28);
    await checkSlider(22, 28);
  });

  await chooseLog("small.csv", smallLog);
  await waitFor(".counts", "6 rows used");
  await inBothSchemes(checkUnknownFares);
});
