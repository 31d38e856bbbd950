#!/usr/bin/env node
// What can be seen with the browser's forced colors on, going by its screenshots. Stet's page tests
// can't turn those on.
import assert from "node:assert/strict";
import { test } from "node:test";
import { withPage } from "./chromium.mjs";
import { findsStroke, tap } from "./painter.mjs";

// These two are WCAG's least contrasts.
const forText = 4.5;
const forShapes = 3;

const contrast = (a, b) => (Math.max(a, b) + 0.05) / (Math.min(a, b) + 0.05);

function inForcedColors(title, steps) {
  for (const scheme of ["light", "dark"]) {
    test(`${title}, in ${scheme} forced colors`, () =>
      withPage({}, async (page) => {
        const size = { width: 1400, height: 900, deviceScaleFactor: 1, mobile: false };
        const media = { "forced-colors": "active", "prefers-color-scheme": scheme };
        const features = Object.entries(media).map(([name, value]) => ({ name, value }));
        await page.send("Emulation.setDeviceMetricsOverride", size);
        await page.send("Emulation.setEmulatedMedia", { features });
        await page.shows("100%");
        await steps(page);
      }));
  }
}

// This runs in the page. It gives each match's text, and the luminance of its pixels, row by row.
async function readScreenshot(png, selector) {
  const picture = await createImageBitmap(new Blob([Uint8Array.from(atob(png), (c) => c.charCodeAt())]));
  const pen = new OffscreenCanvas(picture.width, picture.height).getContext("2d");
  pen.drawImage(picture, 0, 0);
  const linear = (byte) => ((byte / 255 + 0.055) / 1.055) ** 2.4;
  return [...document.querySelectorAll(selector)].map((element) => {
    const { x, y, width, height } = element.getBoundingClientRect();
    const rows = Array.from({ length: height }, (_, row) => {
      const { data } = pen.getImageData(Math.round(x), Math.round(y) + row, Math.round(width), 1);
      const at = (i) => 0.2126 * linear(data[i]) + 0.7152 * linear(data[i + 1]) + 0.0722 * linear(data[i + 2]);
      return Array.from({ length: data.length / 4 }, (_, column) => at(4 * column));
    });
    return { text: element.innerText, rows };
  });
}

async function look(page, selector) {
  await page.run(() => Promise.allSettled(document.getAnimations().map((it) => it.finished)));
  const { data } = await page.send("Page.captureScreenshot", { optimizeForSpeed: true });
  return page.run(readScreenshot, data, selector);
}

const sorted = (part) => part.rows.flat().sort((a, b) => a - b);
const groundOf = (part) => sorted(part).at(part.rows.flat().length / 2);
const isLegible = (part) => contrast(sorted(part)[0], sorted(part).at(-1)) >= forText;

// The columns that stand out from a part's ground in one row. A negative row counts from the bottom.
function inked(part, row) {
  const ground = groundOf(part);
  return part.rows.at(row).flatMap((pixel, x) => (contrast(pixel, ground) >= forShapes ? [x] : []));
}

const choose = (page, selector, value) =>
  page.run((selector, value) => {
    const field = document.querySelector(selector);
    field.value = value;
    for (const type of ["input", "change"]) field.dispatchEvent(new Event(type, { bubbles: true }));
  }, selector, value);

inForcedColors("the timeline, the chosen brush and the bars can be seen", async (page) => {
  await choose(page, "select", 10);
  await tap(page, 240, 250);
  await findsStroke(page, 240, 250, 1);

  // The track runs along row 16, and only the thumb reaches row 9.
  const [slider] = await look(page, "input");
  const length = slider.rows[0].length - 20;
  const thumb = inked(slider, 9);
  const days = await look(page, ".numbers span");
  const [landsOnTen] = await look(page, "select");
  await choose(page, "select", 11);
  const [landsOnEleven] = await look(page, "select");
  const [name] = await look(page, ".brush .title");
  const [verdigris, sulfur] = await look(page, ".brush");
  const bare = (await look(page, "dl > div")).at(-1);
  assert.deepEqual(
    {
      hasTrack: inked(slider, 16).length > 0.95 * length,
      thumbDay: Math.round((((thumb[0] + thumb.at(-1)) / 2 - 10) / length) * 14),
      markedDays: days.filter((day) => inked(day, 0).length > 0).map((day) => day.text),
      showsLastDigit: String(landsOnTen.rows) !== String(landsOnEleven.rows),
      legibleName: isLegible(name) && name.text,
      isChosen: contrast(groundOf(verdigris), groundOf(sulfur)) >= forShapes,
      isBareNearlyFull: inked(bare, -3).length > 0.95 * bare.rows[0].length,
    },
    {
      hasTrack: true,
      thumbDay: 10,
      markedDays: ["10"],
      showsLastDigit: true,
      legibleName: "Verdigris",
      isChosen: true,
      isBareNearlyFull: true,
    },
  );
});
