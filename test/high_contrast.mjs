#!/usr/bin/env node
// What can be seen with the browser's forced colors on, going by its screenshots. Stet's page tests
// can't turn those on.
import assert from "node:assert/strict";
import { test } from "node:test";
import { withPage } from "./chromium.mjs";
import { findsStroke, landOn, showsCleanPeach, slideTo, tap, verdigris } from "./painter.mjs";

// These two are WCAG's least contrasts.
const forText = 4.5;
const forShapes = 3;

const contrast = (a, b) => (Math.max(a, b) + 0.05) / (Math.min(a, b) + 0.05);

function inForcedColors(title, steps) {
  for (const scheme of ["light", "dark"]) {
    test(`${title}, in ${scheme} forced colors`, () =>
      withPage({}, async (page) => {
        const size = { width: 1400, height: 900, deviceScaleFactor: 1, mobile: false };
        const media = { "forced-colors": "active", "prefers-color-scheme": scheme };
        const features = Object.entries(media).map(([name, value]) => ({ name, value }));
        await page.send("Emulation.setDeviceMetricsOverride", size);
        await page.send("Emulation.setEmulatedMedia", { features });
        await showsCleanPeach(page);
        await steps(page);
      }));
  }
}

// This runs in the page. It gives each match's text and width, and its pixels' bytes in base 64.
async function readScreenshot(png, selector) {
  const picture = await createImageBitmap(new Blob([Uint8Array.fromBase64(png)]));
  const sheet = new OffscreenCanvas(picture.width, picture.height);
  const pen = sheet.getContext("2d", { willReadFrequently: true });
  pen.drawImage(picture, 0, 0);
  return [...document.querySelectorAll(selector)].map((element) => {
    const { x, y, width, height } = element.getBoundingClientRect();
    const image = pen.getImageData(...[x, y, width, height].map(Math.round));
    const bytes = new Uint8Array(image.data).toBase64();
    return { text: element.innerText, width: image.width, bytes };
  });
}

const linear = Array.from({ length: 256 }, (_, byte) => ((byte / 255 + 0.055) / 1.055) ** 2.4);
const luminance = (rgba, at) =>
  0.2126 * linear[rgba[at]] + 0.7152 * linear[rgba[at + 1]] + 0.0722 * linear[rgba[at + 2]];

// Gives each match's text and width, and the luminance of each of its pixels.
async function look(page, selector) {
  await page.run(() => Promise.allSettled(document.getAnimations().map((it) => it.finished)));
  const { data } = await page.send("Page.captureScreenshot", { optimizeForSpeed: true });
  return (await page.run(readScreenshot, data, selector)).map(({ text, width, bytes }) => {
    const rgba = Buffer.from(bytes, "base64");
    const pixels = new Float32Array(rgba.length / 4).map((_, i) => luminance(rgba, 4 * i));
    return { text, width, pixels, sorted: pixels.toSorted() };
  });
}

const groundOf = ({ sorted }) => sorted.at(sorted.length / 2);
const isLegible = ({ sorted }) => contrast(sorted[0], sorted.at(-1)) >= forText;

// The columns that stand out from a part's ground in one row. A negative row counts from the bottom.
const inked = (part, row) =>
  [...Array(part.width).keys()].filter(
    (x) => contrast(part.pixels.at(row * part.width + x), groundOf(part)) >= forShapes,
  );

inForcedColors("the timeline, the chosen brush and the bars can be seen", async (page) => {
  await landOn(page, 10);
  await tap(page, 240, 250);
  await findsStroke(page, 240, 250, 1, 10);

  // The track runs along row 16, and only the thumb reaches row 9.
  const [slider] = await look(page, "input");
  const length = slider.width - 20;
  const thumb = inked(slider, 9);
  const days = await look(page, ".numbers span");
  const [landsOnTen] = await look(page, "select");
  await landOn(page, 11);
  const [landsOnEleven] = await look(page, "select");
  const [name] = await look(page, ".brush .title");
  const [verdigris, sulfur] = await look(page, ".brush");
  const bare = (await look(page, "dl > div")).at(-1);
  assert.deepEqual(
    {
      hasTrack: inked(slider, 16).length > 0.95 * length,
      thumbDay: Math.round((((thumb[0] + thumb.at(-1)) / 2 - 10) / length) * 14),
      markedDays: days.filter((day) => inked(day, 0).length > 0).map((day) => day.text),
      showsLastDigit: String(landsOnTen.pixels) !== String(landsOnEleven.pixels),
      legibleName: isLegible(name) && name.text,
      isChosen: contrast(groundOf(verdigris), groundOf(sulfur)) >= forShapes,
      isBareNearlyFull: inked(bare, -3).length > 0.95 * bare.width,
    },
    {
      hasTrack: true,
      thumbDay: 10,
      markedDays: ["10"],
      showsLastDigit: true,
      legibleName: "Verdigris",
      isChosen: true,
      isBareNearlyFull: true,
    },
  );
});

// Marks each element that has words of its own, unless it's disabled.
function markWords() {
  for (const element of document.querySelectorAll("main *")) {
    const hasWords = [...element.childNodes].some((it) => it instanceof Text && it.data.trim());
    const isShown = element.checkVisibility() && element.offsetHeight > 1;
    element.toggleAttribute("data-words", hasWords && isShown && !element.closest(":disabled"));
  }
}

// Each choice is looked at with the pointer still on it, and again once the next has been made.
inForcedColors("whatever is chosen stands out, and every word can be read", async (page) => {
  const faults = new Set();
  const choices = await page.run(() =>
    [...document.querySelectorAll("[aria-pressed]")].map((button) => button.textContent),
  );
  assert.equal(choices.length, 8 + 3 + 5);
  for (const index of choices.keys()) {
    // A brush's words change with the brush that's chosen.
    const text = await page.run((i) => document.querySelectorAll("[aria-pressed]")[i].textContent, index);
    await page.click("[aria-pressed]", { text });
    await slideTo(page, 0);
    await page.run(markWords);
    for (const words of await look(page, "[data-words]")) {
      if (!isLegible(words)) faults.add(`can't read ${words.text}`);
    }

    const [plain, ...allChosen] = await look(page, "h1, [aria-pressed=true]");
    for (const chosen of allChosen) {
      const standsOut = contrast(groundOf(chosen), groundOf(plain)) >= forShapes;
      if (!standsOut) faults.add(`doesn't stand out: ${chosen.text}`);
    }
  }

  assert.deepEqual([...faults], []);
});

inForcedColors("every bar is as long as its figure says", async (page) => {
  await page.click("[aria-label=Mosaic]", { text: "Mosaicrivals, packed close" });
  await slideTo(page, 8);
  await page.until(() => /Bare\s+1?\d%/.test(document.body.innerText));
  for (const bar of await look(page, "dl > div")) {
    const drawn = (100 * inked(bar, -3).length) / bar.width;
    assert.ok(Math.abs(drawn - bar.text.match(/(\d+)%/)[1]) <= 1.5, `${bar.text} is drawn as ${drawn}%`);
  }
});
