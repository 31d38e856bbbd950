#!/usr/bin/env node
// What the page does when the browser lets it down. Stet's page tests can't break these parts.
import assert from "node:assert/strict";
import { test } from "node:test";
import { withPage } from "./chromium.mjs";

const cannotDraw = "The peach couldn’t be drawn. Try reloading the page.";
const cannotSave = "This browser couldn’t make the picture.";
const nothingToSave = "There’s no picture to save yet.";

const drawingFaults = {
  "the canvas has no 2D context": {
    prepare: () => (HTMLCanvasElement.prototype.getContext = () => null),
  },
  "the worker's script doesn't load": { missing: /worker/ },
  "the Wasm doesn't load": { missing: /\.wasm$/ },
};

for (const [what, fault] of Object.entries(drawingFaults)) {
  test(`the page says that it can't draw if ${what}, and saves no empty picture`, () =>
    withPage(fault, async (page) => {
      await page.shows(cannotDraw);
      await page.click("button", { text: "Save picture" });
      await page.shows(nothingToSave);
    }));
}

// Its script is served only once, as if the connection had gone by the time of a late stroke.
test("late strokes are still drawn if a second worker can't start", () => {
  let requests = 0;
  const missing = { test: (path) => /worker/.test(path) && ++requests > 1 };
  return withPage({ missing }, async (page) => {
    await page.shows("100%");
    await page.run(() => {
      const day = document.querySelector("select");
      day.value = "9";
      day.dispatchEvent(new Event("change", { bubbles: true }));
    });
    for (const [stroke, across] of [0.4, 0.6].entries()) {
      await page.click("canvas", { across });
      await page.shows(`Verdigris, from stroke ${stroke + 1}, sown on day 9.`);
    }

    assert.ok(requests > 1);
    assert.ok(!(await page.run(() => document.body.innerText)).includes(cannotDraw));
  });
});

const savingFaults = {
  "the PNG can't be encoded": () => {
    OffscreenCanvas.prototype.convertToBlob = () =>
      Promise.reject(new DOMException("no memory", "EncodingError"));
  },
  "a second canvas has no 2D context": () => (OffscreenCanvas.prototype.getContext = () => null),
};

for (const [what, prepare] of Object.entries(savingFaults)) {
  test(`the page says that it can't save if ${what}, and can still be painted on`, () =>
    withPage({ prepare }, async (page) => {
      await page.shows("100%");
      await page.click("button", { text: "Save picture" });
      await page.shows(cannotSave);
      await page.click("canvas", {});
      await page.shows("Verdigris, from stroke 1, sown on day 0.");
      assert.ok(!(await page.run(() => document.body.innerText)).includes(cannotDraw));
    }));
}

// A context menu that opens during a stroke takes the button's release for itself.
test("a stroke ends if its button turns out to be up, though no release was reported", () =>
  withPage({}, async (page) => {
    await page.shows("100%");
    const held = { button: "left", buttons: 1 };
    await page.mouse({ type: "mousePressed", clickCount: 1, ...held }, "canvas", { across: 0.3 });
    await page.mouse({ type: "mouseMoved", ...held }, "canvas", { across: 0.35 });
    await page.shows("Verdigris, from stroke 1, sown on day 0.");
    await page.mouse({ type: "mouseMoved" }, "canvas", { across: 0.7 });
    await page.shows("Clean skin.");
    await page.click("canvas", { across: 0.7 });
    await page.shows("Verdigris, from stroke 2, sown on day 0.");
  }));
