#!/usr/bin/env node
// What the page does when the browser lets it down. Stet's page tests can't break these parts.
import assert from "node:assert/strict";
import { test } from "node:test";
import { withPage } from "./chromium.mjs";
import {
  clickButton, holdAlong, landOn, pointAt, showsCleanPeach, showsStroke, tap,
} from "./painter.mjs";

const cannotDraw = "The peach couldn’t be drawn. Try reloading the page.";
const cannotSave = "This browser couldn’t make the picture.";
const nothingToSave = "There’s no picture to save yet.";

const drawingFaults = {
  "the canvas has no 2D context": {
    prepare: () => (HTMLCanvasElement.prototype.getContext = () => null),
  },
  "the worker's script doesn't load": { missing: /worker/ },
  "the Wasm doesn't load": { missing: /\.wasm$/ },
};

for (const [what, fault] of Object.entries(drawingFaults)) {
  test(`the page says that it can't draw if ${what}, and saves no empty picture`, () =>
    withPage(fault, async (page) => {
      await page.shows(cannotDraw);
      await clickButton(page, "Save picture");
      await page.shows(nothingToSave);
    }));
}

// Its script is served only once, as if the connection had gone by the time of a late stroke.
test("late strokes are still drawn if a second worker can't start", () => {
  let requests = 0;
  const missing = { test: (path) => /worker/.test(path) && ++requests > 1 };
  return withPage({ missing }, async (page) => {
    await showsCleanPeach(page);
    await landOn(page, 9);
    for (const [index, x] of [192, 288].entries()) {
      await tap(page, x, 240);
      await showsStroke(page, index + 1, 9);
    }

    assert.ok(requests > 1);
    assert.ok(!(await page.run(() => document.body.innerText)).includes(cannotDraw));
  });
});

const savingFaults = {
  "the PNG can't be encoded": () => {
    OffscreenCanvas.prototype.convertToBlob = () =>
      Promise.reject(new DOMException("no memory", "EncodingError"));
  },
  "a second canvas has no 2D context": () => (OffscreenCanvas.prototype.getContext = () => null),
};

for (const [what, prepare] of Object.entries(savingFaults)) {
  test(`the page says that it can't save if ${what}, and can still be painted on`, () =>
    withPage({ prepare }, async (page) => {
      await showsCleanPeach(page);
      await clickButton(page, "Save picture");
      await page.shows(cannotSave);
      await tap(page, 240, 240);
      await showsStroke(page, 1);
      assert.ok(!(await page.run(() => document.body.innerText)).includes(cannotDraw));
    }));
}

// A context menu that opens during a stroke takes the button's release for itself.
test("a stroke ends if its button turns out to be up, though no release was reported", () =>
  withPage({}, async (page) => {
    await showsCleanPeach(page);
    await holdAlong(page, [{ x: 144, y: 240 }, { x: 168, y: 240 }]);
    await showsStroke(page, 1);
    await pointAt(page, 336, 240);
    await page.shows("Clean skin.");
    await tap(page, 336, 240);
    await showsStroke(page, 2);
  }));
