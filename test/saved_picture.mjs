#!/usr/bin/env node
// What the saved PNG shows. Stet's page tests get its bytes, but have nothing to decode them with.
import assert from "node:assert/strict";
import { test } from "node:test";
import { withPage } from "./chromium.mjs";
import { clickButton, showsCleanPeach, showsStroke, slideTo, tap } from "./painter.mjs";

function recordFilesAndCaptions() {
  Object.assign(window, { files: [], captions: [] });
  const { createObjectURL } = URL;
  URL.createObjectURL = (file) => {
    files.push(file);
    return createObjectURL(file);
  };

  const { fillText } = OffscreenCanvasRenderingContext2D.prototype;
  OffscreenCanvasRenderingContext2D.prototype.fillText = function (text, x, y) {
    captions.push(text);
    fillText.call(this, text, x, y);
  };
}

// The canvas should lie in the PNG with 60 pixels to its left, 30 above and the caption below.
async function compareWithCanvas() {
  const png = await createImageBitmap(files[0]);
  const pen = new OffscreenCanvas(png.width, png.height).getContext("2d");
  pen.drawImage(png, 0, 0);
  const pixels = (from, ...box) => new Uint32Array(from.getImageData(...box).data.buffer);
  const [red, green, opacity] = [0, 8, 24].map((shift) => (pixel) => (pixel >>> shift) & 255);
  const shown = pixels(document.querySelector("canvas").getContext("2d"), 0, 0, 960, 960);
  const saved = pixels(pen, 60, 30, 960, 960);
  return {
    size: [png.width, png.height],
    changed: shown.filter((pixel, i) => opacity(pixel) === 255 && pixel !== saved[i]).length,
    seeThrough: pixels(pen, 0, 0, 1080, 1080).filter((pixel) => opacity(pixel) < 255).length,
    moldy: pixels(pen, 340, 330, 400, 400).filter((pixel) => green(pixel) > red(pixel)).length,
    lettered: pixels(pen, 0, 990, 1080, 90).filter((pixel) => red(pixel) > 150).length,
  };
}

test("the saved picture is the canvas, pixel for pixel, on a solid ground and with its date", () =>
  withPage({ prepare: recordFilesAndCaptions }, async (page) => {
    await showsCleanPeach(page);
    await slideTo(page, 9);
    await tap(page, 240, 250);
    await showsStroke(page, 1);
    await clickButton(page, "Save picture");
    await page.until(() => files.length === 1);

    const { moldy, lettered, ...exact } = await page.run(compareWithCanvas);
    assert.deepEqual(exact, { size: [1080, 1080], changed: 0, seeThrough: 0 });
    assert.deepEqual(await page.run(() => captions), ["Peach with mold. Day 9, dawn."]);
    assert.ok(lettered > 500, `the caption has ${lettered} pixels`);

    // What grew in the first week has its color by now, and that's a radius of over 120 pixels.
    assert.ok(moldy > 45_000, `the mold has ${moldy} pixels`);
  }));

// The worker gets no more requests, as if a slow device were still busy with the next picture.
function stallWorker() {
  Worker.prototype.postMessage = () => {};
}

test("a picture is dated by what it shows, whatever has moved the day since", () =>
  withPage({ prepare: recordFilesAndCaptions }, async (page) => {
    await showsCleanPeach(page);
    await tap(page, 240, 240);
    await showsStroke(page, 1);
    await page.run(stallWorker);

    const moves = [
      () => slideTo(page, 0),
      () => clickButton(page, "Grow"),
      () => page.click("small", { text: "rivals, packed close" }),
    ];
    for (const [done, move] of moves.entries()) {
      await move();
      await clickButton(page, "Save picture");
      await page.until((done) => files.length > done, done);
    }

    assert.ok((await page.run(compareWithCanvas)).moldy > 10_000);
    assert.deepEqual(
      await page.run(() => captions),
      moves.map(() => "Peach with mold. Day 5, dawn."),
    );
  }));
