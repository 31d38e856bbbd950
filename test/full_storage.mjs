#!/usr/bin/env node
// What's kept when storage runs out. In Stet's page tests it's all or nothing, but a real quota
// takes a small painting and refuses a larger one.
import assert from "node:assert/strict";
import { test } from "node:test";
import { withPage } from "./chromium.mjs";
import {
  beginWith, couldNotSave, drag, fillStorage, findsStroke, findsTaps, ownKey, press, reload, stored,
  tap, tapOnceTooOften, threeTaps, verdigris,
} from "./painter.mjs";

test("Fresh peach and Undo show every stroke, and keep those that had been saved", () =>
  withPage({}, async (page) => {
    await tapOnceTooOften(page);
    for (const button of ["Fresh peach", "Undo"]) await press(page, button);
    await findsTaps(page, [...threeTaps, [240, 340]]);
    await page.shows(couldNotSave);
    await reload(page);
    assert.equal(JSON.parse(await stored(page, ownKey)).strokes.length, 3);
    await findsTaps(page, threeTaps);
  }));

test("the strokes that didn't fit can still be redone and undone, and are saved once there's room", () =>
  withPage({}, async (page) => {
    await tapOnceTooOften(page);
    for (const button of ["Fresh peach", "Undo"]) await press(page, button);
    await findsStroke(page, 240, 340, 4);
    await press(page, "Redo");
    await page.shows("Tap or drag on the peach");
    await press(page, "Undo");
    await page.run(() => localStorage.removeItem("filler"));
    await tap(page, 240, 160);
    await reload(page);
    await findsTaps(page, [...threeTaps, [240, 340], [240, 160]]);
  }));

test("Fresh peach with no Undo leaves the peach clean", () =>
  withPage({}, async (page) => {
    await tapOnceTooOften(page);
    await press(page, "Fresh peach");
    await reload(page);
    await page.shows("Tap or drag on the peach");
  }));

test("replacing the painting from a study, and undoing that, keeps what had been saved", () =>
  withPage({}, async (page) => {
    await tapOnceTooOften(page);
    for (const button of ["Windfall", "Fresh peach", "Replace it", "Undo"]) await press(page, button);
    await reload(page);
    assert.equal(JSON.parse(await stored(page, ownKey)).strokes.length, 3);
    await findsTaps(page, threeTaps);
  }));

test("if something takes part of a wiped painting's room, Undo saves the strokes that still fit", () =>
  withPage({}, async (page) => {
    const strokes = Array.from({ length: 40 }, (_, i) => verdigris([{ x: 100 + 7 * i, y: 250 }]));
    const first = (count) => JSON.stringify({ strokes: strokes.slice(0, count) });
    await beginWith(page, { [ownKey]: first(40) });
    for (const fitting of [39, 22, 1]) {
      await press(page, "Fresh peach");
      await fillStorage(page, first(fitting + 1).length - first(0).length - 1);
      await press(page, "Undo");
      await findsStroke(page, 373, 250, 40);
      await page.shows(couldNotSave);
      assert.equal(await stored(page, ownKey), first(fitting));
    }
  }));

test("Undo puts the painting back from behind a study that no longer fits either", () =>
  withPage({}, async (page) => {
    await tapOnceTooOften(page);
    const before = await stored(page, ownKey);
    await page.run(() => localStorage.removeItem("filler"));
    await press(page, "Keepsake");
    await tap(page, 240, 250);
    await press(page, "Replace it");
    await page.until((key, before) => localStorage[key] !== before, ownKey, before);
    await press(page, "Fresh peach");
    await fillStorage(page, before.length);
    for (const button of ["Undo", "Undo"]) await press(page, button);
    assert.equal(await stored(page, ownKey), before);
  }));

test("a painting that fills storage by itself outlasts Fresh peach and Undo", () =>
  withPage({}, async (page) => {
    const path = Array.from({ length: 114 }, (_, step) => ({ x: 70 + 3 * step, y: 250 }));
    const text = JSON.stringify({ strokes: Array(2494).fill(verdigris(path)) });
    await beginWith(page, { [ownKey]: text });
    await drag(page, path.slice(0, 30));
    await page.shows(couldNotSave);
    for (const button of ["Fresh peach", "Undo"]) await press(page, button);
    await reload(page);
    assert.ok((await stored(page, ownKey)) === text);
    await findsStroke(page, 70, 250, 1);
  }));
