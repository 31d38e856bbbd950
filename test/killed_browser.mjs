#!/usr/bin/env node
// What's left after the browser is killed. Stet's page tests can only close a tab in good order.
import assert from "node:assert/strict";
import { test } from "node:test";
import { setTimeout as sleep } from "node:timers/promises";
import { withPage } from "./chromium.mjs";
import {
  beginWith, findsStroke, findsTaps, ownKey, pointAt, press, showsCleanPeach, showsStroke, tap,
  tapOnceTooOften, threeTaps, verdigris,
} from "./painter.mjs";

// A read waits for the writes that began before it, however slow the machine is.
async function finishWrites() {
  const done = (request) => new Promise((resolve) => (request.onsuccess = resolve));
  for (const { name } of await indexedDB.databases()) {
    const database = (await done(indexedDB.open(name))).target.result;
    for (const store of database.objectStoreNames) {
      await done(database.transaction(store).objectStore(store).count());
    }
  }
}

// Gives the page as it opens again, once it has drawn some mold.
async function killAfter(milliseconds, page, killAndReopen) {
  await sleep(milliseconds);
  await page.run(finishWrites);
  const reopened = await killAndReopen();
  await reopened.until(() => /Verdigris\s+[1-9]\d*%/.test(document.body?.innerText));
  return reopened;
}

test("strokes that were made a second before the browser was killed are still there", () =>
  withPage({}, async (page, killAndReopen) => {
    await showsCleanPeach(page);
    for (const x of [144, 240, 336]) await tap(page, x, 240);
    await showsStroke(page, 3);

    const reopened = await killAfter(1000, page, killAndReopen);
    await tap(reopened, 240, 384);
    await showsStroke(reopened, 4);
  }));

test("with storage full, the strokes that Undo put back are still there, and no others", () =>
  withPage({}, async (page, killAndReopen) => {
    await tapOnceTooOften(page);
    for (const button of ["Fresh peach", "Undo"]) await press(page, button);

    const reopened = await killAfter(2000, page, killAndReopen);
    await findsTaps(reopened, threeTaps);
    await pointAt(reopened, 240, 340);
    await reopened.shows("Clean skin.");
  }));

test("an unreadable painting that was discarded doesn't come back", () =>
  withPage({}, async (page, killAndReopen) => {
    const whole = JSON.stringify({ strokes: Array(50_000).fill(verdigris([{ x: 170, y: 200 }])) });
    await beginWith(page, { [ownKey]: whole.slice(0, 3_300_000) });
    await tap(page, 240, 300);
    await press(page, "Discard it");

    const reopened = await killAfter(2000, page, killAndReopen);
    await findsStroke(reopened, 240, 300, 1);
    const left = await reopened.run(() => ({
      messages: document.querySelectorAll(".toast").length,
      largeTexts: Object.keys(localStorage).filter((key) => localStorage[key].length > 10_000),
    }));
    assert.deepEqual(left, { messages: 0, largeTexts: [] });
  }));
