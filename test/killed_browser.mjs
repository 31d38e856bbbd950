#!/usr/bin/env node
// What's left after the browser is killed. Stet's page tests can only close a tab in good order.
import assert from "node:assert/strict";
import { test } from "node:test";
import { setTimeout as sleep } from "node:timers/promises";
import { withPage } from "./chromium.mjs";
import {
  beginWith, couldNotSave, fillStorage, findsStroke, ownKey, pointAt, press, tap, verdigris,
} from "./painter.mjs";

// A read waits for the writes that began before it, however slow the machine is.
async function finishWrites() {
  const done = (request) => new Promise((resolve) => (request.onsuccess = resolve));
  for (const { name } of await indexedDB.databases()) {
    const database = (await done(indexedDB.open(name))).target.result;
    for (const store of database.objectStoreNames) {
      await done(database.transaction(store).objectStore(store).count());
    }
  }
}

test("strokes that were made a second before the browser was killed are still there", () =>
  withPage({}, async (page, killAndReopen) => {
    await page.shows("100%");
    for (const across of [0.3, 0.5, 0.7]) await page.click("canvas", { across });
    await page.shows("Verdigris, from stroke 3, sown on day 0.");
    await sleep(1000);
    await page.run(finishWrites);

    const reopened = await killAndReopen();
    await reopened.until(() => /Verdigris\s+[1-9]\d*%/.test(document.body?.innerText));
    await reopened.click("canvas", { down: 0.8 });
    await reopened.shows("Verdigris, from stroke 4, sown on day 0.");
  }));

test("with storage full, the strokes that Undo put back are still there, and no others", () =>
  withPage({}, async (page, killAndReopen) => {
    const columns = [160, 240, 320];
    await page.shows("100%");
    for (const x of columns) await tap(page, x, 250);
    await findsStroke(page, 320, 250, 3);
    await fillStorage(page);
    await tap(page, 240, 340);
    await page.shows(couldNotSave);
    for (const button of ["Fresh peach", "Undo"]) await press(page, button);
    await sleep(2000);
    await page.run(finishWrites);

    const reopened = await killAndReopen();
    await reopened.until(() => /Verdigris\s+[1-9]\d*%/.test(document.body?.innerText));
    for (const [index, x] of columns.entries()) await findsStroke(reopened, x, 250, index + 1);
    await pointAt(reopened, 240, 340);
    await reopened.shows("Clean skin.");
  }));

test("an unreadable painting that was discarded doesn't come back", () =>
  withPage({}, async (page, killAndReopen) => {
    const whole = JSON.stringify({ strokes: Array(50_000).fill(verdigris([{ x: 170, y: 200 }])) });
    await beginWith(page, { [ownKey]: whole.slice(0, 3_300_000) });
    await tap(page, 240, 300);
    await press(page, "Discard it");
    await sleep(2000);
    await page.run(finishWrites);

    const reopened = await killAndReopen();
    await reopened.until(() => /Verdigris\s+[1-9]\d*%/.test(document.body?.innerText));
    await findsStroke(reopened, 240, 300, 1);
    const left = await reopened.run(() => ({
      messages: document.querySelectorAll(".toast").length,
      largeTexts: Object.keys(localStorage).filter((key) => localStorage[key].length > 10_000),
    }));
    assert.deepEqual(left, { messages: 0, largeTexts: [] });
  }));
