#!/usr/bin/env node
// What's left after the browser is killed. Stet's page tests can only close a tab in good order.
import { test } from "node:test";
import { setTimeout as sleep } from "node:timers/promises";
import { withPage } from "./chromium.mjs";

// A read waits for the writes that began before it, however slow the machine is.
async function finishWrites() {
  const done = (request) => new Promise((resolve) => (request.onsuccess = resolve));
  for (const { name } of await indexedDB.databases()) {
    const database = (await done(indexedDB.open(name))).target.result;
    for (const store of database.objectStoreNames) {
      await done(database.transaction(store).objectStore(store).count());
    }
  }
}

test("strokes that were made a second before the browser was killed are still there", () =>
  withPage({}, async (page, killAndReopen) => {
    await page.shows("100%");
    for (const across of [0.3, 0.5, 0.7]) await page.click("canvas", { across });
    await page.shows("Verdigris, from stroke 3, sown on day 0.");
    await sleep(1000);
    await page.run(finishWrites);

    const reopened = await killAndReopen();
    await reopened.until(() => /Verdigris\s+[1-9]\d*%/.test(document.body?.innerText));
    await reopened.click("canvas", { down: 0.8 });
    await reopened.shows("Verdigris, from stroke 4, sown on day 0.");
  }));
