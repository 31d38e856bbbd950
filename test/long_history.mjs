#!/usr/bin/env node
// How far back Undo goes. This many steps would take a minute in one of Stet's page tests.
import assert from "node:assert/strict";
import { test } from "node:test";
import { withPage } from "./chromium.mjs";
import { isDisabled, ownKey, press, showsCleanPeach, stored, tap } from "./painter.mjs";

test("Undo keeps 200 steps, and Redo brings them all back", () =>
  withPage({}, async (page) => {
    const columns = Array.from({ length: 205 }, (_, i) => 140 + i);
    await showsCleanPeach(page);
    for (const x of columns) await tap(page, x, 250);
    for (const [button, kept] of [["Undo", 5], ["Redo", 205]]) {
      for (let step = 0; step < 200; step++) await press(page, button);
      const { strokes } = JSON.parse(await stored(page, ownKey));
      assert.deepEqual(strokes.map(({ path }) => path[0].x), columns.slice(0, kept));
      assert.ok(await isDisabled(page, button));
    }
  }));
