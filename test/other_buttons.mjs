#!/usr/bin/env node
// What the mouse's other buttons do. Stet's page tests have no middle button.
import assert from "node:assert/strict";
import { test } from "node:test";
import { withPage } from "./chromium.mjs";
import { isDisabled, ownKey, pointAt, showsCleanPeach, stored, tap } from "./painter.mjs";

test("the middle and right buttons paint nothing", () =>
  withPage({}, async (page) => {
    await showsCleanPeach(page);
    for (const button of ["middle", "right"]) await tap(page, 240, 250, button);
    await pointAt(page, 240, 250);
    await page.shows("Clean skin.");
    assert.equal(await stored(page, ownKey), null);
    assert.ok(await isDisabled(page, "Undo"));
  }));
