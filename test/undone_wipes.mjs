#!/usr/bin/env node
// However the painting was saved, and however little room there is, wiping or replacing it and
// undoing that costs no stroke that had been saved. The sessions are drawn from fixed seeds.
import assert from "node:assert/strict";
import { test } from "node:test";
import { withPage } from "./chromium.mjs";
import {
  beginWith, drag, fillStorage, inheritedKey, ownKey, press, stored, tap, verdigris,
} from "./painter.mjs";

function randomFrom(seed) {
  let state = seed;
  return (below) => (state = (state * 48271) % 0x7fffffff) % below;
}

const taps = (count) => Array.from({ length: count }, (_, i) => verdigris([{ x: 100 + i, y: 250 }]));
const withDays = (count) => JSON.stringify({ strokes: taps(count) });
const withoutDays = (count) => withDays(count).replaceAll(`,"day":0`, "");

// Some are larger than a study and some are smaller, so that a study may fit or not.
const beginnings = {
  "nothing": {},
  "a small painting": { [ownKey]: withDays(3) },
  "a large painting": { [ownKey]: withDays(200) },
  "a painting from before strokes had days": { [ownKey]: withoutDays(200) },
  "a painting where the first version kept it": { [inheritedKey]: withoutDays(200) },
};

// The strokes that a reload would show.
async function savedStrokes(page) {
  const text = (await stored(page, ownKey)) ?? (await stored(page, inheritedKey));
  return (JSON.parse(text)?.strokes ?? []).map((stroke) => ({ day: 0, ...stroke }));
}

const painting = ["tap", "drag", "paint on a study"];
const wiping = ["wipe", "wipe from a study"];

// Each of these is one step for Undo. A clean peach can't be wiped, and is replaced with no question.
async function take(page, step, { random, isClean }) {
  const point = () => ({ x: 150 + random(180), y: 180 + random(180) });
  const isOnStudy = step.endsWith("a study");
  if (isOnStudy) await press(page, ["Windfall", "Keepsake"][random(2)]);
  if (wiping.includes(step)) await press(page, "Fresh peach");
  else if (step === "drag") await drag(page, Array.from({ length: 6 }, point));
  else await tap(page, ...Object.values(point()));
  if (isOnStudy && !isClean) await press(page, "Replace it");
  await page.until(() => !document.querySelector("dialog[open]"));
}

for (const [index, [beginning, texts]] of Object.entries(beginnings).entries()) {
  test(`an undone wipe or replacement costs no saved stroke, beginning with ${beginning}`, () =>
    withPage({}, async (page) => {
      const random = randomFrom(2027 + index);
      const taken = [];
      async function takeOneOf(steps) {
        const isClean = wiping.includes(taken.at(-1));
        const allowed = steps.filter((step) => !isClean || painting.includes(step));
        taken.push(allowed[random(allowed.length)]);
        await take(page, taken.at(-1), { random, isClean });
      }

      async function repeat(times, button) {
        taken.push(`${button} × ${times}`);
        for (let time = 0; time < times; time++) await press(page, button);
      }

      // This leaves room for a few strokes. The last rounds begin from a painted study.
      await beginWith(page, texts);
      await fillStorage(page, 250);
      for (let round = 0; round < 6; round++) {
        await takeOneOf(round < 4 ? ["tap", "drag"] : ["paint on a study"]);
        const before = await savedStrokes(page);
        const depth = 1 + random(3);
        await takeOneOf([...wiping, "paint on a study"]);
        for (let step = 1; step < depth; step++) await takeOneOf([...painting, ...wiping]);
        await repeat(depth, "Undo");
        if (random(2) === 0) for (const button of ["Redo", "Undo"]) await repeat(depth, button);

        const after = await savedStrokes(page);
        const story = `${before.length} strokes became ${after.length} after: ${taken.join(", ")}`;
        assert.deepEqual(after.slice(0, before.length), before, story);
      }
    }));
}
