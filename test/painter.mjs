// Steps that the scripts share. Places are given in patches, whatever size the canvas is.

// These are the browser's own keys for the painting, and for one that an earlier version saved.
export const ownKey = "stet-account/:unsent/painting";
export const inheritedKey = "painting";

export const couldNotSave = "Your changes couldn't be saved on this device.";

const placeOf = (x, y) => ({ across: (x + 0.5) / 480, down: (y + 0.5) / 480 });
const held = { button: "left", buttons: 1, clickCount: 1 };

export const tap = (page, x, y, button) => page.click("canvas", placeOf(x, y), button);

export const pointAt = (page, x, y) => page.mouse({ type: "mouseMoved" }, "canvas", placeOf(x, y));

export async function drag(page, path) {
  await holdAlong(page, path);
  const { x, y } = path.at(-1);
  await page.mouse({ type: "mouseReleased", ...held, buttons: 0 }, "canvas", placeOf(x, y));
}

// A drag whose button isn't let go.
export async function holdAlong(page, path) {
  const [first, ...rest] = path.map(({ x, y }) => placeOf(x, y));
  await page.mouse({ type: "mousePressed", ...held }, "canvas", first);
  for (const place of rest) await page.mouse({ type: "mouseMoved", ...held }, "canvas", place);
}

// Waits until the notebook gives what's under the brush to that stroke.
export const showsStroke = (page, stroke, day = 0) =>
  page.shows(`Verdigris, from stroke ${stroke}, sown on day ${day}.`);

export async function findsStroke(page, x, y, stroke, day) {
  await pointAt(page, x, y);
  await showsStroke(page, stroke, day);
}

// Waits until the notebook gives these places to strokes 1, 2 and so on.
export async function findsTaps(page, places) {
  for (const [index, place] of places.entries()) await findsStroke(page, ...place, index + 1);
}

export const showsCleanPeach = (page) => page.shows("100%");

const setField = (page, selector, value) =>
  page.run((selector, value) => {
    const field = document.querySelector(selector);
    field.value = value;
    for (const type of ["input", "change"]) field.dispatchEvent(new Event(type, { bubbles: true }));
  }, selector, value);

export const slideTo = (page, day) => setField(page, "[aria-label=Day]", day * 1440);
export const landOn = (page, day) => setField(page, "#lands-on", day);

// This takes the mouse there, as `press` doesn't.
export const clickButton = (page, text) => page.click("button", { text });

// Waits until there's an enabled button with this label, and presses it.
export const press = (page, label) =>
  page.until((label) => {
    const button = [...document.querySelectorAll("button:enabled")].find(
      (it) => (it.ariaLabel ?? it.textContent) === label,
    );
    button?.click();
    return button !== undefined;
  }, label);

export const isDisabled = (page, label) =>
  page.run(
    (label) => [...document.querySelectorAll("button:disabled")].some((it) => it.textContent === label),
    label,
  );

export async function reload(page) {
  await page.run(() => (window.isStale = true));
  await page.send("Page.reload");
  await page.until(() => !window.isStale && /Bare\s+\d/.test(document.body?.innerText));
}

// Takes all the room that's left, but for `spare` characters, with something that isn't the page's.
export const fillStorage = (page, spare = 0) =>
  page.run((spare) => {
    let size = 0;
    for (let more = 1 << 22; more >= 1; more /= 2) {
      try {
        localStorage.filler = "x".repeat(size + more);
        size += more;
      } catch {}
    }
    localStorage.filler = "x".repeat(Math.max(size - spare, 0));
  }, spare);

export const threeTaps = [[160, 250], [240, 250], [320, 250]];

// Saves those three, fills storage, and taps at (240, 340), which doesn't fit.
export async function tapOnceTooOften(page) {
  await showsCleanPeach(page);
  for (const place of threeTaps) await tap(page, ...place);
  await findsStroke(page, 320, 250, 3);
  await fillStorage(page);
  await tap(page, 240, 340);
  await page.shows(couldNotSave);
}

export const stored = (page, key) => page.run((key) => localStorage.getItem(key), key);

// Reopens a new page with just these texts saved, by key. A tap comes first, so that Stet has
// made its own small records, as it has in any browser in which the page has saved.
export async function beginWith(page, texts) {
  await page.shows("Bare");
  await tap(page, 240, 250);
  await page.until(() => "stet:last copy" in localStorage);
  await page.run((texts) => {
    for (const key of Object.keys(localStorage)) {
      if (!key.startsWith("stet:")) localStorage.removeItem(key);
    }
    Object.assign(localStorage, texts);
  }, texts);
  await reload(page);
}

export const verdigris = (path) => ({ brush: { mold: "verdigris" }, radius: 10, path, day: 0 });
