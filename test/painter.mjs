// Steps that the scripts share. Places are given in patches, whatever size the canvas is.

// These are the browser's own keys for the painting, and for one that an earlier version saved.
export const ownKey = "stet-account/:unsent/painting";
export const inheritedKey = "painting";

export const couldNotSave = "Your changes couldn't be saved on this device.";

const placeOf = (x, y) => ({ across: (x + 0.5) / 480, down: (y + 0.5) / 480 });

export const tap = (page, x, y, button) => page.click("canvas", placeOf(x, y), button);

export const pointAt = (page, x, y) => page.mouse({ type: "mouseMoved" }, "canvas", placeOf(x, y));

export async function drag(page, path) {
  const [first, ...rest] = path.map(({ x, y }) => placeOf(x, y));
  const held = { button: "left", buttons: 1, clickCount: 1 };
  await page.mouse({ type: "mousePressed", ...held }, "canvas", first);
  for (const place of rest) await page.mouse({ type: "mouseMoved", ...held }, "canvas", place);
  await page.mouse({ type: "mouseReleased", ...held, buttons: 0 }, "canvas", rest.at(-1));
}

// Waits until the notebook gives this place to that stroke.
export async function findsStroke(page, x, y, stroke) {
  await pointAt(page, x, y);
  await page.shows(`Verdigris, from stroke ${stroke},`);
}

// Waits until there's an enabled button with this label, and presses it.
export const press = (page, label) =>
  page.until((label) => {
    const button = [...document.querySelectorAll("button:enabled")].find(
      (it) => (it.ariaLabel ?? it.textContent) === label,
    );
    button?.click();
    return button !== undefined;
  }, label);

export const isDisabled = (page, label) =>
  page.run(
    (label) => [...document.querySelectorAll("button:disabled")].some((it) => it.textContent === label),
    label,
  );

export async function reload(page) {
  await page.run(() => (window.isStale = true));
  await page.send("Page.reload");
  await page.until(() => !window.isStale && /Bare\s+\d/.test(document.body?.innerText));
}

// Takes all the room that's left, but for `spare` characters, with something that isn't the page's.
export const fillStorage = (page, spare = 0) =>
  page.run((spare) => {
    let size = 0;
    for (let more = 1 << 22; more >= 1; more /= 2) {
      try {
        localStorage.filler = "x".repeat(size + more);
        size += more;
      } catch {}
    }
    localStorage.filler = "x".repeat(Math.max(size - spare, 0));
  }, spare);

export const stored = (page, key) => page.run((key) => localStorage.getItem(key), key);

// Reopens a new page with just these texts saved, by key. A tap comes first, so that Stet has
// made its own small records, as it has in any browser in which the page has saved.
export async function beginWith(page, texts) {
  await page.shows("Bare");
  await tap(page, 240, 250);
  await page.until(() => "stet:last copy" in localStorage);
  await page.run((texts) => {
    for (const key of Object.keys(localStorage)) {
      if (!key.startsWith("stet:")) localStorage.removeItem(key);
    }
    Object.assign(localStorage, texts);
  }, texts);
  await reload(page);
}

export const verdigris = (path) => ({ brush: { mold: "verdigris" }, radius: 10, path, day: 0 });
