// Serves the built site on the loopback address, and drives Chromium over its DevTools pipe.
import { spawn } from "node:child_process";
import { once } from "node:events";
import { mkdtemp, readFile, rm } from "node:fs/promises";
import { createServer } from "node:http";
import { tmpdir } from "node:os";
import { extname, join } from "node:path";
import { setTimeout as sleep } from "node:timers/promises";

const contentTypes = {
  ".html": "text/html",
  ".css": "text/css",
  ".js": "text/javascript",
  ".svg": "image/svg+xml",
  ".wasm": "application/wasm",
};

async function serveSite(missing) {
  const server = createServer(async ({ url }, response) => {
    const path = join(process.env.SITE, url === "/" ? "index.html" : url);
    const body = missing?.test(url) ? null : await readFile(path).catch(() => null);
    if (body === null) return response.writeHead(404).end();
    response.writeHead(200, { "content-type": contentTypes[extname(path)] }).end(body);
  });
  await once(server.listen(0, "127.0.0.1"), "listening");
  return server;
}

function startChromium(profile) {
  const flags = ["--headless", "--remote-debugging-pipe", "--window-size=1280,900"];

  // Chromium won't start as root with its sandbox. All that it loads here is this site.
  if (process.getuid?.() === 0) flags.push("--no-sandbox");
  const child = spawn(
    process.env.CHROME ?? process.env.CHROME_PATH ?? "chromium",
    [...flags, "--disable-background-networking", `--user-data-dir=${profile}`],
    { stdio: ["ignore", "ignore", "ignore", "pipe", "pipe"], timeout: 180_000 },
  );

  // Each message is JSON, and ends with a zero byte.
  const waiting = [];
  let unread = "";
  child.stdio[4].setEncoding("utf8").on("data", (text) => {
    const messages = (unread + text).split("\0");
    unread = messages.pop();
    for (const reply of messages.map((message) => JSON.parse(message))) waiting[reply.id]?.(reply);
  });

  async function send(method, params, sessionId) {
    const reply = await new Promise((resolve) => {
      const id = waiting.push(resolve) - 1;
      child.stdio[3].write(JSON.stringify({ id, method, params, sessionId }) + "\0");
    });
    if (reply.error) throw new Error(`${method}: ${reply.error.message}`);
    return reply.result;
  }

  return { send, kill: () => child.kill("SIGKILL"), exited: once(child, "exit") };
}

function pageOf(send) {
  // Calls a function inside the page. It can't use this script's variables, so pass it arguments.
  async function run(code, ...args) {
    const expression = `(${code})(...${JSON.stringify(args)})`;
    const options = { expression, awaitPromise: true, returnByValue: true };
    const { result, exceptionDetails } = await send("Runtime.evaluate", options);
    if (exceptionDetails) throw new Error(result.description);
    return result.value;
  }

  async function until(code, ...args) {
    for (const deadline = Date.now() + 45_000; Date.now() < deadline; await sleep(50)) {
      if (await run(code, ...args)) return;
    }
    const screen = await run(() => document.body.innerText);
    throw new Error(`This never came true: ${code} ${args}\nThe page shows:\n${screen}`);
  }

  // `across` and `down` are shares of the element's width and height.
  async function mouse(event, selector, { text = "", across = 0.5, down = 0.5 }) {
    const box = await run((selector, text) => {
      const all = [...document.querySelectorAll(selector)];
      return all.find((it) => it.textContent === text).getBoundingClientRect().toJSON();
    }, selector, text);
    const [x, y] = [box.x + across * box.width, box.y + down * box.height];
    await send("Input.dispatchMouseEvent", { ...event, x, y });
  }

  async function click(selector, place, button = "left") {
    for (const type of ["mousePressed", "mouseReleased"]) {
      await mouse({ type, button, clickCount: 1 }, selector, place);
    }
  }

  const shows = (text) => until((text) => document.body?.innerText.includes(text), text);
  return { send, run, until, mouse, click, shows };
}

// `prepare` runs in the page before its own code. Files whose paths match `missing` aren't served.
// `steps` is given the page, and a function that kills the browser and opens the page again.
export async function withPage({ prepare = () => {}, missing }, steps) {
  const profile = await mkdtemp(join(tmpdir(), "peach-"));
  const server = await serveSite(missing);
  let chromium = startChromium(profile);

  async function open() {
    await chromium.send("Browser.setDownloadBehavior", { behavior: "deny" });
    const { targetId } = await chromium.send("Target.createTarget", { url: "about:blank" });
    const { sessionId } = await chromium.send("Target.attachToTarget", { targetId, flatten: true });
    const send = (method, params) => chromium.send(method, params, sessionId);
    await send("Page.enable");
    await send("Page.addScriptToEvaluateOnNewDocument", { source: `(${prepare})()` });
    await send("Page.navigate", { url: `http://127.0.0.1:${server.address().port}/` });
    return pageOf(send);
  }

  async function killAndReopen() {
    chromium.kill();
    await chromium.exited;
    chromium = startChromium(profile);
    return open();
  }

  try {
    await steps(await open(), killAndReopen);
  } finally {
    chromium.send("Browser.close");
    await chromium.exited;
    server.close();
    await rm(profile, { recursive: true, maxRetries: 10 });
  }
}
