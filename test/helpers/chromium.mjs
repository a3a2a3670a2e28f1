// Opens the built site in a headless Chromium, and drives it over the DevTools pipe.
import { spawn } from "node:child_process";
import { once } from "node:events";
import { existsSync, mkdtempSync, readFile } from "node:fs";
import { rm } from "node:fs/promises";
import { createServer } from "node:http";
import { tmpdir } from "node:os";
import { delimiter, extname, join } from "node:path";
import { setTimeout as sleep } from "node:timers/promises";

const contentTypes = { ".html": "text/html", ".js": "text/javascript", ".css": "text/css" };

function findChromium() {
  const names = ["chrome-headless-shell", "chromium", "chromium-browser", "google-chrome"];
  const onPath = process.env.PATH.split(delimiter).flatMap(dir => names.map(it => join(dir, it)));
  const found = process.env.CHROME || process.env.CHROME_PATH || onPath.find(existsSync);
  if (!found) throw new Error("This test needs Chromium, on PATH or in CHROME_PATH.");
  return found;
}

async function serve(site) {
  const server = createServer((request, response) => {
    const { pathname } = new URL(request.url, "file:///");
    const file = join(site, pathname === "/" ? "index.html" : pathname);
    readFile(file, (error, body) => {
      const type = contentTypes[extname(file)] ?? "application/octet-stream";
      response.writeHead(error ? 404 : 200, { "content-type": type }).end(body);
    });
  });
  await once(server.listen(0, "127.0.0.1"), "listening");
  return server;
}

// Returns a function that sends one command, and waits for its result.
function connect(browser) {
  const waiting = new Map();
  let unread = "", lastId = 0;
  browser.stdio[4].setEncoding("utf8").on("data", chunk => {
    const messages = (unread + chunk).split("\0");
    unread = messages.pop();
    for (const reply of messages.map(it => JSON.parse(it))) waiting.get(reply.id)?.(reply);
  });

  return (method, params, sessionId) => new Promise((resolve, reject) => {
    const id = ++lastId;
    waiting.set(id, ({ error, result }) => error ? reject(new Error(error.message)) : resolve(result));
    setTimeout(() => reject(new Error(`${method} got no answer`)), 60_000).unref();
    browser.stdio[3].write(JSON.stringify({ id, method, params, sessionId }) + "\0");
  });
}

async function openTab(send, url) {
  const { targetId } = await send("Target.createTarget", { url: "about:blank" });
  const { sessionId } = await send("Target.attachToTarget", { targetId, flatten: true });
  const tab = {
    send: (method, params) => send(method, params, sessionId),

    async run(expression) {
      const reply = await tab.send("Runtime.evaluate", { expression, returnByValue: true });
      if (reply.exceptionDetails) throw new Error(reply.result.description);
      return reply.result.value;
    },

    async until(condition) {
      for (let tries = 0; tries < 600; tries++) {
        if (await tab.run(`Boolean(${condition})`)) return;
        await sleep(50);
      }
      throw new Error(`This never came true: ${condition}`);
    },

    // Waits until the page has drawn what was last done to it.
    async settle() {
      const expression = "new Promise(done => requestAnimationFrame(() => requestAnimationFrame(done)))";
      await tab.send("Runtime.evaluate", { expression, awaitPromise: true });
    },

    async resize(width, height) {
      const screen = { width, height, deviceScaleFactor: 1, mobile: false };
      await tab.send("Emulation.setDeviceMetricsOverride", screen);
    },

    async load() {
      await tab.run("window.isStale = true");
      await tab.send("Page.navigate", { url });
      await tab.until("!window.isStale && document.querySelector('main')");
    },

    // A button goes by its id, its label or its text.
    async click(name) {
      const button = `[...document.querySelectorAll("button")].find(it =>
        [it.id, it.ariaLabel, it.textContent.trim()].includes(${JSON.stringify(name)}))`;
      await tab.until(button);
      await tab.run(`${button}.click()`);
      await tab.settle();
    },
  };
  return tab;
}

export async function withTab(site, use) {
  const program = findChromium(), profile = mkdtempSync(join(tmpdir(), "chromium-"));
  const flags = ["--headless", "--remote-debugging-pipe", "--disable-background-networking"];
  // Chromium won't start its sandbox for root.
  if (process.getuid?.() === 0) flags.push("--no-sandbox");

  const server = await serve(site);
  const browser = spawn(program, [...flags, `--user-data-dir=${profile}`], {
    stdio: ["ignore", "ignore", "ignore", "pipe", "pipe"],
  });
  const exited = once(browser, "exit");
  try {
    await use(await openTab(connect(browser), `http://127.0.0.1:${server.address().port}/`));
  } finally {
    browser.kill();
    await exited;
    server.close();
    // Chromium's helpers may still be writing there, and rmSync's retries wouldn't see new files.
    await rm(profile, { recursive: true, force: true, maxRetries: 10 });
  }
}
