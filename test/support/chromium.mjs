// Serves the built site on the loopback address, and opens it in a headless Chromium.
import { spawn } from "node:child_process";
import { once } from "node:events";
import { mkdtempSync, readFile, rmSync } from "node:fs";
import { createServer } from "node:http";
import { tmpdir } from "node:os";
import { extname, join } from "node:path";

const contentTypes = { ".html": "text/html", ".js": "text/javascript", ".wasm": "application/wasm" };

async function serve(folder) {
  const server = createServer((request, response) => {
    const path = new URL(request.url, "http://127.0.0.1").pathname;
    const file = join(folder, path === "/" ? "index.html" : path);
    readFile(file, (error, body) => {
      response.writeHead(error ? 404 : 200, { "content-type": contentTypes[extname(file)] ?? "" });
      response.end(body);
    });
  });
  await once(server.listen(0, "127.0.0.1"), "listening");
  return server;
}

// Returns a function that makes a DevTools call over the browser's pipes.
function connect(browser) {
  const waiting = new Map();
  let unread = "";
  browser.stdio[4].on("data", (chunk) => {
    const messages = (unread + chunk).split("\0");
    unread = messages.pop();
    for (const reply of messages.map((text) => JSON.parse(text))) waiting.get(reply.id)?.(reply);
  });

  return async (method, params, sessionId) => {
    const id = waiting.size + 1;
    browser.stdio[3].write(JSON.stringify({ id, method, params, sessionId }) + "\0");
    const reply = await new Promise((resolve) => waiting.set(id, resolve));
    if (reply.error) throw new Error(`${method}: ${reply.error.message}`);
    return reply.result;
  };
}

// `use` is given the tab's DevTools calls, and a function that hides the tab behind another.
// Scripts go through `withPage`, in page.mjs.
export async function withTab(preludes, seconds, use) {
  const server = await serve(process.env.SITE);
  const profile = mkdtempSync(join(tmpdir(), "dough-"));
  const flags = ["--headless", "--mute-audio", "--remote-debugging-pipe", `--user-data-dir=${profile}`];
  if (process.getuid?.() === 0) flags.push("--no-sandbox");
  const browser = spawn(process.env.CHROME_PATH ?? "chromium", flags, {
    stdio: ["ignore", "ignore", "ignore", "pipe", "pipe"],
    timeout: 1000 * seconds,
  });
  const exited = once(browser, "exit");
  const send = connect(browser);

  try {
    const { targetId } = await send("Target.createTarget", { url: "about:blank" });
    const { sessionId } = await send("Target.attachToTarget", { targetId, flatten: true });
    const tab = (method, params) => send(method, params, sessionId);
    const screen = { width: 1280, height: 800, deviceScaleFactor: 1, mobile: false };
    await tab("Emulation.setDeviceMetricsOverride", screen);
    await tab("Page.enable");
    await tab("Page.addScriptToEvaluateOnNewDocument", { source: preludes.map((it) => `(${it})();`).join("\n") });
    await tab("Page.navigate", { url: `http://127.0.0.1:${server.address().port}/` });
    await use(tab, () => send("Target.createTarget", { url: "about:blank" }));
  } finally {
    send("Browser.close");
    await exited;
    server.close();
    rmSync(profile, { recursive: true, force: true, maxRetries: 10 });
  }
}
