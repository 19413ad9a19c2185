// Drives the built site in Chromium, for what a page test can't see: sheets of paper, and real time.
import { spawn, spawnSync } from "node:child_process";
import { once } from "node:events";
import fs from "node:fs";
import http from "node:http";
import os from "node:os";
import path from "node:path";

const types = { ".html": "text/html", ".js": "text/javascript", ".css": "text/css" };
const inches = { A4: [8.27, 11.69], Letter: [8.5, 11] };

export const papers = Object.keys(inches);

function findChromium() {
  const { CHROME, CHROME_PATH } = process.env;
  const names = [CHROME, CHROME_PATH, "chromium", "chromium-browser", "google-chrome"];
  const found = names.find((name) => name && spawnSync(name, ["--version"]).status === 0);
  if (!found) throw new Error("Chromium isn't on PATH. Set CHROME_PATH.");
  return found;
}

async function serve(site) {
  const server = http.createServer((request, response) => {
    const { pathname } = new URL(request.url, "http://site");
    const file = path.join(site, pathname === "/" ? "index.html" : pathname);
    fs.readFile(file, (error, body) => {
      response.writeHead(error ? 404 : 200, { "content-type": types[path.extname(file)] ?? "text/plain" });
      response.end(body);
    });
  });

  await once(server.listen(0, "127.0.0.1"), "listening");
  return server;
}

// Returns a function that sends one command of the DevTools protocol, and awaits its result.
function connect(browser) {
  const waiting = new Map();
  let sent = 0, unread = "";
  browser.stdio[4].setEncoding("utf8").on("data", (text) => {
    const messages = (unread + text).split("\0");
    unread = messages.pop();
    for (const message of messages.map((it) => JSON.parse(it))) waiting.get(message.id)?.(message);
  });

  return async (method, params = {}, sessionId) => {
    const id = ++sent;
    browser.stdio[3].write(JSON.stringify({ id, method, params, sessionId }) + "\0");
    const { result, error } = await new Promise((resolve) => waiting.set(id, resolve));
    if (error) throw new Error(`${method}: ${error.message}`);
    return result;
  };
}

function tabOf(send, origin) {
  // Runs a function in the page, and returns its result.
  async function run(code, ...values) {
    const expression = `(${code})(...${JSON.stringify(values)})`;
    const { result, exceptionDetails } =
      await send("Runtime.evaluate", { expression, awaitPromise: true, returnByValue: true });
    if (exceptionDetails) throw new Error(result.description);
    return result.value;
  }

  // Without `records`, it's the made-up hospital. Returns the milliseconds until it was painted.
  async function open(address, records) {
    await send("Page.navigate", { url: `${origin}/icon.svg` });
    await run((it) => it ? localStorage.setItem("register", JSON.stringify(it)) : localStorage.clear(), records);
    await send("Page.navigate", { url: origin + address });
    return run(async () => {
      while (!document.querySelector("h1")) await new Promise(requestAnimationFrame);
      await new Promise((resolve) => requestAnimationFrame(() => setTimeout(resolve)));
      return performance.now();
    });
  }

  // Returns a PDF, made with the print dialog's usual settings.
  async function print(paper, landscape = false) {
    const [paperWidth, paperHeight] = inches[paper];
    const { data } = await send("Page.printToPDF", { paperWidth, paperHeight, landscape });
    return Buffer.from(data, "base64");
  }

  const resize = (width, height) =>
    send("Emulation.setDeviceMetricsOverride", { width, height, deviceScaleFactor: 1, mobile: false });

  return { send, run, open, print, resize };
}

// Serves the site that SITE names, and gives `steps` a tab. Both are stopped afterwards.
export async function withTab(steps) {
  const program = findChromium();
  const server = await serve(process.env.SITE);
  const profile = fs.mkdtempSync(path.join(os.tmpdir(), "register-"));
  const flags = [
    "--headless", "--remote-debugging-pipe", "--disable-background-networking", `--user-data-dir=${profile}`,
  ];
  if (process.getuid() === 0) flags.push("--no-sandbox");  // It won't start as root otherwise.
  const browser = spawn(program, [...flags, "about:blank"], { stdio: ["ignore", "ignore", "ignore", "pipe", "pipe"] });
  const closed = once(browser, "close");
  const send = connect(browser);
  try {
    const { targetId } = await send("Target.createTarget", { url: "about:blank" });
    const { sessionId } = await send("Target.attachToTarget", { targetId, flatten: true });
    const tab = tabOf((method, params) => send(method, params, sessionId), `http://127.0.0.1:${server.address().port}`);
    await tab.resize(1280, 900);
    await steps(tab);
  } finally {
    send("Browser.close");
    await closed;
    server.close();
    fs.rmSync(profile, { recursive: true, force: true, maxRetries: 5 });
  }
}
