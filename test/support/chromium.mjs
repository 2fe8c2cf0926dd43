// Opens the built site in Chromium, for what a page test can't set, such as the browser's font size.
import { spawn } from "node:child_process";
import { once } from "node:events";
import { mkdtemp, readFile, rm } from "node:fs/promises";
import { createServer } from "node:http";
import { tmpdir } from "node:os";
import { extname, join } from "node:path";

const types = { ".html": "text/html", ".css": "text/css", ".js": "text/javascript" };

async function serve(folder) {
  const server = createServer(async (request, response) => {
    const path = new URL(request.url, "http://site").pathname.replace(/\/$/, "/index.html");
    const body = await readFile(join(folder, path)).catch(() => null);
    response.writeHead(body ? 200 : 404, { "content-type": types[extname(path)] ?? "text/plain" });
    response.end(body);
  });
  await once(server.listen(0, "127.0.0.1"), "listening");
  return server;
}

// Speaks the DevTools protocol over Chromium's pipes, where a NUL ends each message.
function connect(chromium) {
  const waiting = new Map();
  let lastId = 0, unread = "";
  chromium.stdio[4].setEncoding("utf8").on("data", text => {
    const messages = (unread + text).split("\0");
    unread = messages.pop();
    for (const message of messages.map(it => JSON.parse(it))) waiting.get(message.id)?.(message);
  });

  return async (method, params = {}, sessionId) => {
    const id = ++lastId;
    chromium.stdio[3].write(JSON.stringify({ id, method, params, sessionId }) + "\0");
    const { result, error } = await new Promise(resolve => waiting.set(id, resolve));
    if (error) throw new Error(`${method}: ${error.message}`);
    return result;
  };
}

// Calls `steps` with a function that opens the first draft in a browser window of its own.
export async function withChromium(steps) {
  const profile = await mkdtemp(join(tmpdir(), "planner-"));
  const flags = ["--headless", "--remote-debugging-pipe", `--user-data-dir=${profile}`];
  if (process.env.STET_NO_BROWSER_SANDBOX === "1") flags.push("--no-sandbox");
  const chromium = spawn(process.env.CHROME_PATH ?? "chromium", flags, {
    stdio: ["ignore", "ignore", "ignore", "pipe", "pipe"],
  });
  const send = connect(chromium);
  const server = await serve(process.env.SITE);
  try {
    await steps(settings => open(send, `http://127.0.0.1:${server.address().port}/`, settings));
  } finally {
    send("Browser.close");
    await once(chromium, "exit");
    server.close();
    await rm(profile, { recursive: true, force: true, maxRetries: 5 });
  }
}

async function open(sendToBrowser, url, { width = 1920, height = 1000, font = 16, media = {} } = {}) {
  const { browserContextId } = await sendToBrowser("Target.createBrowserContext");
  const { targetId } = await sendToBrowser("Target.createTarget", { url: "about:blank", browserContextId });
  const { sessionId } = await sendToBrowser("Target.attachToTarget", { targetId, flatten: true });
  const send = (method, params) => sendToBrowser(method, params, sessionId);

  // Runs a function in the page, and returns its result.
  async function run(code, ...values) {
    const expression = `(${code})(...${JSON.stringify(values)})`;
    const { result, exceptionDetails } =
      await send("Runtime.evaluate", { expression, awaitPromise: true, returnByValue: true });
    if (exceptionDetails) throw new Error(exceptionDetails.exception.description);
    return result.value;
  }

  const settle = () => run(async () => {
    for (let i = 0; i < 3; i++) await new Promise(requestAnimationFrame);
  });

  async function resize(width, height) {
    await send("Emulation.setDeviceMetricsOverride", { width, height, deviceScaleFactor: 1, mobile: false });
    await settle();
  }

  // Clicks the button with this label.
  async function click(label) {
    await run(label => {
      const buttons = [...document.querySelectorAll("button")];
      buttons.find(it => (it.ariaLabel ?? it.textContent) === label).click();
    }, label);
    await settle();
  }

  // Fills in the open form's fields, in order, and saves it.
  async function save(...texts) {
    await run(texts => texts.forEach((text, i) => {
      const field = document.querySelectorAll("dialog input")[i];
      field.value = text;
      field.dispatchEvent(new Event("input", { bubbles: true }));
    }), texts);
    await click("Save");
  }

  const features = Object.entries(media).map(([name, value]) => ({ name, value }));
  await send("Page.enable");
  await send("Page.setFontSizes", { fontSizes: { standard: font } });
  await send("Emulation.setEmulatedMedia", { features });
  await resize(width, height);
  await send("Page.navigate", { url });
  while (!await run(() => document.querySelector(".tree-row") !== null)) await settle();
  await settle();
  return { send, run, settle, resize, click, save };
}
