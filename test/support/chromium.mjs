// Serves the built site, and drives Chromium over its debugging pipe.
import { spawn } from "node:child_process";
import { once } from "node:events";
import { existsSync, mkdtempSync, readFileSync, writeFileSync } from "node:fs";
import { rm } from "node:fs/promises";
import { createServer } from "node:http";
import { tmpdir } from "node:os";
import { delimiter, extname, join } from "node:path";
import { setTimeout as sleep } from "node:timers/promises";

const types = { ".html": "text/html", ".css": "text/css", ".js": "text/javascript" };

function serveSite(request, response) {
  const path = new URL(request.url, "http://127.0.0.1").pathname;
  const file = join(process.env.SITE, path === "/" ? "index.html" : path);
  if (!existsSync(file)) return response.writeHead(404).end();
  response.writeHead(200, { "content-type": types[extname(file)] ?? "application/octet-stream" });
  response.end(readFileSync(file));
}

function findChromium() {
  const onPath = ["chromium", "chromium-browser", "google-chrome", "chrome-headless-shell"]
    .flatMap(name => process.env.PATH.split(delimiter).map(folder => join(folder, name)));
  return process.env.CHROME ?? process.env.CHROME_PATH ?? onPath.find(existsSync);
}

// Returns a function that sends a command and waits for its reply. A zero byte ends each message.
function connect(chromium) {
  const [commands, replies] = chromium.stdio.slice(3);
  const waiting = [];
  let unread = "";
  replies.setEncoding("utf8").on("data", data => {
    const messages = (unread + data).split("\0");
    unread = messages.pop();
    for (const { id, result, error } of messages.map(text => JSON.parse(text))) {
      if (error) waiting[id].reject(new Error(error.message));
      else waiting[id]?.resolve(result);
    }
  });
  chromium.on("exit", () => waiting.forEach(call => call.reject(new Error("Chromium has ended"))));

  return (method, params, sessionId) => new Promise((resolve, reject) => {
    const id = waiting.push({ resolve, reject }) - 1;
    commands.write(`${JSON.stringify({ id, method, params, sessionId })}\0`);
  });
}

// Each tab has storage of its own. It's returned once an element matches the selector `ready`.
async function openTab(sendToBrowser, url, ready) {
  const { browserContextId } = await sendToBrowser("Target.createBrowserContext");
  const { targetId } =
    await sendToBrowser("Target.createTarget", { url: "about:blank", browserContextId });
  const { sessionId } = await sendToBrowser("Target.attachToTarget", { targetId, flatten: true });
  const send = (method, params) => sendToBrowser(method, params, sessionId);

  // Calls a function in the page.
  async function run(code, ...inputs) {
    const expression = `(${code})(...${JSON.stringify(inputs)})`;
    const { result, exceptionDetails } =
      await send("Runtime.evaluate", { expression, returnByValue: true, awaitPromise: true });
    if (exceptionDetails) throw new Error(result.description);
    return result.value;
  }

  await send("Page.navigate", { url });
  while (!await run(selector => document.querySelector(selector) !== null, ready)) await sleep(50);
  return { send, run };
}

// Calls `check` with a function that opens an address of the site in a new tab.
export async function withSite(check) {
  const program = findChromium();
  if (!program) return writeFileSync(process.env.SKIP_FILE, "Chromium wasn't found.");

  const server = createServer(serveSite).listen(0, "127.0.0.1");
  await once(server, "listening");
  const origin = `http://127.0.0.1:${server.address().port}`;
  const profile = mkdtempSync(join(tmpdir(), "sheets-"));
  const chromium = spawn(
    program,
    ["--headless", "--no-sandbox", "--remote-debugging-pipe", `--user-data-dir=${profile}`],
    { stdio: ["ignore", "ignore", "ignore", "pipe", "pipe"], timeout: 240_000 },
  );
  const ended = once(chromium, "close");
  const send = connect(chromium);
  try {
    await check((address, ready) => openTab(send, origin + address, ready));
  } finally {
    // It may end before it has replied.
    await Promise.allSettled([send("Browser.close"), ended]);
    server.close();
    await rm(profile, { recursive: true, force: true, maxRetries: 10 });
  }
}
