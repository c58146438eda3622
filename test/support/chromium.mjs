// Serves the built site on the loopback address, and opens it in Chromium.
import { spawn } from "node:child_process";
import { once } from "node:events";
import { mkdtempSync, readFileSync } from "node:fs";
import { rm } from "node:fs/promises";
import { createServer } from "node:http";
import { tmpdir } from "node:os";
import { extname, join } from "node:path";

const types = { ".html": "text/html", ".js": "text/javascript", ".css": "text/css" };

function serve(request, response) {
  const { pathname } = new URL(request.url, "http://site");
  const file = join(process.env.SITE, pathname === "/" ? "index.html" : pathname);
  try {
    const body = readFileSync(file);
    response.writeHead(200, { "content-type": types[extname(file)] ?? "" }).end(body);
  } catch {
    response.writeHead(404).end();
  }
}

// Returns a function that sends the browser one command of the DevTools protocol.
function connect(browser) {
  const waiting = new Map();
  let unread = "", last = 0;
  browser.stdio[4].setEncoding("utf8").on("data", (chunk) => {
    const messages = (unread + chunk).split("\0");
    unread = messages.pop();
    for (const reply of messages.map((text) => JSON.parse(text))) waiting.get(reply.id)?.(reply);
  });

  return async (method, params = {}, sessionId = undefined) => {
    browser.stdio[3].write(JSON.stringify({ id: ++last, method, params, sessionId }) + "\0");
    const reply = await new Promise((resolve) => waiting.set(last, resolve));
    if (reply.error) throw new Error(`${method}: ${reply.error.message}`);
    return reply.result;
  };
}

// Each tab has storage of its own. Its `run` calls a function in the page, and gives the result.
async function openTab(command, url) {
  const { browserContextId } = await command("Target.createBrowserContext");
  await command("Browser.setDownloadBehavior", { behavior: "deny", browserContextId });
  const { targetId } = await command("Target.createTarget", { url: "about:blank", browserContextId });
  const { sessionId } = await command("Target.attachToTarget", { targetId, flatten: true });
  const send = (method, params) => command(method, params, sessionId);
  const run = async (code, ...values) => {
    const expression = `(${code})(...${JSON.stringify(values)})`;
    const reply = await send("Runtime.evaluate", { expression, awaitPromise: true, returnByValue: true });
    if (reply.exceptionDetails) throw new Error(reply.exceptionDetails.exception.description);
    return reply.result.value;
  };

  await send("Page.navigate", { url });
  return { send, run, close: () => command("Target.disposeBrowserContext", { browserContextId }) };
}

// Calls `test` with a function that opens a tab on the site.
export async function withChromium(test) {
  const server = createServer(serve).listen(0, "127.0.0.1");
  await once(server, "listening");
  const profile = mkdtempSync(join(tmpdir(), "workshop-"));
  const browser = spawn(
    process.env.CHROME ?? process.env.CHROME_PATH ?? "chromium",
    // Chromium won't start as root with its sandbox on. It only loads this site.
    ["--headless", "--remote-debugging-pipe", `--user-data-dir=${profile}`]
      .concat(process.getuid() === 0 ? ["--no-sandbox"] : []),
    { stdio: ["ignore", "ignore", "ignore", "pipe", "pipe"], timeout: 300_000 },
  );
  const [command, ended] = [connect(browser), once(browser, "close")];
  const failed = ended.then(() => Promise.reject(new Error("Chromium stopped, or took too long")));
  try {
    await Promise.race([failed, test(() => openTab(command, `http://127.0.0.1:${server.address().port}/`))]);
  } finally {
    browser.kill();
    server.close();
    await ended;
    // Chromium may still be writing here. Unlike rmSync, this looks for new files at each retry.
    await rm(profile, { recursive: true, force: true, maxRetries: 10 });
  }
}
