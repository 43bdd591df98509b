// Serves the built site and drives it in Chromium. Unlike a page test, this has real workers.
import { spawn } from "node:child_process";
import { once } from "node:events";
import { mkdtemp, readFile, rm } from "node:fs/promises";
import { createServer } from "node:http";
import { tmpdir } from "node:os";
import { extname, join } from "node:path";
import { setTimeout as sleep } from "node:timers/promises";

// This is long, for a slow machine. The searches that would freeze the page take far longer.
const patience = 20_000;
const types = { ".html": "text/html", ".js": "text/javascript", ".css": "text/css" };

export async function withPage(steps) {
  const page = { refusesWorkers: false };
  const server = createServer(async (request, response) => {
    const path = request.url === "/" ? "/index.html" : request.url;
    const body = await readFile(join(process.env.SITE, path)).catch(() => null);
    if (!body || (page.refusesWorkers && request.headers["sec-fetch-dest"] === "worker")) {
      return response.writeHead(404).end();
    }

    const type = types[extname(path)] ?? "application/octet-stream";
    response.writeHead(200, { "content-type": type, "cache-control": "no-store" }).end(body);
  }).listen(0, "127.0.0.1");
  await once(server, "listening");
  const url = `http://127.0.0.1:${server.address().port}/`;

  const profile = await mkdtemp(join(tmpdir(), "chromium-"));
  // Chromium has no sandbox for root.
  const sandbox = process.getuid() === 0 ? ["--no-sandbox"] : [];
  const browser = spawn(
    process.env.CHROME ?? process.env.CHROME_PATH ?? "chromium",
    ["--headless", ...sandbox, "--remote-debugging-pipe", `--user-data-dir=${profile}`],
    { stdio: ["ignore", "ignore", "ignore", "pipe", "pipe"], detached: true },
  );

  const waiting = new Map();
  let unread = "", lastId = 0, sessionId;
  browser.stdio[4].setEncoding("utf8").on("data", (text) => {
    const messages = (unread + text).split("\0");
    unread = messages.pop();
    for (const message of messages.map((it) => JSON.parse(it))) waiting.get(message.id)?.(message);
  });

  page.send = (method, params = {}) => new Promise((resolve, reject) => {
    setTimeout(() => reject(new Error(`The page is frozen, at ${method}.`)), patience).unref();
    waiting.set(++lastId, (reply) => reply.error ? reject(reply.error) : resolve(reply.result));
    browser.stdio[3].write(JSON.stringify({ id: lastId, sessionId, method, params }) + "\0");
  });

  // Calls a function in the page.
  page.run = async (code, ...values) => {
    const expression = `(${code})(...${JSON.stringify(values)})`;
    const reply = await page.send("Runtime.evaluate", { expression, returnByValue: true });
    if (reply.exceptionDetails) throw new Error(reply.result.description);
    return reply.result.value;
  };

  page.until = async (what, isTrue) => {
    for (const start = Date.now(); !(await isTrue()); await sleep(20)) {
      if (Date.now() - start > patience) throw new Error(`Gave up waiting for ${what}.`);
    }
  };

  page.texts = (css) =>
    page.run((css) => [...document.querySelectorAll(css)].map((it) => it.innerText.trim()), css);
  page.shows = (css, text) => page.until(text, async () => (await page.texts(css)).includes(text));

  page.click = (label) => page.until(label, () => page.run((label) => {
    const control = [...document.querySelectorAll("button, [role=menuitem]")]
      .find((it) => (it.ariaLabel ?? it.innerText.trim()) === label);
    control?.click();
    return Boolean(control);
  }, label));

  page.type = (css, text, event = "input") => page.run((css, text, event) => {
    const field = document.querySelector(css);
    field.value = text;
    field.dispatchEvent(new Event(event, { bubbles: true }));
  }, css, text, event);

  // The date ends with its year, which the cursor's flag then shows.
  page.goTo = async (date) => {
    await page.type(".moment input", date, "change");
    await page.shows(".flag", date.slice(-4));
  };

  page.workers = async () => (await page.send("Target.getTargets")).targetInfos
    .filter((it) => it.type === "worker").map((it) => it.targetId);

  page.reload = () => page.send("Page.navigate", { url });
  page.openSaved = async (own) => {
    await page.reload();
    await page.shows("h1", "Who Could Have Met");
    await page.run((own) => localStorage.setItem("families", JSON.stringify({ own })), own);
    await page.reload();
  };

  try {
    const { targetId } = await page.send("Target.createTarget", { url: "about:blank" });
    ({ sessionId } = await page.send("Target.attachToTarget", { targetId, flatten: true }));
    await steps(page);
  } finally {
    process.kill(-browser.pid, "SIGKILL");
    await once(browser, "exit");
    server.close();
    await rm(profile, { recursive: true, force: true, maxRetries: 5 });
  }
}
