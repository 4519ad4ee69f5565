// Drives the built page in a real Chromium, for what a page test can't do: kill the browser, or
// force its colors.
import { spawn } from "node:child_process";
import { once } from "node:events";
import { mkdtempSync, readFileSync, rmSync } from "node:fs";
import { createServer } from "node:http";
import { tmpdir } from "node:os";
import { extname, join } from "node:path";

const types = { ".html": "text/html", ".js": "text/javascript", ".svg": "image/svg+xml" };

// Serves the site, and gives `steps` a browser that has never had it.
export async function withBrowser(steps) {
  const server = createServer((request, response) => {
    const path = request.url === "/" ? "/index.html" : request.url;
    try {
      const body = readFileSync(join(process.env.SITE, path));
      response.writeHead(200, { "content-type": types[extname(path)] ?? "text/plain" }).end(body);
    } catch {
      response.writeHead(404).end();
    }
  });

  await once(server.listen(0, "127.0.0.1"), "listening");
  const browser = new Browser(`http://127.0.0.1:${server.address().port}`);
  try {
    return await steps(browser);
  } finally {
    await browser.kill();
    server.close();
    rmSync(browser.profile, { recursive: true, force: true, maxRetries: 5 });
  }
}

class Browser {
  profile = mkdtempSync(join(tmpdir(), "dice-"));
  #process;
  #replies = new Map();
  #lastId = 0;

  constructor(address) {
    this.address = address;
  }

  // Starts the browser on its profile, with one blank tab.
  async start() {
    const flags = ["--headless", "--no-sandbox", "--disable-gpu", "--mute-audio", "--no-first-run"];
    this.#process = spawn(
      process.env.CHROME_PATH ?? "chromium",
      [...flags, "--remote-debugging-pipe", `--user-data-dir=${this.profile}`, "about:blank"],
      { detached: true, stdio: ["ignore", "ignore", "ignore", "pipe", "pipe"] },
    );

    let unread = "";
    this.#process.stdio[4].setEncoding("utf8").on("error", () => {}).on("data", (text) => {
      const messages = (unread + text).split("\0");
      unread = messages.pop();
      for (const message of messages.map((json) => JSON.parse(json))) {
        this.#replies.get(message.id)?.(message);
      }
    });

    await this.openTab();
  }

  // The other methods work on `this.tab`, which is the newest unless it's set back.
  async openTab() {
    const { targetId } = await this.#send("Target.createTarget", { url: "about:blank" });
    this.tab = (await this.#send("Target.attachToTarget", { targetId, flatten: true })).sessionId;
    await this.send("Page.enable");
    await this.send("Emulation.setFocusEmulationEnabled", { enabled: true });
  }

  // Runs a function in each of this tab's later pages, before their own scripts.
  prepare(code) {
    return this.send("Page.addScriptToEvaluateOnNewDocument", { source: `(${code})()` });
  }

  // Kills all of its processes at once, as a crash would.
  async kill() {
    if (!this.#process) return;
    const exited = once(this.#process, "exit");
    process.kill(-this.#process.pid, "SIGKILL");
    this.#process = undefined;
    await exited;
  }

  // Quits in good order, with everything written to disk.
  async quit() {
    const exited = once(this.#process, "exit");
    await this.#send("Browser.close");
    this.#process = undefined;
    await exited;
  }

  async visit(path = "/") {
    await this.send("Page.navigate", { url: this.address + path });
    await this.until((path) => location.pathname === path && document.readyState === "complete", path);
  }

  // Runs a function in the page, and gives what it returns.
  async run(code, ...args) {
    const expression = `(${code})(...${JSON.stringify(args)})`;
    const reply = await this.send("Runtime.evaluate", {
      expression,
      awaitPromise: true,
      returnByValue: true,
    });

    if (reply.exceptionDetails) throw new Error(reply.exceptionDetails.exception.description);
    return reply.result.value;
  }

  async until(code, ...args) {
    const deadline = Date.now() + 30_000;
    while (!(await this.run(code, ...args))) {
      if (Date.now() > deadline) throw new Error(`this never came true: ${code} ${args}`);
      await sleep(20);
    }
  }

  send(method, params) {
    return this.#send(method, params, this.tab);
  }

  async #send(method, params = {}, sessionId) {
    const id = ++this.#lastId;
    this.#process.stdio[3].write(JSON.stringify({ id, method, params, sessionId }) + "\0");
    const reply = await new Promise((resolve) => this.#replies.set(id, resolve));
    this.#replies.delete(id);
    if (reply.error) throw new Error(`${method}: ${reply.error.message}`);
    return reply.result;
  }
}

export function sleep(ms) {
  return new Promise((resolve) => setTimeout(resolve, ms));
}
