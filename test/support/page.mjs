// Opens the built site in Chromium. Stet's own page tests can't force colors, and this can.
import { spawn } from "node:child_process";
import { once } from "node:events";
import { mkdtempSync, readFileSync, rmSync } from "node:fs";
import { createServer } from "node:http";
import { tmpdir } from "node:os";
import { extname, join } from "node:path";
import { Picture } from "./picture.mjs";

const types = { ".html": "text/html", ".js": "text/javascript" };

async function serve(site) {
  const server = createServer((request, response) => {
    const path = request.url === "/" ? "/index.html" : request.url;
    if (!types[extname(path)]) return response.writeHead(404).end();
    response.writeHead(200, { "content-type": types[extname(path)] }).end(readFileSync(join(site, path)));
  });

  await once(server.listen(0, "127.0.0.1"), "listening");
  return server;
}

// Returns a function that sends one command of the DevTools protocol, and waits for its answer.
function connect(browser) {
  const waiting = new Map();
  let unread = "";
  browser.stdio[4].setEncoding("utf8").on("data", (chunk) => {
    const messages = (unread + chunk).split("\0");
    unread = messages.pop();
    for (const message of messages.map((it) => JSON.parse(it))) waiting.get(message.id)?.(message);
  });

  return (method, params, sessionId) => new Promise((resolve, reject) => {
    const id = waiting.size + 1;
    waiting.set(id, ({ result, error }) => (error ? reject(new Error(error.message)) : resolve(result)));
    browser.stdio[3].write(JSON.stringify({ id, method, params, sessionId }) + "\0");
  });
}

export async function withPage(use) {
  const server = await serve(process.env.SITE);
  const profile = mkdtempSync(join(tmpdir(), "loft-"));
  const flags = ["--headless", "--remote-debugging-pipe", "--hide-scrollbars", "--disable-lcd-text"];

  // Chromium won't start as root with its sandbox on.
  if (process.getuid?.() === 0) flags.push("--no-sandbox");
  const program = process.env.CHROME_PATH ?? process.env.CHROME ?? "chromium";
  const browser = spawn(program, [...flags, `--user-data-dir=${profile}`], {
    stdio: ["ignore", "ignore", "ignore", "pipe", "pipe"],
  });

  const send = connect(browser);
  try {
    const { targetId } = await send("Target.createTarget", { url: "about:blank" });
    const { sessionId } = await send("Target.attachToTarget", { targetId, flatten: true });
    const page = new Page((method, params) => send(method, params, sessionId), server.address().port);
    await page.resize(1366, 768);
    await page.setColors("ordinary");
    await page.load();
    await use(page);
  } finally {
    send("Browser.close");
    await once(browser, "exit");
    server.close();
    rmSync(profile, { recursive: true, force: true, maxRetries: 10 });
  }
}

// Reports a fault, and lets the script go on to find the rest.
export function check(holds, fault) {
  if (holds) return;
  console.error(fault);
  process.exitCode = 1;
}

class Page {
  constructor(send, port) { Object.assign(this, { send, port }); }

  // Runs a function in the page, and returns its answer once the page has been drawn again.
  async run(code, ...values) {
    const expression = `Promise.resolve((${code})(...${JSON.stringify(values)})).then(async (answer) => {
      await new Promise(requestAnimationFrame);
      return answer;
    })`;
    const { result, exceptionDetails } =
      await this.send("Runtime.evaluate", { expression, awaitPromise: true, returnByValue: true });
    if (exceptionDetails) throw new Error(exceptionDetails.exception.description);
    return result.value;
  }

  async load() {
    await this.send("Page.navigate", { url: `http://127.0.0.1:${this.port}/` });
    await this.waitFor("#next-step");

    // A picture mustn't catch a color halfway through a change.
    await this.run(() => {
      document.adoptedStyleSheets = [new CSSStyleSheet()];
      document.adoptedStyleSheets[0].replaceSync("*, ::before, ::after { transition: none !important }");
    });
  }

  waitFor(selector) {
    return this.run(async (selector) => {
      for (let frame = 0; !document.querySelector(selector); frame++) {
        if (frame === 1200) throw new Error(`${selector} never came`);
        await new Promise(requestAnimationFrame);
      }
    }, selector);
  }

  resize(width, height) {
    return this.send("Emulation.setDeviceMetricsOverride", { width, height, deviceScaleFactor: 1, mobile: false });
  }

  // "ordinary", or forced "light" or "dark". With reduced motion, a flight is shown whole at once.
  setColors(colors) {
    const features = [
      { name: "forced-colors", value: colors === "ordinary" ? "none" : "active" },
      { name: "prefers-color-scheme", value: colors === "dark" ? "dark" : "light" },
      { name: "prefers-reduced-motion", value: "reduce" },
    ];
    return this.send("Emulation.setEmulatedMedia", { features });
  }

  // Presses the last control with this label, which is the dialog's if one is open.
  press(label) {
    return this.run((label) => {
      const controls = [...document.querySelectorAll("button, input")];
      controls.findLast((it) => (it.ariaLabel ?? it.textContent.trim()) === label).click();
    }, label);
  }

  async startGame(seed) {
    await this.press("New loft");
    await this.press("Start over");
    await this.run((seed) => {
      const drift = seed % 2 === 0 ? "east" : "west";
      localStorage.game = JSON.stringify({ ...JSON.parse(localStorage.game), seed, drift });
    }, seed);
    await this.load();
  }

  // Takes each default move, until the main button has this label.
  playUntil(label) {
    return this.run(async (label) => {
      const button = document.querySelector("#next-step");
      do {
        if (button.textContent !== "Skip to the end") button.click();
        await new Promise(requestAnimationFrame);
      } while (button.textContent !== label);
    }, label);
  }

  // The boxes of the elements that match, in pixels from the window's top left corner.
  boxes(selector) {
    return this.run((it) => [...document.querySelectorAll(it)].map((element) => element.getBoundingClientRect().toJSON()), selector);
  }

  // The whole window, or just the part that `clip` gives.
  async picture(clip) {
    const { data } = await this.send("Page.captureScreenshot", { optimizeForSpeed: true, clip: clip && { ...clip, scale: 1 } });
    return new Picture(Buffer.from(data, "base64"));
  }
}
