// Opens the built site in an ordinary Chromium, by its DevTools protocol. That's for what a page
// test's tab doesn't have, such as a back/forward cache and a setting for the font's size.
import { spawn } from "node:child_process";
import { once } from "node:events";
import { mkdtemp, readFile, rm } from "node:fs/promises";
import { createServer } from "node:http";
import { tmpdir } from "node:os";
import { join } from "node:path";
import { setTimeout as sleep } from "node:timers/promises";

const flags = [
  "--headless",
  "--no-first-run",
  "--disable-background-networking",
  "--remote-debugging-pipe",
  "--enable-unsafe-webgpu",
  "--enable-unsafe-swiftshader",
  "--use-webgpu-adapter=swiftshader",
  "--use-angle=swiftshader",
  "--use-vulkan=swiftshader",
  "--enable-features=Vulkan",
];

// Chromium won't start as root with its own sandbox. It only opens this site.
if (process.getuid() === 0) flags.push("--no-sandbox");

// This runs in each page before its own script. Nothing is drawn, since that's slow, and the page
// gets frames only from `play`, a tenth of a second apart, so a busy machine sees the same story.
function takeOverFrames() {
  for (const name of ["draw", "drawIndexed"]) GPURenderPassEncoder.prototype[name] = () => {};
  let [waiting, now] = [[], 0];
  window.requestAnimationFrame = (callback) => waiting.push(callback);
  window.play = async (seconds) => {
    for (let frame = 0; frame < seconds * 10; frame++) {
      now += 100;
      for (const callback of waiting.splice(0)) callback(now);
      await new Promise((resume) => setTimeout(resume));
    }
  };
}

class Tab {
  constructor(send, origin) {
    Object.assign(this, { send, origin });
  }

  // Calls a function in the page, and returns its answer.
  async run(code, ...values) {
    const expression = `(${code})(...${JSON.stringify(values)})`;
    const reply = await this.send("Runtime.evaluate", { expression, awaitPromise: true, returnByValue: true });
    if (reply.exceptionDetails) throw new Error(reply.exceptionDetails.exception.description);
    return reply.result.value;
  }

  play(seconds) {
    return this.run((seconds) => play(seconds), seconds);
  }

  texts(selector) {
    return this.run((selector) => [...document.querySelectorAll(selector)].map((found) => found.textContent), selector);
  }

  // Plays until a heading or a card says this.
  async playUntil(words) {
    for (let frame = 0; frame < 3000; frame++) {
      if ((await this.texts("header, aside")).some((text) => text.includes(words))) return;
      await this.play(0.1);
    }

    throw new Error(`The page never said "${words}".`);
  }

  async visit(address) {
    await this.send("Page.navigate", { url: this.origin + address });
    await this.arrive(this.origin + address);
    await this.run(() => (window.wasVisited = true));
  }

  // -1 is Back, and 1 is Forward.
  async go(steps) {
    const { currentIndex, entries } = await this.send("Page.getNavigationHistory");
    const entry = entries[currentIndex + steps];
    await this.send("Page.navigateToHistoryEntry", { entryId: entry.id });
    await this.arrive(entry.url);
  }

  async goToKeptPage(steps) {
    await this.go(steps);
    if (!(await this.run(() => window.wasVisited))) throw new Error("The page was loaded again, so this tests nothing.");
    await this.play(0.3);
  }

  // Between two pages, there's none to ask.
  async until(condition, ...values) {
    while (!(await this.run(condition, ...values).catch(() => false))) await sleep(50);
  }

  async arrive(url) {
    await this.until((url) => location.href === url && document.readyState === "complete", url);
    while ((await this.texts("header")).length === 0) await this.play(0.1);
  }

  async press(key) {
    for (const type of ["keyDown", "keyUp"]) await this.send("Input.dispatchKeyEvent", { type, key });
  }

  mouse(type, x, y, button) {
    return this.send("Input.dispatchMouseEvent", { type, x, y, button });
  }

  resize(width, height) {
    return this.send("Emulation.setDeviceMetricsOverride", { width, height, deviceScaleFactor: 1, mobile: true });
  }

  setFontSize(pixels) {
    return this.send("Page.setFontSizes", { fontSizes: { standard: pixels } });
  }

  // Each finger is a list of the places that it goes through. They all land before any moves.
  async touch(...fingers) {
    for (const step of fingers[0].keys()) {
      const touchPoints = fingers.map((path, id) => ({ id, x: path[step][0], y: path[step][1] }));
      await this.send("Input.dispatchTouchEvent", { type: step === 0 ? "touchStart" : "touchMove", touchPoints });
    }

    await this.send("Input.dispatchTouchEvent", { type: "touchEnd", touchPoints: [] });
  }
}

function serve(folder) {
  return createServer(async (request, response) => {
    const path = new URL(request.url, "http://localhost").pathname;
    const body = await readFile(join(folder, path === "/" ? "index.html" : path)).catch(() => null);
    response.writeHead(body ? 200 : 404, { "content-type": path.endsWith(".js") ? "text/javascript" : "text/html" });
    response.end(body);
  }).listen(0, "127.0.0.1");
}

// The protocol's messages are JSON, each ended by a zero byte.
function connect(chromium) {
  const asked = new Map();
  let unread = "";
  chromium.stdio[4].setEncoding("utf8").on("data", (text) => {
    const messages = (unread + text).split("\0");
    unread = messages.pop();
    for (const { id, result, error } of messages.map((message) => JSON.parse(message))) {
      asked.get(id)?.(result, error);
    }
  });

  return (method, params, sessionId) =>
    new Promise((resolve, reject) => {
      const id = asked.size + 1;
      asked.set(id, (result, error) => (error ? reject(new Error(`${method}: ${error.message}`)) : resolve(result)));
      chromium.stdio[3].write(JSON.stringify({ id, method, params, sessionId }) + "\0");
    });
}

// Gives `steps` a function that opens a tab.
export async function withChromium(steps) {
  const server = serve(process.env.SITE);
  await once(server, "listening");
  const profile = await mkdtemp(join(tmpdir(), "chromium-"));
  const program = process.env.CHROME ?? process.env.CHROME_PATH ?? "chromium";
  const chromium = spawn(program, [...flags, `--user-data-dir=${profile}`], {
    stdio: ["ignore", "ignore", "ignore", "pipe", "pipe"],
    timeout: 10 * 60 * 1000,
  });

  const [send, closed] = [connect(chromium), once(chromium, "close")];
  async function openTab() {
    const { targetId } = await send("Target.createTarget", { url: "about:blank" });
    const { sessionId } = await send("Target.attachToTarget", { targetId, flatten: true });
    const tab = new Tab((method, params) => send(method, params, sessionId), `http://127.0.0.1:${server.address().port}`);
    await tab.send("Page.enable");
    await tab.resize(568, 320);
    await tab.send("Page.addScriptToEvaluateOnNewDocument", { source: `(${takeOverFrames})()` });
    return tab;
  }

  try {
    await Promise.race([steps(openTab), closed.then(() => Promise.reject(new Error("Chromium stopped.")))]);
  } finally {
    send("Browser.close");
    await closed;
    server.close();
    await rm(profile, { recursive: true, force: true, maxRetries: 5 });
  }
}
