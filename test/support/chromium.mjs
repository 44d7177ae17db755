// Opens the built site in Chromium, for the settings that a page test can't change: the browser's
// font size and forced colors. The page's clock moves only in `wait`, as it does in a page test.
import { spawn } from "node:child_process";
import { once } from "node:events";
import { mkdtemp, readFile, rm } from "node:fs/promises";
import { createServer } from "node:http";
import { tmpdir } from "node:os";
import { extname, join } from "node:path";

const types = { ".html": "text/html", ".js": "text/javascript", ".svg": "image/svg+xml" };

export async function withTab(steps) {
  const server = createServer(async (request, response) => {
    const path = new URL(request.url, "http://127.0.0.1").pathname.replace(/\/$/, "/index.html");
    const body = await readFile(join(process.env.SITE, path)).catch(() => undefined);
    response.writeHead(body ? 200 : 404, { "content-type": types[extname(path)] ?? "" }).end(body);
  });
  await once(server.listen(0, "127.0.0.1"), "listening");

  const profile = await mkdtemp(join(tmpdir(), "aunts-"));
  const flags = ["--headless", "--remote-debugging-pipe", "--mute-audio", `--user-data-dir=${profile}`];
  if (process.env.STET_NO_BROWSER_SANDBOX === "1") flags.push("--no-sandbox");
  const chromium = spawn(process.env.CHROME_PATH ?? "chromium", flags, {
    stdio: ["ignore", "ignore", "ignore", "pipe", "pipe"],
  });

  const send = connect(chromium);
  try {
    const { targetId } = await send("Target.createTarget", { url: "about:blank" });
    const { sessionId } = await send("Target.attachToTarget", { targetId, flatten: true });
    const origin = `http://127.0.0.1:${server.address().port}`;
    const tab = new Tab((method, params) => send(method, params, sessionId), origin);
    await tab.send("Page.enable");
    await tab.send("Page.setBypassCSP", { enabled: true });  // So that a check may set innerHTML.
    await tab.send("Page.addScriptToEvaluateOnNewDocument", { source: `(${holdTheClock})()` });
    await steps(tab);
  } finally {
    send("Browser.close");
    await once(chromium, "exit");
    server.close();
    await rm(profile, { recursive: true, maxRetries: 10 });
  }
}

// Speaks the DevTools protocol, whose messages end in a zero byte.
function connect(chromium) {
  const waiting = new Map();
  let sent = 0, unread = "";
  chromium.stdio[4].setEncoding("utf8").on("data", text => {
    const messages = (unread + text).split("\0");
    unread = messages.pop();
    for (const { id, result, error } of messages.map(message => JSON.parse(message))) {
      waiting.get(id)?.(result, error);
    }
  });

  return (method, params = {}, sessionId) => new Promise((resolve, reject) => {
    waiting.set(++sent, (result, error) => error ? reject(Error(error.message)) : resolve(result));
    chromium.stdio[3].write(`${JSON.stringify({ id: sent, method, params, sessionId })}\0`);
  });
}

function holdTheClock() {
  const due = new Map();
  let now = 0, requests = 0;
  window.requestAnimationFrame = callback => (due.set(++requests, callback), requests);
  window.cancelAnimationFrame = request => due.delete(request);
  window.passFrames = async count => {
    for (let frame = 0; frame < count; frame++) {
      await scheduler.yield();
      const callbacks = [...due.values()];
      due.clear();
      now += 100;
      for (const callback of callbacks) callback(now);
    }

    await scheduler.yield();
    for (const animation of document.getAnimations()) animation.cancel();
  };
}

class Tab {
  constructor(send, origin) { Object.assign(this, { send, origin }); }

  // Runs a function in the page. It can use its arguments, and nothing else of the script's.
  async run(code, ...values) {
    const expression = `(${code})(...${JSON.stringify(values)})`;
    const { result, exceptionDetails } =
      await this.send("Runtime.evaluate", { expression, awaitPromise: true, returnByValue: true });
    if (exceptionDetails) throw Error(exceptionDetails.exception.description);
    return result.value;
  }

  // Opens an address with nothing kept.
  async open(query) {
    await this.send("Storage.clearDataForOrigin", { origin: this.origin, storageTypes: "all" });
    await this.send("Page.navigate", { url: `${this.origin}/${query}` });
    await this.run(async () => {
      while (!document.querySelector("main")) await new Promise(done => setTimeout(done, 5));
    });
  }

  // This waits out any move of the tables.
  async setWindow({ width, height, fontSize = 16, isTouch = false }) {
    await Promise.all([
      this.send("Emulation.setDeviceMetricsOverride", { width, height, deviceScaleFactor: 1, mobile: false }),
      this.send("Emulation.setTouchEmulationEnabled", { enabled: isTouch }),
      this.send("Page.setFontSizes", { fontSizes: { standard: fontSize } }),
    ]);
    await this.run(async () => {
      dispatchEvent(new Event("resize"));
      await window.passFrames?.(0);
      if (document.body.textContent.includes("The tables are being moved.")) await passFrames(17);
    });
  }

  // `scheme` is "dark" or "light", or undefined for ordinary colors.
  async forceColors(scheme) {
    const features = [{ name: "forced-colors", value: "active" }, { name: "prefers-color-scheme", value: scheme }];
    await this.send("Emulation.setEmulatedMedia", { features: scheme ? features : [] });
    await this.wait(0);
  }

  async screenshot() { return (await this.send("Page.captureScreenshot")).data; }

  wait(seconds) { return this.run(count => passFrames(count), Math.round(seconds * 10)); }

  async click(label) {
    await this.run(label => {
      const controls = [...document.querySelectorAll("a, button, label")];
      controls.find(control => (control.ariaLabel ?? control.textContent) === label).click();
    }, label);
    await this.wait(0);
  }

  texts(selector) {
    return this.run(selector => [...document.querySelectorAll(selector)].map(it => it.textContent), selector);
  }

  // Plays each turn, as in "Elsa Otto", and waits out its bubbles and any swap.
  async play(...turns) {
    for (const turn of turns) {
      for (const name of turn.split(" ")) await this.click(name);
      await this.wait(8);
    }
  }

  // Plays out the contest at the tea with seed 1, once Elsa has been introduced to Lola.
  async finishContest() {
    for (const turn of ["Ada Quinn", "Elsa Quinn", "Femi Hugo"]) {
      await this.wait(16);
      await this.play(turn);
    }

    await this.wait(16);
  }

  // The review of a tea in which a match is knowable on each turn but the first.
  async openReview() {
    await this.open("?party=tea&seed=1");
    await this.play("Elsa Otto", "Quinn Ada", "Lola Elsa", "Elsa Quinn", "Otto Ada", "Hugo Lola", "Parisa Femi");
    await this.click("Hear from Aunt Tilly");
  }
}
