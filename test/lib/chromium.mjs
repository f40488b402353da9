// Opens the built site in Chromium, for what Stet's page tests can't do: turn on forced colors, and
// read the pixels that result.
import { spawn } from "node:child_process";
import { mkdirSync, mkdtempSync, readFileSync, rmSync, writeFileSync } from "node:fs";
import { createServer } from "node:http";
import { once } from "node:events";
import { tmpdir } from "node:os";
import { extname, join } from "node:path";

const types = { ".html": "text/html", ".js": "text/javascript", ".css": "text/css" };

function serve(request, response) {
  const file = join(process.env.SITE, request.url === "/" ? "index.html" : request.url);
  try {
    const body = readFileSync(file);
    response.writeHead(200, { "content-type": types[extname(file)] ?? "text/plain" }).end(body);
  } catch {
    response.writeHead(404).end();
  }
}

// Gives a function that sends a DevTools command down Chromium's pipe, and waits for its answer.
function connect(browser) {
  const waiting = new Map();
  let unread = "", last = 0;
  browser.stdio[4].setEncoding("utf8").on("data", text => {
    const messages = (unread + text).split("\0");
    unread = messages.pop();
    for (const message of messages.map(it => JSON.parse(it))) waiting.get(message.id)?.(message);
  });

  return (method, params = {}, sessionId) => new Promise((resolve, reject) => {
    waiting.set(++last, it => it.error ? reject(new Error(it.error.message)) : resolve(it.result));
    browser.stdio[3].write(JSON.stringify({ id: last, method, params, sessionId }) + "\0");
  });
}

// Runs in the page. It gives each pixel's luminance, as WCAG defines it, in 65,535ths.
async function luminances(png) {
  const image = await createImageBitmap(new Blob([Uint8Array.fromBase64(png)]));
  const context = new OffscreenCanvas(image.width, image.height).getContext("2d");
  context.drawImage(image, 0, 0);
  const { data } = context.getImageData(0, 0, image.width, image.height);
  const linear = Array.from({ length: 256 }, (_, n) =>
    n <= 10 ? n / 255 / 12.92 : ((n / 255 + 0.055) / 1.055) ** 2.4);
  const luminance = at =>
    0.2126 * linear[data[at]] + 0.7152 * linear[data[at + 1]] + 0.0722 * linear[data[at + 2]];
  const values = new Uint16Array(data.length / 4).map((_, i) => 65535 * luminance(4 * i));
  return { width: image.width, bytes: new Uint8Array(values.buffer).toBase64() };
}

function pageOf(send, address) {
  async function run(code, ...args) {
    const expression = `(${code})(...${JSON.stringify(args)})`;
    const options = { expression, awaitPromise: true, returnByValue: true };
    const reply = await send("Runtime.evaluate", options);
    if (reply.exceptionDetails) throw new Error(reply.exceptionDetails.exception.description);
    return reply.result.value;
  }

  return {
    run,

    // Opens the page afresh, with nothing saved.
    async open(width, height) {
      const metrics = { width, height, deviceScaleFactor: 1, mobile: false };
      await send("Emulation.setDeviceMetricsOverride", metrics);
      await send("Page.navigate", { url: "about:blank" });
      await send("Storage.clearDataForOrigin", { origin: address, storageTypes: "all" });
      await send("Page.navigate", { url: address });
      await run(async () => {
        while (!document.querySelector(".timeline")) await new Promise(requestAnimationFrame);
      });
    },

    click: label => run(async label => {
      [...document.querySelectorAll("button")]
        .find(it => (it.ariaLabel ?? it.textContent.trim()) === label)
        .click();
      await new Promise(requestAnimationFrame);
    }, label),

    boxes: selector => run(
      all => [...document.querySelectorAll(all)].map(it => it.getBoundingClientRect().toJSON()),
      selector,
    ),

    // Saves a picture in tmp/screenshots, and gives a function from a point to its luminance.
    async picture(name, scheme, isForced) {
      await send("Emulation.setEmulatedMedia", { features: [
        { name: "prefers-color-scheme", value: scheme },
        { name: "forced-colors", value: isForced ? "active" : "none" },
      ] });
      await run(async () => {
        await new Promise(requestAnimationFrame);
        for (const animation of document.getAnimations()) animation.finish();
      });
      const { data } = await send("Page.captureScreenshot");
      mkdirSync("tmp/screenshots", { recursive: true });
      const file = `tmp/screenshots/${name}-${scheme}${isForced ? "-forced" : ""}.png`;
      writeFileSync(file, data, "base64");
      const { width, bytes } = await run(luminances, data);
      const values = Buffer.from(bytes, "base64");
      return (x, y) => values.readUInt16LE(2 * (Math.floor(y) * width + Math.floor(x))) / 65535;
    },
  };
}

export async function withPage(use) {
  const server = createServer(serve).listen(0, "127.0.0.1");
  await once(server, "listening");
  const profile = mkdtempSync(join(tmpdir(), "gait-editor-"));
  const browser = spawn(
    process.env.CHROME ?? process.env.CHROME_PATH ?? "chromium",
    ["--headless", "--no-sandbox", "--disable-gpu", "--disable-lcd-text", "--hide-scrollbars",
      "--remote-debugging-pipe", `--user-data-dir=${profile}`],
    { stdio: ["ignore", "ignore", "ignore", "pipe", "pipe"], timeout: 300_000 },
  );
  const ended = once(browser, "exit");
  const send = connect(browser);

  async function work() {
    const { targetId } = await send("Target.createTarget", { url: "about:blank" });
    const { sessionId } = await send("Target.attachToTarget", { targetId, flatten: true });
    const address = `http://127.0.0.1:${server.address().port}`;
    await use(pageOf((method, params) => send(method, params, sessionId), address));
  }

  try {
    const crash = ended.then(() => Promise.reject(new Error("Chromium stopped early")));
    await Promise.race([work(), crash]);
  } finally {
    server.close();
    if (browser.exitCode === null) send("Browser.close");
    await ended;
    rmSync(profile, { recursive: true, force: true, maxRetries: 5 });
  }
}
