// Opens the built site in Chromium, for the scripts that need what test_tabs can't emulate.
import { spawn } from "node:child_process";
import { once } from "node:events";
import { existsSync, mkdtempSync, readFileSync, rmSync } from "node:fs";
import { createServer } from "node:http";
import { tmpdir } from "node:os";
import { join } from "node:path";

const flags = [
  "--headless",
  "--remote-debugging-pipe",
  "--disable-background-networking",
  "--enable-unsafe-webgpu",
  "--enable-features=Vulkan",
  "--use-vulkan=swiftshader",
  "--use-angle=swiftshader",
  "--use-webgpu-adapter=swiftshader",
  ...(process.getuid?.() === 0 ? ["--no-sandbox"] : []), // Root can't have the sandbox.
];

// This runs in the page, which then gets a frame only from `play`. That draws just its last frame,
// since the GPU is simulated.
function holdFrames() {
  const waiting = [];
  const { draw } = GPURenderPassEncoder.prototype;
  let now = 0;
  window.requestAnimationFrame = callback => waiting.push(callback);
  window.play = async seconds => {
    for (let left = seconds * 2; left > 0; left--) {
      while (waiting.length === 0) await new Promise(wake => setTimeout(wake, 10));
      GPURenderPassEncoder.prototype.draw = left === 1 ? draw : () => {};
      now += 500;
      for (const callback of waiting.splice(0)) callback(now);
      await new Promise(wake => setTimeout(wake));
    }
  };
}

function serve(request, response) {
  const file = join(process.env.SITE, request.url === "/" ? "index.html" : request.url);
  if (!existsSync(file)) return response.writeHead(404).end();
  response.setHeader("content-type", file.endsWith(".js") ? "text/javascript" : "text/html");
  response.end(readFileSync(file));
}

// Gives a function that sends a DevTools command and waits for its result.
function connect(browser) {
  const calls = [];
  let unread = "";
  browser.stdio[4].setEncoding("utf8").on("data", text => {
    const messages = (unread + text).split("\0");
    unread = messages.pop();
    for (const message of messages.map(JSON.parse)) calls[message.id]?.(message);
  });

  return (method, params, sessionId) =>
    new Promise((resolve, reject) => {
      const answer = ({ result, error }) => (error ? reject(Error(error.message)) : resolve(result));
      const id = calls.push(answer) - 1;
      browser.stdio[3].write(JSON.stringify({ id, method, params, sessionId }) + "\0");
    });
}

async function openTab(command, address, width, height) {
  const { targetId } = await command("Target.createTarget", { url: "about:blank" });
  const { sessionId } = await command("Target.attachToTarget", { targetId, flatten: true });
  const send = (method, params) => command(method, params, sessionId);

  // Calls a function in the page.
  async function run(code, ...values) {
    const expression = `(${code})(...${JSON.stringify(values)})`;
    const options = { expression, awaitPromise: true, returnByValue: true };
    const { result, exceptionDetails } = await send("Runtime.evaluate", options);
    if (exceptionDetails) throw Error(result.description);
    return result.value;
  }

  async function press(key) {
    for (const type of ["keyDown", "keyUp"]) await send("Input.dispatchKeyEvent", { type, key });
  }

  const screen = { width, height, deviceScaleFactor: 1, mobile: false };
  await send("Emulation.setDeviceMetricsOverride", screen);
  await send("Page.enable");
  await send("Page.addScriptToEvaluateOnNewDocument", { source: `(${holdFrames})()` });
  await send("Page.navigate", { url: address });
  return { send, run, press, play: seconds => run(time => play(time), seconds) };
}

export async function withPage(width, height, steps) {
  const server = createServer(serve).listen(0, "127.0.0.1");
  await once(server, "listening");
  const profile = mkdtempSync(join(tmpdir(), "pebble-"));
  const program = process.env.CHROME_PATH ?? "chromium";
  const stdio = ["ignore", "ignore", "ignore", "pipe", "pipe"];
  const browser = spawn(program, [...flags, `--user-data-dir=${profile}`], { stdio });
  const command = connect(browser);
  try {
    await steps(await openTab(command, `http://127.0.0.1:${server.address().port}`, width, height));
  } finally {
    command("Browser.close");
    await once(browser, "exit");
    server.close();
    rmSync(profile, { recursive: true, force: true, maxRetries: 10 });
  }
}
