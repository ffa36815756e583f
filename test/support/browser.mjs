// Serves the built site on the loopback address, and opens it in Chromium.
import { spawn } from "node:child_process";
import { once } from "node:events";
import { mkdtemp, readFile, rm } from "node:fs/promises";
import { createServer } from "node:http";
import { tmpdir } from "node:os";
import { extname, join } from "node:path";

const types = { ".html": "text/html", ".js": "text/javascript", ".css": "text/css" };
const timeLimit = 240_000;

async function serve(folder) {
  const server = createServer(async (request, response) => {
    const { pathname } = new URL(request.url, "http://127.0.0.1");
    const file = join(folder, pathname === "/" ? "index.html" : pathname);
    const body = await readFile(file).catch(() => null);
    response.writeHead(body ? 200 : 404, { "content-type": types[extname(file)] ?? "text/plain" });
    response.end(body);
  });
  await once(server.listen(0, "127.0.0.1"), "listening");
  return server;
}

// Returns a function that sends one DevTools command, and waits for its result.
function connect(chromium) {
  const waiting = new Map();
  let lastId = 0;
  let unread = "";
  chromium.stdio[4].setEncoding("utf8").on("data", (chunk) => {
    const messages = (unread + chunk).split("\0");
    unread = messages.pop();
    for (const reply of messages.map((text) => JSON.parse(text))) waiting.get(reply.id)?.(reply);
  });
  chromium.on("exit", () => waiting.forEach((answer) => answer({ error: "Chromium stopped" })));

  return async (method, params, sessionId) => {
    const id = ++lastId;
    chromium.stdio[3].write(JSON.stringify({ id, method, params, sessionId }) + "\0");
    const { result, error } = await new Promise((answer) => waiting.set(id, answer));
    const fault = error ?? result.exceptionDetails?.exception;
    if (fault) throw new Error(`${method}: ${JSON.stringify(fault)}`);
    return result;
  };
}

// `steps` gets `send`, for a DevTools command, and `run`, which calls a function inside the page.
export async function withPage(steps) {
  const { SITE, CHROME, CHROME_PATH, STET_NO_BROWSER_SANDBOX } = process.env;
  const server = await serve(SITE);
  const profile = await mkdtemp(join(tmpdir(), "bunk-"));
  const flags = ["--headless", "--remote-debugging-pipe", "--disable-background-networking"];
  if (STET_NO_BROWSER_SANDBOX === "1") flags.push("--no-sandbox");
  const chromium = spawn(
    CHROME || CHROME_PATH || "chromium",
    [...flags, "--window-size=1280,1100", `--user-data-dir=${profile}`],
    { stdio: ["ignore", "ignore", "ignore", "pipe", "pipe"], timeout: timeLimit },
  );
  const exited = once(chromium, "exit");
  try {
    const command = connect(chromium);
    const { targetId } = await command("Target.createTarget", { url: "about:blank" });
    const { sessionId } = await command("Target.attachToTarget", { targetId, flatten: true });
    const send = (method, params) => command(method, params, sessionId);
    const run = async (action, ...values) => {
      const expression = `(${action})(...${JSON.stringify(values)})`;
      const options = { expression, awaitPromise: true, returnByValue: true };
      return (await send("Runtime.evaluate", options)).result.value;
    };
    await send("Page.navigate", { url: `http://127.0.0.1:${server.address().port}/` });
    await steps({ send, run });
  } finally {
    chromium.kill();
    await exited;
    server.close();
    await rm(profile, { recursive: true, force: true, maxRetries: 10 });
  }
}
