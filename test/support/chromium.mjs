// Serves the built site on the loopback address, and opens it in Chromium.
import assert from "node:assert/strict";
import { spawn } from "node:child_process";
import { once } from "node:events";
import { existsSync, mkdtempSync, readFileSync, rmSync } from "node:fs";
import { createServer } from "node:http";
import { tmpdir } from "node:os";
import { extname, join } from "node:path";
import { visitor } from "./visitor.mjs";

const types = { ".html": "text/html", ".js": "text/javascript", ".css": "text/css" };

// Opens Records in a new browser, once for each of the `openings`, and gives what each returned.
// An opening is a function that runs in the page, followed by its arguments after the visitor.
export async function inChromium(...openings) {
  const seen = [];
  const finished = Promise.withResolvers();
  const source = (value) => (typeof value === "function" ? `${value}` : JSON.stringify(value));
  const script = ([steps, ...values]) => `
    window.visitor = (${visitor})();
    if (window === top) (${steps})(visitor, ${values.map(source)})
      .then((seen) => fetch("/seen", { method: "POST", body: JSON.stringify(seen ?? null) }))
      .then(() => location.replace("/?screen=records"))`;

  const server = createServer(async (request, response) => {
    const path = request.url.split("?")[0].replace(/^\/$/, "/index.html");
    const file = join(process.env.SITE, path);
    response.setHeader("content-type", types[extname(path)] ?? "text/plain");
    response.setHeader("cache-control", "no-store");
    if (path === "/seen") {
      seen.push(JSON.parse(Buffer.concat(await request.toArray())));
      return seen.length < openings.length ? response.end() : finished.resolve();
    }

    if (path === "/visitor.js") return response.end(script(openings[seen.length]));
    if (!existsSync(file)) return response.writeHead(404).end();
    const text = readFileSync(file, "utf8");
    const first = `<head><script src="/visitor.js"></script>`;
    response.end(path === "/index.html" ? text.replace("<head>", first) : text);
  });

  await once(server.listen(0, "127.0.0.1"), "listening");
  const profile = mkdtempSync(join(tmpdir(), "counter-"));
  const browser = spawn(
    process.env.CHROME_PATH ?? process.env.CHROME ?? "chromium",
    [
      "--headless",
      "--no-sandbox",
      `--user-data-dir=${profile}`,
      `http://127.0.0.1:${server.address().port}/?screen=records`,
    ],
    { stdio: "ignore", detached: true },
  );

  const timer = setTimeout(finished.resolve, 120_000);
  await finished.promise;
  clearTimeout(timer);

  // The whole group has to stop, or Chromium's helpers go on writing to the profile.
  process.kill(-browser.pid, "SIGKILL");
  await once(browser, "exit");
  server.close().closeAllConnections();
  rmSync(profile, { recursive: true, force: true, maxRetries: 10 });
  assert.equal(seen.length, openings.length, "an opening didn't end within two minutes");
  return seen;
}

export async function check(name, test) {
  await test().catch((error) => {
    console.error(`When ${name}: ${error.message}`);
    process.exitCode = 1;
  });
}
