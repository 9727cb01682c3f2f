#!/usr/bin/env node
// When the browser refuses to read the saved entries, the page has to say so, and not just show an
// empty tally. Nor may it add a backup, since it can't tell what was removed, or rename a language,
// since the entries would keep the old name. A page test can't make it refuse, so this opens the
// built site in Chromium.
import { spawn } from "node:child_process";
import { once } from "node:events";
import { existsSync, mkdtempSync, readFileSync, rmSync } from "node:fs";
import { createServer } from "node:http";
import { tmpdir } from "node:os";
import { extname, join } from "node:path";

const refusals = {
  "the database won't open": "IDBFactory.prototype.open = refuse",
  "the page may not use a database": `Object.defineProperty(window, "indexedDB", { get: refuse })`,
  "the database opens, but can't be read": "IDBDatabase.prototype.transaction = refuse",
};

const backup = {
  branch: { languages: [], staff: [], quiet_days: [] },
  visits: { a: { date: "2020-01-06", minute: 600, language: "Tamil", was_helped: true } },
};

// This runs before the page. It leaves the example, adds a backup, renames a language, and reports
// what showed.
const visitor = (refusal) => `
  const refuse = () => { throw new DOMException("refused", "UnknownError") };
  ${refusal};
  const timer = setInterval(() => {
    const leave = document.querySelector(".example button");
    if (leave) return leave.click();
    const field = document.querySelector("input[type=file]");
    if (!field) return;
    if (!document.querySelector(".records .stack > p[role=status]").innerText) {
      const chosen = new DataTransfer();
      chosen.items.add(new File([${JSON.stringify(JSON.stringify(backup))}], "backup.json"));
      field.files = chosen.files;
      return field.dispatchEvent(new Event("change", { bubbles: true }));
    }
    clearInterval(timer);
    rename(document.querySelector("main").innerText);
  }, 100);

  async function shown(selector) {
    while (!document.querySelector(selector)) await new Promise((done) => setTimeout(done, 100));
    return document.querySelector(selector);
  }

  async function rename(records) {
    [...document.querySelectorAll("[role=tab]")].find((tab) => tab.innerText === "Roster").click();
    for (const [selector, value] of [["form select", "Tamil"], ["form input", "Tamizh"]]) {
      const field = await shown(selector);
      field.value = value;
      for (const name of ["input", "change"]) field.dispatchEvent(new Event(name, { bubbles: true }));
    }
    (await shown("form button:enabled")).click();
    const answer = await shown("form .alert, .toast");
    fetch("/seen", { method: "POST", body: records + answer.innerText });
  }`;

const types = { ".html": "text/html", ".js": "text/javascript", ".css": "text/css" };

async function screenWith(refusal) {
  const seen = Promise.withResolvers();
  const server = createServer(async (request, response) => {
    const path = request.url.split("?")[0].replace(/^\/$/, "/index.html");
    const file = join(process.env.SITE, path);
    response.setHeader("content-type", types[extname(path)] ?? "text/plain");
    if (path === "/seen") seen.resolve((await request.toArray()).join(""));
    if (path === "/visitor.js") return response.end(visitor(refusal));
    if (!existsSync(file)) return response.writeHead(404).end();
    const text = readFileSync(file, "utf8");
    const first = `<head><script src="/visitor.js"></script>`;
    response.end(path === "/index.html" ? text.replace("<head>", first) : text);
  });

  await once(server.listen(0, "127.0.0.1"), "listening");
  const profile = mkdtempSync(join(tmpdir(), "counter-"));
  const browser = spawn(
    process.env.CHROME_PATH ?? process.env.CHROME ?? "chromium",
    [
      "--headless",
      "--no-sandbox",
      `--user-data-dir=${profile}`,
      `http://127.0.0.1:${server.address().port}/?screen=records`,
    ],
    { stdio: "ignore", detached: true },
  );

  const timer = setTimeout(seen.resolve, 120_000, "nothing within two minutes");
  const screen = await seen.promise;
  clearTimeout(timer);

  // The whole group has to stop, or Chromium's helpers go on writing to the profile.
  process.kill(-browser.pid, "SIGKILL");
  await once(browser, "exit");
  server.close().closeAllConnections();
  rmSync(profile, { recursive: true, force: true, maxRetries: 10 });
  return screen;
}

for (const [name, refusal] of Object.entries(refusals)) {
  const screen = await screenWith(refusal);
  for (const wanted of [
    "couldn't be read",
    "nothing was added",
    "There are no entries yet.",
    "wouldn't read the entries, so nothing was renamed",
  ]) {
    if (screen.includes(wanted)) continue;
    console.error(`When ${name}, the page doesn't say "${wanted}". It shows: ${screen}`);
    process.exitCode = 1;
  }
}
