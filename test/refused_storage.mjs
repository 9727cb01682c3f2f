#!/usr/bin/env node
// When the browser refuses to read the saved entries, the page has to say so, and not just show an
// empty tally. Nor may it add a backup, since it can't tell what was removed, or rename a language,
// since the entries would keep the old name. It mustn't pass off an erase or a download as whole,
// either. A page test can't make it refuse, so this opens the built site in Chromium.
import assert from "node:assert/strict";
import { check, inChromium } from "./support/chromium.mjs";

// Each takes the visitor.
const readRefusals = {
  "the database won't open": ({ refuse }) => (IDBFactory.prototype.open = refuse),
  "the page may not use a database": ({ refuse }) =>
    Object.defineProperty(window, "indexedDB", { get: refuse }),
  "the database opens, but can't be read": ({ refuse }) =>
    (IDBDatabase.prototype.transaction = refuse),
};

// These begin once the page has read the entries.
const lateRefusals = {
  "the database stops answering": readRefusals["the database opens, but can't be read"],
  "the database won't begin a write": ({ refuse }) => {
    const { transaction } = IDBDatabase.prototype;
    IDBDatabase.prototype.transaction = function (stores, mode, options) {
      return mode === "readwrite" ? refuse() : transaction.call(this, stores, mode, options);
    };
  },
  "the database gives up on a write": () => {
    const { delete: remove } = IDBObjectStore.prototype;
    IDBObjectStore.prototype.delete = function (key) {
      const request = remove.call(this, key);
      request.addEventListener("success", () => this.transaction.abort());
      return request;
    };
  },
};

function teller(name, languages, shifts) {
  const hours = (day) => shifts[day] && { from: shifts[day][0] * 60, to: shifts[day][1] * 60 };
  return { id: name, name, languages, week: [0, 1, 2, 3, 4, 5, 6].map((day) => hours(day) ?? null) };
}

// Ravi covers a Tamil visit on each of four Tuesdays, which are past by the real clock.
const tuesdays = ["2021-02-02", "2021-02-09", "2021-02-16", "2021-02-23"];
const backup = {
  branch: {
    languages: [],
    staff: [
      teller("Mei", ["Cantonese", "Mandarin"], { 0: [9, 17], 1: [13, 17] }),
      teller("Ravi", ["Tamil"], { 1: [9, 13], 4: [9, 15] }),
    ],
    quiet_days: [],
  },
  visits: Object.fromEntries(
    tuesdays.map((date) => [date, { date, minute: 600, language: "Tamil", was_helped: false }]),
  ),
};

async function startTally(page, backup) {
  await page.click("Start your own tally", "Records");
  await page.addBackup(backup);
  await page.saved();
}

async function readTally(page) {
  const { files } = await page.download("spreadsheet");
  await page.click("Roster");
  await page.shown(".chip");
  const rows = files[0].replaceAll('"', "").trim().split("\r\n").slice(1);
  return { staff: page.text(".who button"), rows };
}

const wholeTally = {
  staff: "Mei\nRavi",
  rows: tuesdays.map((date) => `${date},10:00:00,Tamil,,no,yes`),
};

async function addAndRename(page, refusal, backup) {
  refusal(page);
  await page.click("Start your own tally", "Records");
  await page.addBackup(backup);
  const records = page.text("main");
  await page.click("Roster");
  await page.fill("form select", { value: "Tamil" });
  await page.fill("form input", { value: "Tamizh" });
  await page.click("Rename");
  return records + (await page.shown("form .alert, .toast")).innerText;
}

for (const [name, refusal] of Object.entries(readRefusals)) {
  await check(name, async () => {
    const [screen] = await inChromium([addAndRename, refusal, backup]);
    assert.match(screen, /couldn't be read/);
    assert.match(screen, /nothing was added/);
    assert.match(screen, /There are no entries yet\./);
    assert.match(screen, /wouldn't read the entries, so nothing was renamed/);
  });
}

async function downloadAndErase(page, refusal) {
  refusal(page);
  const downloads = [];
  for (const kind of ["backup", "spreadsheet"]) {
    for (const answer of ["Cancel", "Download it"]) downloads.push(await page.download(kind, answer));
  }

  return { downloads, notice: await page.erase() };
}

for (const [name, refusal] of Object.entries(readRefusals)) {
  await check(name, async () => {
    const [, { downloads, notice }, later] = await inChromium(
      [startTally, backup],
      [downloadAndErase, refusal],
      [readTally],
    );
    assert.deepEqual(later, wholeTally);
    assert.match(notice, /nothing was erased/);
    for (const { question } of downloads) assert.match(question, /lack the entries that can't be read/);
    assert.deepEqual(downloads.map(({ files }) => files.length), [0, 1, 0, 1]);
  });
}

async function eraseAfterReading(page, refusal) {
  await page.until(() => page.text("tbody").includes("Tamil"));
  refusal(page);
  const notice = await page.erase();
  return { notice, shown: page.text("tbody").split("Tamil").length - 1 };
}

for (const [name, refusal] of Object.entries(lateRefusals)) {
  await check(name, async () => {
    const [, { notice, shown }, later] = await inChromium(
      [startTally, backup],
      [eraseAfterReading, refusal],
      [readTally],
    );
    assert.match(notice, /nothing was erased|The erase failed/);
    assert.equal(shown, 4);
    assert.deepEqual(later, wholeTally);
  });
}

await check("the browser won't save the roster", async () => {
  const refusal = ({ refuse }) => (Storage.prototype.setItem = refuse);
  const [, { notice }] = await inChromium([startTally, backup], [eraseAfterReading, refusal]);
  assert.match(notice, /The entries were erased, but this browser wouldn't erase the roster/);
});

// A frame stands for another tab, whose entry this one misses, as it would if it were frozen.
async function missAnEntry(page) {
  const { BroadcastChannel: Channel } = window;
  window.BroadcastChannel = function () {
    return new Channel("nobody");
  };
  addEventListener("storage", (event) => event.stopImmediatePropagation());
  await page.shown(".records");

  const frame = Object.assign(document.createElement("iframe"), { src: "/?screen=counter" });
  document.body.append(frame);
  const other = await page.until(() => frame.contentWindow.visitor);
  await other.click("Urdu", "Nobody could");
  await other.saved();
  frame.remove();
  return !page.text(".records").includes("Urdu");
}

async function eraseUnheard(page, missAnEntry) {
  const wasMissed = await missAnEntry(page);
  await page.click("Erase everything", "Erase", "Roster");
  await page.until(() => page.text("main").includes("Nobody yet."));
  await page.saved();
  return wasMissed;
}

await check("an erase hasn't heard of another tab's entry", async () => {
  const [, wasMissed, later] = await inChromium(
    [startTally, backup],
    [eraseUnheard, missAnEntry],
    [readTally],
  );
  assert.ok(wasMissed);
  assert.deepEqual(later, { staff: "", rows: [] });
});

async function restoreUnheard(page, missAnEntry) {
  const wasMissed = await missAnEntry(page);
  await page.addBackup({ branch: { languages: ["Dari"], staff: [], quiet_days: [] }, visits: {} });
  await page.click("Counter");
  await page.shown("#tiles");
  return { wasMissed, buttons: page.text("#tiles b").split("\n").length };
}

await check("a restore hasn't heard of another tab's entry", async () => {
  const [, seen] = await inChromium(
    [startTally, { branch: { languages: [], staff: [], quiet_days: [] }, visits: {} }],
    [restoreUnheard, missAnEntry],
  );
  assert.deepEqual(seen, { wasMissed: true, buttons: 13 });
});
