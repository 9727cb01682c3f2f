// What a person can do and see. This runs in the page, ahead of the page's own script.
export function visitor() {
  const all = (selector) => [...document.querySelectorAll(selector)];
  const text = (selector) => all(selector).map((found) => found.innerText).join("\n");

  async function until(condition, limit = Infinity) {
    const end = performance.now() + limit;
    while (!condition() && performance.now() < end) {
      await new Promise((done) => setTimeout(done, 50));
    }

    return condition();
  }

  const shown = (selector) => until(() => all(selector)[0]);
  const button = (label) => all("button:enabled").find((it) => it.innerText.trim() === label);

  async function click(...labels) {
    for (const label of labels) (await until(() => button(label))).click();
  }

  async function fill(selector, values) {
    const field = Object.assign(await shown(selector), values);
    for (const name of ["input", "change"]) field.dispatchEvent(new Event(name, { bubbles: true }));
  }

  async function addBackup(backup) {
    const chosen = new DataTransfer();
    chosen.items.add(new File([JSON.stringify(backup)], "backup.json"));
    await fill("input[type=file]", { files: chosen.files });
    await until(() => text(".records .stack > p[role=status]"));
  }

  // The page has the browser ask before it's left, for as long as anything is unsaved.
  const saved = () => until(() => dispatchEvent(new Event("beforeunload", { cancelable: true })));

  // Gives the question that's asked, if any, and the text of each file that comes.
  async function download(kind, answer) {
    const files = [];
    URL.createObjectURL = (file) => (files.push(file.text()), "blob:none");
    HTMLAnchorElement.prototype.click = () => {};
    await click(`Download a ${kind}`);
    await until(() => files.length > 0 || text("dialog"));
    const question = text("dialog");
    if (question) await click(answer);
    await until(() => !text("dialog") && (files.length > 0 || answer === "Cancel"));
    return { question, files: await Promise.all(files) };
  }

  // Gives what the page then says.
  async function erase() {
    await click("Erase everything", "Erase");
    await until(() => text(".toast").includes("erase"), 30_000);
    return text(".toast");
  }

  function refuse() {
    throw new DOMException("refused", "UnknownError");
  }

  return { text, until, shown, click, fill, addBackup, saved, download, erase, refuse };
}
