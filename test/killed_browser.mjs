#!/usr/bin/env node
// Plays the built site in Chromium, and kills the browser as a force quit does. A page test can't
// do that, since what a kill loses depends on when the browser writes to its disk.
import assert from "node:assert/strict";
import { spawn } from "node:child_process";
import { once } from "node:events";
import { mkdtempSync, rmSync } from "node:fs";
import { readFile } from "node:fs/promises";
import { createServer } from "node:http";
import { tmpdir } from "node:os";
import { extname, join } from "node:path";
import { setTimeout as sleep } from "node:timers/promises";

// What an earlier release kept in localStorage: a second owlet on night 3, and the first's
// row in the book.
const olderRelease = {
  "owl": `{"seed":546572,"moves":[{"spend_night":{"ration":4,"approach":"openly"}},{"spend_night":{"ration":4,"approach":"openly"}}],"opened_pellets":[],"fingerprint":"1a22ced1574178a7","owlet":{"id":"cfa179f3-d1fa-42be-8b1b-6d2a45a687bf","nature":"steady"}}`,
  "ringing-book": `{"records":[{"owlet_id":"ea0911f4-7d91-4865-8e5a-765c3d87dec5","nature":"steady","ending":"resident"}],"has_note":false}`,
};

const types = { ".html": "text/html", ".js": "text/javascript", ".css": "text/css" };
const server = createServer(async (request, response) => {
  const path = request.url === "/" ? "/index.html" : request.url;
  response.setHeader("content-type", types[extname(path)] ?? "text/plain");
  response.end(await readFile(join(process.env.SITE, path)).catch(() => "Not here."));
}).listen(0, "127.0.0.1");
await once(server, "listening");
const origin = `http://127.0.0.1:${server.address().port}`;

// One tab, in a profile that lasts from one launch to the next.
class Browser {
  profile = mkdtempSync(join(tmpdir(), "owl-"));

  async open(path = "/") {
    const flags = ["--headless", "--remote-debugging-pipe", "--force-prefers-reduced-motion"];
    if (process.env.STET_NO_BROWSER_SANDBOX || process.getuid() === 0) flags.push("--no-sandbox");
    this.process = spawn(
      process.env.CHROME ?? process.env.CHROME_PATH ?? "chromium",
      [...flags, `--user-data-dir=${this.profile}`],
      // It gets a process group of its own, so that one signal kills all of it.
      { detached: true, stdio: ["ignore", "ignore", "ignore", "pipe", "pipe"] },
    );
    this.exit = once(this.process, "exit");
    this.waiting = [];
    let unread = "";
    this.process.stdio[4].setEncoding("utf8").on("error", () => {}).on("data", text => {
      const messages = (unread + text).split("\0");
      unread = messages.pop();
      for (const message of messages.map(JSON.parse)) this.waiting[message.id]?.(message.result);
    });

    const { targetId } = await this.send("Target.createTarget", { url: origin + path });
    this.tab = (await this.send("Target.attachToTarget", { targetId, flatten: true })).sessionId;
    await this.until(`document.body?.innerText`);
  }

  send(method, params, sessionId) {
    return new Promise(resolve => {
      const id = this.waiting.push(resolve) - 1;
      this.process.stdio[3].write(JSON.stringify({ id, method, params, sessionId }) + "\0");
    });
  }

  async run(expression) {
    return (await this.send("Runtime.evaluate", { expression }, this.tab))?.result.value;
  }

  async until(condition) {
    for (let tries = 0; tries < 200; tries++) {
      if (await this.run(`Boolean(${condition})`)) return;
      await sleep(100);
    }
    assert.fail(`never true: ${condition}\n${await this.run("document.body.innerText")}`);
  }

  async press(label) {
    const button = `[...document.querySelectorAll("button")].find(it => it.innerText === "${label}")`;
    await this.until(button);
    await this.run(`${button}.click()`);

    // The page takes no move for a moment after the last.
    await sleep(500);
  }

  title() {
    return this.run(`document.querySelector(".panel h2").innerText`);
  }

  // The panel's heading and the number of rows in the book, with no note of anything lost.
  async expect(title, rows) {
    await this.until(`document.querySelector(".panel h2").innerText === "${title}"`);
    await this.press("Ringing book");
    await this.until(`document.querySelector(".book")`);
    assert.equal(await this.run(`document.querySelectorAll(".book tbody td").length`), 4 * rows);
    await this.press("Close");
    assert.equal(await this.run(`document.querySelectorAll(".lost-season, .lost-book").length`), 0);
    assert.equal(await this.title(), title);
  }

  async kill() {
    if (this.process.exitCode === null && this.process.signalCode === null) {
      process.kill(-this.process.pid, "SIGKILL");
    }
    await this.exit;
  }

  // With the wait after the last press, that press is then two seconds old.
  async killAndOpen() {
    await sleep(1500);
    await this.kill();
    await this.open();
  }
}

// Kills the browser after each kind of thing that's saved: nights, an ending with its row, and a new
// owlet.
async function playOn(browser, rows) {
  for (let presses = 0; presses < 3; presses++) await browser.press("Keep this up");
  const night = await browser.title();
  await browser.killAndOpen();
  await browser.expect(night, rows);

  while ((await browser.title()) !== "Winter") await browser.press("Keep this up");
  await browser.press("Wait for spring");

  // What has been put back has to outlast a second kill too.
  for (let kills = 0; kills < 2; kills++) {
    await browser.killAndOpen();
    await browser.expect("She's staying", rows + 1);
  }

  await browser.press("Take in another owlet");
  await browser.press("Yes, start over");
  await browser.killAndOpen();
  await browser.expect("Night 1 of 40", rows + 1);
}

async function inNewProfile(browser) {
  await browser.open();
  await browser.press("Take her in");
  await playOn(browser, 0);
}

async function afterOlderRelease(browser) {
  await browser.open("/blank.txt");
  await browser.run(`Object.assign(localStorage, ${JSON.stringify(olderRelease)})`);
  browser.send("Browser.close");
  await browser.exit;

  await browser.open();
  await browser.until(`document.querySelector(".panel h2").innerText === "Night 3 of 40"`);
  await playOn(browser, 1);
}

for (const scenario of [inNewProfile, afterOlderRelease]) {
  const browser = new Browser();
  try {
    await Promise.race([
      scenario(browser),
      sleep(180_000, null, { ref: false }).then(() => assert.fail("it took over three minutes")),
    ]);
    console.log(`${scenario.name}: nothing was lost`);
  } finally {
    await browser.kill();
    rmSync(browser.profile, { recursive: true, force: true, maxRetries: 5 });
  }
}

server.close();
