#!/usr/bin/env node
// Reloads the built program in Chromium, on a light phone with an empty cache and a weak signal,
// and looks at each frame. A scene can't, since it only sees a page once that has started.
// It's skipped if there's no Chromium.
import { spawn, spawnSync } from "node:child_process";
import { randomUUID } from "node:crypto";
import { once } from "node:events";
import { writeFileSync } from "node:fs";
import { setTimeout as sleep } from "node:timers/promises";
import { inflateSync } from "node:zlib";

const { PROGRAM, URL: site, SKIP_FILE, CHROME_PATH } = process.env;
const chromium = [CHROME_PATH, "chromium", "chromium-browser", "google-chrome"].find(
  (name) => name && spawnSync(name, ["--version"]).status === 0,
);
if (!chromium) {
  writeFileSync(SKIP_FILE, "There's no Chromium.");
  process.exit(0);
}

const admin = { email: "admin@example.com", password: "a-long-password" };
const server = spawn(PROGRAM, [], {
  env: { ...process.env, DATA: "data", ADMIN_EMAIL: admin.email, ADMIN_PASSWORD: admin.password },
  stdio: "ignore",
});

// It only opens this program, and Chromium's sandbox won't start as root.
const flags = ["--headless", "--no-sandbox", "--remote-debugging-pipe", "--user-data-dir=profile"];
const browser = spawn(chromium, flags, { stdio: ["ignore", "ignore", "ignore", "pipe", "pipe"] });
process.on("exit", () => [server, browser].forEach((child) => child.kill()));
process.on("SIGTERM", () => process.exit(1));

// ## The browser

const replies = new Map();
let sessionId, unread = "", frames = [];

function send(method, params = {}) {
  const id = replies.size + 1;
  browser.stdio[3].write(`${JSON.stringify({ id, sessionId, method, params })}\0`);
  return new Promise((resolve, reject) => {
    replies.set(id, resolve);
    setTimeout(reject, 60_000, new Error(`No answer to ${method} ${JSON.stringify(params)}`));
  });
}

browser.stdio[4].setEncoding("utf8").on("data", (text) => {
  const messages = (unread + text).split("\0");
  unread = messages.pop();
  for (const { id, result, method, params } of messages.map((it) => JSON.parse(it))) {
    if (id) replies.get(id)(result);

    // The browser asks before a reload if the page is still reporting a first opening.
    if (method === "Page.javascriptDialogOpening") send("Page.handleJavaScriptDialog", { accept: true });
    if (method === "Page.screencastFrame") {
      frames.push(params.data);
      send("Page.screencastFrameAck", { sessionId: params.sessionId });
    }
  }
});

async function run(expression) {
  const reply = await send("Runtime.evaluate", {
    expression, awaitPromise: true, returnByValue: true, userGesture: true,
  });
  return reply?.result.value;
}

async function until(is_done) {
  for (const start = Date.now(); !(await is_done()); await sleep(50)) {
    if (Date.now() - start > 60_000) throw new Error(`Gave up at: ${await run("document.body?.innerText")}`);
  }
}

const shows = (words) => until(() => run(`document.body?.innerText.includes(${JSON.stringify(words)})`));

async function press(label) {
  await run(`[...document.querySelectorAll("a, button")].find(it => it.innerText.trim() == "${label}").click()`);
}

async function call(name, args) {
  const headers = { "content-type": "application/json", "idempotency-key": randomUUID() };
  const request = JSON.stringify({ method: "POST", headers, body: JSON.stringify(args) });
  const [is_ok, body] = await run(`fetch("/_calls/${name}", ${request}).then(async it => [it.ok, await it.json()])`);
  if (!is_ok) throw new Error(`${name}: ${JSON.stringify(body)}`);
  return body;
}

// A PNG's mean brightness, from 0 to 255.
function brightness(base64) {
  const png = Buffer.from(base64, "base64"), parts = [];
  for (let at = 8; at < png.length; at += png.readUInt32BE(at) + 12) {
    if (png.toString("latin1", at + 4, at + 8) === "IDAT") {
      parts.push(png.subarray(at + 8, at + 8 + png.readUInt32BE(at)));
    }
  }

  const [width, height, step] = [png.readUInt32BE(16), png.readUInt32BE(20), png[25] === 6 ? 4 : 3];
  const rows = inflateSync(Buffer.concat(parts)), size = width * step;
  let above = new Uint8Array(size), sum = 0;
  for (let y = 0; y < height; y++) {
    const filter = rows[y * (size + 1)], row = rows.subarray(y * (size + 1) + 1, (y + 1) * (size + 1));
    for (let i = 0; i < size; i++) {
      const near = [row[i - step] ?? 0, above[i], above[i - step] ?? 0], [left, up, corner] = near;
      const distance = (it) => Math.abs(left + up - corner - it);
      const nearest = near.reduce((best, it) => (distance(it) < distance(best) ? it : best));
      row[i] += [0, left, up, (left + up) >> 1, nearest][filter];
      if (i % step < 3) sum += row[i];
    }
    above = row;
  }

  return Math.round(sum / (width * height * 3));
}

function set_signal(is_weak) {
  const [latency, speed] = is_weak ? [400, 50_000] : [0, -1];
  return send("Network.emulateNetworkConditions", {
    offline: false, latency, downloadThroughput: speed, uploadThroughput: speed,
  });
}

// Expects every frame to have that look, from just before `act` until the page shows `words`.
async function expect_look(look, words, act) {
  await sleep(500);
  frames = [];
  await act();
  await shows(words);
  await sleep(500);
  const seen = frames.map(brightness);
  const is_right = seen.length > 0 && seen.every((it) => (look === "dark" ? it < 60 : it > 200));
  console.log(`${is_right ? "ok" : "FAILED"}: ${look} at “${words}”, with frames of ${seen.join(" ")}`);
  if (!is_right) process.exitCode = 1;
}

async function expect_reload(look, words) {
  await shows(words);
  await set_signal(true);
  await expect_look(look, words, async () => {
    await run("window.is_old = true");
    await send("Page.reload", { ignoreCache: true });
    await until(() => run(`!window.is_old && document.readyState == "complete"`));
  });
  await set_signal(false);
}

const visit = (path) => send("Page.navigate", { url: site + path });

// ## The theater

await until(() => fetch(`${site}/healthz`).then((it) => it.ok, () => false));
const { targetId } = await send("Target.createTarget", { url: "about:blank" });
({ sessionId } = await send("Target.attachToTarget", { targetId, flatten: true }));
await send("Page.enable");
await send("Network.enable");
await send("Network.setCacheDisabled", { cacheDisabled: true });
await send("Emulation.setDeviceMetricsOverride", { width: 390, height: 664, deviceScaleFactor: 1, mobile: true });
await send("Emulation.setEmulatedMedia", { features: [{ name: "prefers-color-scheme", value: "light" }] });
await send("Page.startScreencast", { format: "png" });

await visit("/healthz");
await call("account/sign_in", admin);
const show_id = await call("shows/add", { details: { title: "Fireworks", synopsis: "", minutes: 30 } });
const at = (minutes) => ({ act: 1, earliest: `${minutes}:00`, latest: `${minutes}:00` });
await call("cues/add_landmark", { show_id, entry: { what: "Lamp", ...at(2) } });
for (let i = 0; i < 7; i++) {
  const entry = { what: "Bang", ...at(3 + i), length: 2, kind: "bang", intensity: "strong" };
  await call("cues/add_effect", { show_id, entry });
}
const { proposal } = await call("publishing/review", { show_id });
await call("publishing/publish", { seen: proposal, note: "" });

// ## The frames

const seat = `/shows/${show_id}/follow`;
await visit(seat);

// The seat stores its steps once its script has started.
await until(() => run(`Object.keys(sessionStorage).some(key => key.includes("seat/"))`));
await press("Next warning");
await expect_reload("dark", "Warning 1 of 1");

// A page that was loaded dark doesn't stay so, even when a sign-out blanks it.
await press("Close");
await shows("What to watch for");
await set_signal(true);
await expect_look("light", "Welcome", () => press("Sign out"));
await set_signal(false);

await visit(seat);
await expect_reload("dark", "Welcome");
await call("account/sign_in", admin);

// The first frames go by the script in index.html, and the later ones by guide_address.is_seat.
for (const [look, path, words] of [
  ["dark", `${seat}/?child=nobody`, "That child isn't saved"],
  ["dark", "/shows/none/follow", "This guide isn't available"],
  ["dark", "/shows//none//follow", "This guide isn't available"],
  ["light", `${seat}/more`, "Go to the shows"],
  ["light", "/", "What's on"],
  ["light", "/shows/follow", "There's no published guide"],
  ["light", `/shows/${show_id}`, "What to watch for"],
]) {
  await visit(path);
  await expect_reload(look, words);
}

// Nor does one that was loaded light, when a sign-out in another tab blanks the seat.
await press("Follow in your seat");
await shows("Before the show");
await set_signal(true);
await expect_look("dark", "Welcome", async () => {
  await run(`window.other = open("/account"), true`);
  await until(() => run(`other.document.readyState == "complete" && other.location.pathname == "/account"`));
  await send("Page.bringToFront");

  // A press is dropped if it comes before that tab's script has started.
  await until(() => run(`
    document.querySelector(".follow")?.checkVisibility()
      ? (other.document.querySelector(".account-links button")?.click(), false)
      : true
  `));
});

await send("Page.stopScreencast");
browser.stdio[3].on("error", () => {});
browser.stdio[4].destroy();
browser.kill();
await once(browser, "exit");
process.exit();
