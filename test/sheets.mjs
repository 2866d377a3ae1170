#!/usr/bin/env node
// Prints the built site to a PDF, and checks that no band is cut in two by the end of a sheet. A
// page test can't see that, since it never splits the page into sheets.
import assert from "node:assert/strict";
import { execFile } from "node:child_process";
import { once } from "node:events";
import { existsSync, mkdtempSync, readFileSync, rmSync, writeFileSync } from "node:fs";
import { createServer } from "node:http";
import { tmpdir } from "node:os";
import { delimiter, extname, join } from "node:path";
import { promisify } from "node:util";
import { inflateSync } from "node:zlib";

// How many titles and times are on each sheet. Two bands fit across one.
const races = [
  { kilometers: 42.195, titles: [1], times: [43] },
  { kilometers: 100, titles: [2], times: [100] },
  { kilometers: 161, titles: [2, 1], times: [108, 53] },
  { kilometers: 400, titles: [2, 2, 2, 2], times: [108, 108, 108, 76] },
];

// They're told apart by their font sizes in wristband.css.
const titlePoints = 14;
const timePoints = 11;

const types = { ".html": "text/html", ".css": "text/css", ".js": "text/javascript" };

function serveSite(request, response) {
  const path = new URL(request.url, "http://127.0.0.1").pathname;
  const file = join(process.env.SITE, path === "/" ? "index.html" : path);
  if (!existsSync(file)) return response.writeHead(404).end();
  response.writeHead(200, { "content-type": types[extname(file)] ?? "application/octet-stream" });
  response.end(readFileSync(file));
}

function findChromium() {
  const onPath = ["chromium", "chromium-browser", "google-chrome", "chrome-headless-shell"]
    .flatMap(name => process.env.PATH.split(delimiter).map(folder => join(folder, name)));
  return process.env.CHROME ?? process.env.CHROME_PATH ?? onPath.find(existsSync);
}

// A flat race at 5:00 a kilometer.
function linkTo(kilometers) {
  const length = Math.round(kilometers * 1e6);
  const plan = { name: "", unit: "km", length, aim: "flat_pace", goal: 1, flat_pace: 300 * 25146 };
  return `/#plan=${Buffer.from(JSON.stringify(plan)).toString("base64url")}`;
}

// Chromium draws each sheet in a stream of its own.
function sheetsOf(pdf) {
  const streams = pdf.toString("latin1").matchAll(/>> stream\n([^]*?)\nendstream/g);
  return [...streams]
    .map(([, packed]) => inflateSync(Buffer.from(packed, "latin1")).toString("latin1"))
    .filter(stream => stream.includes("\nBT\n"));
}

// Each text sets its font, with a size in pixels, as in "/F5 14.66 Tf".
function countTexts(sheet, points) {
  return [...sheet.matchAll(/ ([\d.]+) Tf\n/g)]
    .filter(([, pixels]) => Math.abs(pixels * 72 / 96 - points) < 0.1)
    .length;
}

const chromium = findChromium();
if (!chromium) {
  writeFileSync(process.env.SKIP_FILE, "Chromium wasn't found.");
  process.exit(0);
}

const folder = mkdtempSync(join(tmpdir(), "sheets-"));
const server = createServer(serveSite).listen(0, "127.0.0.1");
await once(server, "listening");
try {
  for (const race of races) {
    const { kilometers } = race;
    const pdf = join(folder, `${kilometers}.pdf`);
    await promisify(execFile)(chromium, [
      "--headless", "--no-sandbox", "--no-pdf-header-footer", "--virtual-time-budget=5000",
      `--user-data-dir=${join(folder, `profile-${kilometers}`)}`, `--print-to-pdf=${pdf}`,
      `http://127.0.0.1:${server.address().port}${linkTo(kilometers)}`,
    ], { timeout: 60_000 });
    const sheets = sheetsOf(readFileSync(pdf));
    assert.deepEqual({
      kilometers,
      titles: sheets.map(sheet => countTexts(sheet, titlePoints)),
      times: sheets.map(sheet => countTexts(sheet, timePoints)),
    }, race);
  }
} finally {
  server.close();
  rmSync(folder, { recursive: true, force: true, maxRetries: 5 });
}
