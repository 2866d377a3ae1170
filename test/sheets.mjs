#!/usr/bin/env node
// Prints the built site for real. A page test can't, since it never starts a print or splits the
// page into sheets.
import assert from "node:assert/strict";
import { inflateSync } from "node:zlib";
import { withSite } from "./support/chromium.mjs";

// How many titles and times are on each sheet. Two bands fit across one.
const races = [
  { kilometers: 42.195, titles: [1], times: [43] },
  { kilometers: 100, titles: [2], times: [100] },
  { kilometers: 161, titles: [2, 1], times: [108, 53] },
  { kilometers: 400, titles: [2, 2, 2, 2], times: [108, 108, 108, 76] },
  { kilometers: 171, checkpoints: 11, titles: [1], times: [12] },
  { kilometers: 171, checkpoints: 12, titles: [2], times: [13] },
  { kilometers: 400, checkpoints: 100, titles: [2, 2, 2, 2, 1], times: [24, 24, 24, 24, 5] },
];

// US Letter and A4, in inches, with the printer set either way round.
const papers = [{ paperWidth: 8.5, paperHeight: 11 }, { paperWidth: 8.27, paperHeight: 11.69 }]
  .flatMap(size => [size, { ...size, landscape: true }]);

// A flat race at 5:00 a kilometer. Unlike the opening example's, its band has a second column or
// is by checkpoint.
function openRace(open, { kilometers, checkpoints }) {
  const length = Math.round(kilometers * 1e6);
  const plan = { name: "", unit: "km", length, aim: "flat_pace", goal: 1, flat_pace: 300 * 25146 };
  if (checkpoints) {
    const all = Array.from({ length: checkpoints }, (_, i) =>
      ({ name: "Aid", at: (i + 1) * 1e6, cutoff: 100 * 3600 }));
    Object.assign(plan, { checkpoints: { all }, start_time: 23 * 60, band: "by_checkpoint" });
  }
  const link = `/#plan=${Buffer.from(JSON.stringify(plan)).toString("base64url")}`;
  return open(link, ".band ol + ol, .band .stages");
}

// Chromium draws each sheet of a PDF in a stream of its own.
async function printSheets(tab, paper) {
  const { data } = await tab.send("Page.printToPDF", { ...paper, preferCSSPageSize: true });
  return [...atob(data).matchAll(/>> stream\n([^]*?)\nendstream/g)]
    .map(([, packed]) => inflateSync(Buffer.from(packed, "latin1")).toString("latin1"))
    .filter(stream => stream.includes("\nBT\n"));
}

// How many texts on each sheet have this element's font size. Each sets that, as in "/F5 14.66 Tf".
async function countTexts(tab, sheets, selector) {
  const size = await tab.run(it => getComputedStyle(document.querySelector(it)).fontSize, selector);
  return sheets.map(sheet => [...sheet.matchAll(/ ([\d.]+) Tf\n/g)]
    .filter(([, pixels]) => Math.abs(pixels - parseFloat(size)) < 0.1)
    .length);
}

async function checkThatNoBandIsCut(open) {
  for (const race of races) {
    const tab = await openRace(open, race);
    for (const paper of papers) {
      const sheets = await printSheets(tab, paper);
      const titles = await countTexts(tab, sheets, ".band .title b");
      const times = await countTexts(tab, sheets, ".band li b");
      assert.deepEqual({ ...race, paper, titles, times }, { ...race, paper });
    }
  }
}

async function pressPrint(tab) {
  const { x, y } =
    await tab.run(() => document.querySelector("button.primary").getBoundingClientRect().toJSON());
  const press = { x: x + 10, y: y + 10, button: "left", clickCount: 1 };
  await tab.send("Input.dispatchMouseEvent", { type: "mousePressed", ...press });
  await tab.send("Input.dispatchMouseEvent", { type: "mouseReleased", ...press });
}

// The finish that's on the band as each print begins, while `act` is done.
async function printedFinishes(tab, act) {
  await tab.run(() => {
    window.printed = [];
    addEventListener("beforeprint", () =>
      printed.push(document.querySelector(".band .last b")?.textContent ?? "no band"));
  });
  await act(tab);
  return tab.run(() => printed);
}

async function checkThatTheButtonPrints(open) {
  assert.deepEqual(await printedFinishes(await open("/", ".band"), pressPrint), ["1:55:00"]);
}

// The browser's own Print command, unlike the button, leaves the focus in the field.
async function checkThatATypedGoalIsPrinted(open) {
  for (const [goal, print, printed] of [
    ["2:00:00", pressPrint, ["2:00:00"]],
    ["1:30:00", pressPrint, []],
    ["2:00:00", printSheets, ["2:00:00"]],
    ["1:30:00", printSheets, ["no band"]],
  ]) {
    const tab = await open("/", ".band");
    await tab.run(() => document.querySelector("[aria-label='Goal time']").select());
    await tab.send("Input.insertText", { text: goal });
    assert.deepEqual(await printedFinishes(tab, print), printed);
  }
}

await withSite(async open => {
  await checkThatNoBandIsCut(open);
  await checkThatTheButtonPrints(open);
  await checkThatATypedGoalIsPrinted(open);
});
