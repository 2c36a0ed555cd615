#!/usr/bin/env node
// When its graphics restart, the browser gives each canvas back blank, and with its pen reset.
import assert from "node:assert/strict";
import { withTab } from "./support/chromium.mjs";

const gold = "255,210,63", paper = "11,10,20";
const rig = { mounts: [{ number: 1, camera: { scale: 0.5 } }] };
const pinkDot = { ink: "pink", width: 80, points: [{ x: 0, y: 400 }] };
const stored = { scene: { rig }, recent: { drawings: [{ rig, marks: [pinkDot] }] } };

// These have Chromium draw canvases on a GPU, which is itself drawn in software.
const gpuFlags = [
  "--use-angle=swiftshader", "--enable-unsafe-swiftshader", "--ignore-gpu-blocklist",
  "--enable-gpu-rasterization", "--enable-gpu",
];

// These two read copies, since Chromium takes a canvas off the GPU if it's read often.
function colorsAt(tab, places) {
  return tab.run(all => all.map(([x, y]) => {
    const page = document.querySelector("#page"), pen = new OffscreenCanvas(1, 1).getContext("2d");
    pen.drawImage(page, ...[x, y].map(at => -Math.floor((at + 500) * page.width / 1000)));
    return pen.getImageData(0, 0, 1, 1).data.slice(0, 3).join();
  }), places);
}

// For each canvas that matches, how much of it has ink, and a digest of all its pixels.
function pictures(tab, selector) {
  return tab.run(wanted => [...document.querySelectorAll(wanted)].map(canvas => {
    const pen = new OffscreenCanvas(canvas.width, canvas.height).getContext("2d");
    pen.drawImage(canvas, 0, 0);
    const bytes = pen.getImageData(0, 0, canvas.width, canvas.height).data;
    const inked = new Uint32Array(bytes.buffer).filter(pixel => pixel && pixel !== 0xff140a0b).length;
    return { inked, digest: bytes.reduce((sum, byte) => (sum * 31 + byte) | 0, 0) };
  }), selector);
}

async function openWithGoldDot(tab) {
  await tab.open(stored);
  for (const button of ["Bold", "Gold ink"]) await tab.click(button);
  await tab.drag([[400, 0]]);
  await tab.settle();

  // The thumbnails take 36 frames to grow.
  await tab.frames(40);
}

await withTab({ flags: gpuFlags }, async tab => {
  await openWithGoldDot(tab);
  const thumbnails = await pictures(tab, ".gallery canvas");
  await tab.run(() => {
    document.querySelector("#page").addEventListener("contextrestored", () => window.isBack = true);
  });
  await tab.sendToBrowser("Browser.crashGpuProcess");
  await tab.until("the browser to give the page back", () => tab.run(() => window.isBack));
  await tab.frames(60);
  await tab.settle();
  assert.deepEqual(await colorsAt(tab, [[400, 0], [200, 0]]), [gold, gold]);

  // The browser may not draw them in just the same way as before.
  const regrown = await pictures(tab, ".gallery canvas");
  assert.equal(regrown.length, 10);
  assert.deepEqual(regrown.filter(({ inked }, i) => Math.abs(inked / thumbnails[i].inked - 1) > 0.1), []);

  const settled = await pictures(tab, "#page");
  await tab.click("Replay");
  await tab.settle();
  assert.deepEqual(await pictures(tab, "#page"), settled);

  await tab.drag([[0, -400]]);
  await tab.frames(2);
  assert.deepEqual(await colorsAt(tab, [[0, -400]]), [gold]);
  for (const _ of [1, 2]) await tab.click("Undo");
  await tab.settle();
  assert.deepEqual(await colorsAt(tab, [[400, 0], [0, -400]]), [paper, paper]);
});
