#!/usr/bin/env node
// When its graphics restart, the browser gives each canvas back blank, and with its pen reset.
import assert from "node:assert/strict";
import { withTab } from "./support/chromium.mjs";

const gold = "255,210,63", paper = "11,10,20";
const rig = { mounts: [{ number: 1, camera: { scale: 0.5 } }] };
const pinkDot = { ink: "pink", width: 80, points: [{ x: 0, y: 400 }] };
const stored = { scene: { rig }, recent: { drawings: [{ rig, marks: [pinkDot] }] } };

// These have Chromium draw canvases on a GPU, which is itself drawn in software.
const gpuFlags = [
  "--use-angle=swiftshader", "--enable-unsafe-swiftshader", "--ignore-gpu-blocklist",
  "--enable-gpu-rasterization", "--enable-gpu",
];

// These two read copies, since Chromium takes a canvas off the GPU if it's read often.
function colorsAt(tab, places) {
  return tab.run(all => all.map(([x, y]) => {
    const page = document.querySelector("#page"), pen = new OffscreenCanvas(1, 1).getContext("2d");
    pen.drawImage(page, ...[x, y].map(at => -Math.floor((at + 500) * page.width / 1000)));
    return pen.getImageData(0, 0, 1, 1).data.slice(0, 3).join();
  }), places);
}

// For each canvas that matches, how much of it has ink, and a digest of all its pixels.
function pictures(tab, selector) {
  return tab.run(wanted => [...document.querySelectorAll(wanted)].map(canvas => {
    const pen = new OffscreenCanvas(canvas.width, canvas.height).getContext("2d");
    pen.drawImage(canvas, 0, 0);
    const bytes = pen.getImageData(0, 0, canvas.width, canvas.height).data;
    const inked = new Uint32Array(bytes.buffer).filter(pixel => pixel && pixel !== 0xff140a0b).length;
    return { inked, digest: bytes.reduce((sum, byte) => (sum * 31 + byte) | 0, 0) };
  }), selector);
}

async function openWithGoldDot(tab) {
  await tab.open(stored);
  for (const button of ["Bold", "Gold ink"]) await tab.click(button);
  await tab.drag([[400, 0]]);
  await tab.settle();

  // The thumbnails take 36 frames to grow.
  await tab.frames(40);
}

await withTab({ flags: gpuFlags }, async tab => {
  await openWithGoldDot(tab);
  const thumbnails = await pictures(tab, ".gallery canvas");
  await tab.run(() => {
    document.querySelector("#page").addEventListener("contextrestored", () => window.isBack = true);
  });
  await tab.sendToBrowser("Browser.crashGpuProcess");
  await tab.until("the browser to give the page back", () => tab.run(() => window.isBack));

  // The browser may not draw the thumbnails in just the same way as before.
  assert.equal(thumbnails.length, 10);
  await tab.until("the thumbnails", async () => (await pictures(tab, ".gallery canvas"))
    .every(({ inked }, i) => Math.abs(inked / thumbnails[i].inked - 1) < 0.1));
  await tab.settle();
  assert.deepEqual(await colorsAt(tab, [[400, 0], [200, 0]]), [gold, gold]);

  const settled = await pictures(tab, "#page");
  await tab.click("Replay");
  await tab.settle();
  assert.deepEqual(await pictures(tab, "#page"), settled);

  await tab.drag([[0, -400]]);
  await tab.frames(2);
  assert.deepEqual(await colorsAt(tab, [[0, -400]]), [gold]);
  for (const _ of [1, 2]) await tab.click("Undo");
  await tab.settle();
  assert.deepEqual(await colorsAt(tab, [[400, 0], [0, -400]]), [paper, paper]);
});

// Does to the page's canvases what a browser would, whether or not they're in the document. It
// takes those that pass the test, which is given each canvas and its place among those as large.
async function loseAndRestore(tab, isLost) {
  const count = await tab.run(test => {
    const lost = [...pens].filter(({ canvas }, _, all) => (0, eval)(test)(
      canvas,
      all.map(pen => pen.canvas).filter(other => other.width === canvas.width).indexOf(canvas),
    ));
    for (const pen of lost) {
      pen.canvas.dispatchEvent(new Event("contextlost"));
      pen.reset();
      pen.canvas.dispatchEvent(new Event("contextrestored"));
    }

    return lost.length;
  }, String(isLost));
  assert.ok(count > 0);
}

// Whichever canvases are lost, and whenever, every pixel comes back as it was.
await withTab({}, async tab => {
  await tab.send("Page.setBypassCSP", { enabled: true });
  await tab.send("Page.addScriptToEvaluateOnNewDocument", { source: `(${() => {
    const { getContext } = HTMLCanvasElement.prototype;
    window.pens = new Set();
    HTMLCanvasElement.prototype.getContext = function (...args) {
      const pen = getContext.apply(this, args);
      pens.add(pen);
      return pen;
    };
  }})()` });

  const everything = async () => {
    await tab.frames(45);
    return { status: await tab.status(), pictures: await pictures(tab, "canvas") };
  };
  const shown = canvas => canvas.isConnected, hidden = canvas => !canvas.isConnected;

  // With a fade, the page uses every canvas that it has.
  const faded = { mounts: [{ number: 1, camera: { scale: 0.5, shift: "rainbow", fade: 20 } }] };
  await tab.open({ ...stored, scene: { rig: faded, marks: [pinkDot] } });
  await tab.settle();
  const settled = await everything();
  await tab.open({ ...stored, scene: { rig: faded, marks: [pinkDot] } });
  await loseAndRestore(tab, hidden);
  await tab.settle();
  assert.deepEqual(await everything(), settled, "while the pictures are growing");

  for (const order of [[() => true], [shown, hidden], [hidden, shown]]) {
    for (const isLost of order) {
      await loseAndRestore(tab, isLost);
      await tab.frames(3);
    }

    assert.deepEqual(await everything(), settled, `losing ${order.join(", then ")}`);
  }

  // This leaves the pink dot two echoes, and a new dot with a stand-in. The page's own hidden
  // canvases are then lost one at a time.
  for (const button of ["Pause", "Replay", "Step", "Step"]) await tab.click(button);
  await tab.frames(3);
  await tab.drag([[100, 0]]);
  const paused = await everything();
  assert.equal(paused.status, "Paused at generation 0");
  for (let sheet = 0; sheet < 9; sheet++) {
    await loseAndRestore(tab, `(canvas, place) => canvas.width === 1040 && place === ${sheet}`);
    assert.deepEqual(await everything(), paused, `losing sheet ${sheet} while paused`);
  }

  // A stroke that's under way goes on, and is still one stroke.
  await tab.click("Gold ink");
  for (const [y, button] of [[-400, "Play"], [-300, "Pause"]]) {
    await tab.mouse("mousePressed", [-200, y]);
    await tab.mouse("mouseMoved", [0, y]);
    await loseAndRestore(tab, () => true);
    await tab.frames(3);
    await tab.mouse("mouseMoved", [200, y]);
    await tab.mouse("mouseReleased", [200, y]);
    await tab.frames(3);
    assert.deepEqual(await colorsAt(tab, [[-100, y], [100, y]]), [gold, gold]);
    await tab.click("Undo");
    await tab.frames(3);
    assert.deepEqual(await colorsAt(tab, [[-100, y], [100, y]]), [paper, paper]);
    await tab.click(button);
  }
});
