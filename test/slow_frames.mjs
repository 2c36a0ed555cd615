#!/usr/bin/env node
// When frames are slow, the browser hands the page several of the mouse's moves as one event.
import assert from "node:assert/strict";
import { withTab } from "./support/chromium.mjs";

function gapToLine([x, y], from, to) {
  const [across, down] = [to.x - from.x, to.y - from.y];
  const along = ((x - from.x) * across + (y - from.y) * down) / (across ** 2 + down ** 2 || 1);
  const share = Math.min(Math.max(along, 0), 1);
  return Math.hypot(from.x + share * across - x, from.y + share * down - y);
}

function gapToPath(place, points) {
  return Math.min(...points.map((to, i) => gapToLine(place, points[Math.max(i - 1, 0)], to)));
}

// The places of a one-second stroke, from a mouse that reports this many.
function reported(shape, count) {
  return Array.from({ length: count }, (_, i) => shape(i / (count - 1)));
}

const circle = turn => [200 * Math.cos(2 * Math.PI * turn), 200 * Math.sin(2 * Math.PI * turn)];

// Draws one stroke, and undoes it. Returns its points, and the storage that it took.
async function drawn(tab, places, options) {
  const before = await tab.stored("scene");
  await tab.drag(places, { ms: 1000, ...options });
  const after = await tab.stored("scene");
  const marks = JSON.parse(after).marks.slice(JSON.parse(before).marks.length);
  assert.equal(marks.length, 1, "it's one stroke");
  await tab.click("Undo");
  assert.equal(await tab.stored("scene"), before, "it's one step to undo");
  return { points: marks[0].points, size: after.length - before.length };
}

await withTab({ pixelRatio: 2 }, async tab => {
  await tab.open();
  for (const control of ["Fern", "Draw inside echoes"]) await tab.click(control);

  // However fast this machine is, the page gets at most ten frames a second.
  await tab.run(() => requestAnimationFrame(function dawdle() {
    for (const end = performance.now() + 100; performance.now() < end;);
    requestAnimationFrame(dawdle);
  }));

  const sizes = [];
  for (const count of [125, 1000]) {
    const { points, size } = await drawn(tab, reported(circle, count));
    const stray = Math.max(...reported(circle, 2000).map(place => gapToPath(place, points)));
    console.log(`${count} places: ${points.length} points, ${size} bytes, ${stray.toFixed(2)} off`);
    assert.ok(stray <= 2, "all of the circle is within 2 units of the line");
    assert.ok(points.every(({ x, y }) => Math.abs(Math.hypot(x, y) - 200) <= 2));
    sizes.push(size);
  }

  assert.ok(sizes[1] <= 1.5 * sizes[0], "the faster mouse takes at most half as much storage again");
});
