#!/usr/bin/env node
// When frames are slow, the browser hands the page several of the mouse's moves as one event.
import assert from "node:assert/strict";
import { withTab } from "./support/chromium.mjs";

function gapToLine([x, y], from, to) {
  const [across, down] = [to.x - from.x, to.y - from.y];
  const along = ((x - from.x) * across + (y - from.y) * down) / (across ** 2 + down ** 2 || 1);
  const share = Math.min(Math.max(along, 0), 1);
  return Math.hypot(from.x + share * across - x, from.y + share * down - y);
}

function gapToPath(place, points) {
  return Math.min(...points.map((to, i) => gapToLine(place, points[Math.max(i - 1, 0)], to)));
}

// The places of a one-second stroke, from a mouse that reports this many.
function reported(shape, count) {
  return Array.from({ length: count }, (_, i) => shape(i / (count - 1)));
}

const circle = turn => [200 * Math.cos(2 * Math.PI * turn), 200 * Math.sin(2 * Math.PI * turn)];

// Draws one stroke, and undoes it. Returns its points, and the storage that it took.
async function drawn(tab, places, options) {
  const before = await tab.stored("scene");
  await tab.drag(places, { ms: 1000, ...options });
  const after = await tab.stored("scene");
  const marks = JSON.parse(after).marks.slice(JSON.parse(before).marks.length);
  assert.equal(marks.length, 1, "it's one stroke");
  await tab.click("Undo");
  assert.equal(await tab.stored("scene"), before, "it's one step to undo");
  return { points: marks[0].points, size: after.length - before.length };
}

// A seed's shape is between 20 and 230 each way. An odd one has sharp corners.
function scrawl(seed) {
  const wave = angle => seed % 2 ? Math.asin(Math.sin(angle)) * 2 / Math.PI : Math.sin(angle);
  const swing = (time, salt) => 125 + 105 * wave(time * (10 + 8 * Math.sin(seed * salt)) + seed);
  return time => [swing(time, 12.9), swing(time, 78.2)];
}

// However fast this machine is, the page then gets at most ten frames a second.
function slowDown(tab) {
  return tab.run(() => requestAnimationFrame(function dawdle() {
    for (const end = performance.now() + 100; performance.now() < end;);
    requestAnimationFrame(dawdle);
  }));
}

await withTab({ pixelRatio: 2 }, async tab => {
  await tab.open();
  for (const control of ["Fern", "Draw inside echoes"]) await tab.click(control);
  await slowDown(tab);

  for (const inWholePixels of [false, true]) {
    const sizes = [];
    for (const count of [125, 1000]) {
      const { points, size } = await drawn(tab, reported(circle, count), { inWholePixels });
      const stray = Math.max(...reported(circle, 2000).map(place => gapToPath(place, points)));
      console.log(`${count} places: ${points.length} points, ${size} bytes, ${stray.toFixed(2)} off`);
      assert.ok(stray <= 2, "all of the circle is within 2 units of the line");
      assert.ok(points.every(({ x, y }) => Math.abs(Math.hypot(x, y) - 200) <= 2));
      sizes.push(size);
    }

    assert.ok(sizes[1] <= 1.5 * sizes[0], "a faster mouse takes at most half as much storage again");
  }
});

// Whatever the shape, the mouse and the page's speed, the line's echo is where the mouse went.
await withTab({}, async tab => {
  // Every scrawl is inside this camera's first echo.
  const scene = { rig: { mounts: [{ number: 1, camera: { x: 250, y: 250, scale: 0.5 } }] } };
  let seed = 0;
  for (const [isSlow, isPaused] of [[false, false], [false, true], [true, false], [true, true]]) {
    await tab.open({ scene });
    await tab.click("Border round the page");
    if (isPaused) await tab.click("Pause");
    if (isSlow) await slowDown(tab);
    for (const shape of [scrawl(++seed), scrawl(++seed)]) {
      const sizes = [], what = `seeds to ${seed}, slow: ${isSlow}, paused: ${isPaused}`;
      for (const count of [125, 1000]) {
        const places = reported(shape, count), { points, size } = await drawn(tab, places);
        const echo = points.map(({ x, y }) => ({ x: 250 + x / 2, y: 250 + y / 2 }));
        const stray = Math.max(...places.map(place => gapToPath(place, echo)));
        assert.ok(stray <= 2, `${what}: a place is ${stray.toFixed(1)} units from the line`);
        assert.ok(echo.every(({ x, y }) => places.some(at => Math.hypot(at[0] - x, at[1] - y) < 0.01)));
        sizes.push(size);
      }

      assert.ok(sizes[1] <= 1.5 * sizes[0], `${what}: they take ${sizes.join(" and ")} bytes`);
    }
  }
});
