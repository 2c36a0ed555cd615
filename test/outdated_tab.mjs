#!/usr/bin/env node
// A tab that's still open on an older version may be unable to read what a newer one has saved.
// That isn't damage, so it mustn't replace it.
import assert from "node:assert/strict";
import { cp, mkdtemp, readdir, readFile, rename, rm, writeFile } from "node:fs/promises";
import { tmpdir } from "node:os";
import { join } from "node:path";
import { withTab } from "./support/chromium.mjs";

// The page knows a version by its script's name.
const newerSite = await mkdtemp(join(tmpdir(), "feedback-"));
await cp(process.env.SITE, newerSite, { recursive: true });
const [script] = await readdir(join(newerSite, "assets")), index = join(newerSite, "index.html");
await rename(join(newerSite, "assets", script), join(newerSite, "assets", "main-NEWERONE.js"));
await writeFile(index, (await readFile(index, "utf8")).replaceAll(script, "main-NEWERONE.js"));

await withTab({}, async (older, newTab) => {
  await older.open();
  process.env.SITE = newerSite;
  const newer = await newTab();
  await newer.open();
  await newer.drag([[0, 450]]);
  for (const size of [100, 3_000_000]) {
    await newer.run(count => localStorage.setItem("scene", "?".repeat(count)), size);
    await older.until("the save to arrive", async () => (await older.stored("scene")).length === size);
    await older.drag([[0, -450]]);
    assert.ok(await older.run(() => document.body.textContent.includes("couldn't be saved")));
    assert.ok(await older.stored("scene") === "?".repeat(size), "the newer drawing is still there");
  }
}).finally(() => rm(newerSite, { recursive: true }));
