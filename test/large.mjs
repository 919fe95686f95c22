#!/usr/bin/env node
// What only shows in a large library, on the real clock and disk.
import assert from "node:assert/strict"
import { test } from "node:test"
import { setTimeout as sleep } from "node:timers/promises"
import { withBrowser } from "./support/chromium.mjs"

const site = process.env.SITE ?? "site/tmp/site"
const upTo = count => Array.from({ length: count }, (_, at) => at + 1)
const stepsFor = user => upTo(10).map(number => ({ instruction: `Do thing ${number} for ${user}` }))

// 1,000 cases, each with three rows and ten steps, and six passes of each variation.
const large = {
  library: {
    requirements: upTo(50).map(id => [id, { title: `Requirement ${id}` }]),
    cases: upTo(1000).map(id => [id, {
      title: `Case ${id}`,
      covers: [id % 50 + 1],
      parts: stepsFor("{user}").map(own => ({ own })),
      rows: upTo(3).map(row => [row, { values: { user: `user ${row}` } }]),
      next_row: 4,
    }]),
    next_requirement: 51,
    next_case: 1001,
  },
  runs: upTo(18_000).map(number => ({
    id: `run-${number}`,
    number,
    variation: { case: Math.ceil(number / 18), row: number % 3 + 1 },
    title: "A case",
    label: "",
    steps: stepsFor(`user ${number % 3 + 1}`),
    outcome: "passed",
    at: "2027-01-01T00:00:00Z",
  })),
}

const warning = "Open the file again"

async function openLarge(tab) {
  await tab.openFile(large)
  await tab.shows("3000 passed")
}

// How many results a new tab has, and whether it warns.
async function found(openTab) {
  const tab = await openTab("/results")
  const text = await tab.text("main")
  await tab.close()
  const results = Number(text.match(/of ([\d,]+)/)?.[1].replace(",", "") ?? 0)
  return { results, warns: text.includes(warning) }
}

for (const fault of ["closed tab", "full disk"]) {
  test(`an opening that's cut short by a ${fault} loses nothing without a warning`, () =>
    withBrowser(site, async (openTab, setRoom) => {
      if (fault == "full disk") await setRoom(4_000_000)
      const other = await openTab("/")
      await other.finishSaving()
      const tab = await openTab("/")
      await openLarge(tab)
      if (fault == "full disk") for (const each of [tab, other]) await each.shows(warning)
      await tab.close()
      await sleep(3000)
      const after = await found(openTab)
      assert(after.warns ? after.results < 18_000 : [13, 18_000].includes(after.results), JSON.stringify(after))
      assert.deepEqual(await found(openTab), after)

      await setRoom(undefined)
      const again = await openTab("/")
      await openLarge(again)
      await again.finishSaving()
      assert.deepEqual(await found(openTab), { results: 18_000, warns: false })
      await other.until(`!document.body.innerText.includes("${warning}")`)
    }))
}

const saved = async tab => JSON.parse(await tab.evaluate(
  `Object.entries(localStorage).find(([key]) => key.endsWith("/library"))[1]`,
))

for (const waits of [false, true]) test(`a double click on Save saves once, on ${waits ? "an idle" : "a busy"} page`, () =>
  withBrowser(site, async openTab => {
    const first = await openTab("/")
    await openLarge(first)
    await first.finishSaving()
    await first.close()

    const tab = await openTab("/cases/new")
    await tab.type("Title", "Look around")
    await tab.type("Step 1", "Look")
    await tab.doubleClick("Save", waits)
    await tab.shows("Run this case")
    assert.equal((await saved(tab)).cases.length, 1001)

    await tab.visit("/cases/1/edit")
    await tab.type("Step 1", "Do something else")
    await tab.doubleClick("Save", waits)
    await tab.shows("Reworded since its last run")
    await tab.click("Undo")
    await tab.click("Requirements")
    await tab.shows("3000 passed")
  }))
