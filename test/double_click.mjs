#!/usr/bin/env node
// In every editor, a double click does just what a single click does, and so does Undo after it.
// A page test can't show this, since it lets the page settle between the clicks.
import assert from "node:assert/strict"
import { test } from "node:test"
import { withBrowser } from "./support/chromium.mjs"

const steps = [{ instruction: "Open" }]

// Everything has passed, so that a signing needs no comment.
const small = {
  library: {
    requirements: [[1, { title: "It opens" }]],
    groups: [[1, { name: "Opening", steps }]],
    cases: [[1, { title: "Open it", covers: [1], parts: [{ shared: 1 }], rows: [[1, {}]], next_row: 2 }]],
    next_requirement: 2, next_group: 2, next_case: 2,
  },
  runs: [{
    id: "1", number: 1, release: 1, variation: { case: 1, row: 1 }, title: "Open it", label: "", steps,
    outcome: "passed", at: "2027-01-01T00:00:00Z",
  }],
  releases: [{ id: 1, name: "1.0" }],
}

// Each editor's address, the buttons that lead to it, its fields, its own button, and what shows once it has saved.
const editors = {
  "new requirement": ["/", ["New requirement"], ["Title"], "Save", "of 2 requirements"],
  "requirement": ["/", ["More for R-1", "Edit"], ["Title"], "Save", "Mine"],
  "new case": ["/cases/new", [], ["Title", "Step 1"], "Save", "Run this case"],
  "case": ["/cases/1/edit", [], ["Title"], "Save", "Run this case"],
  "new group": ["/groups/new", [], ["Name", "Step 1"], "Save", "New group"],
  "group": ["/groups/1", [], ["Step 1"], "Save", "Undo"],
  "new release": ["/releases", ["Start a release"], ["Name"], "Start", "Mine"],
  "release": ["/releases", ["Edit"], ["Name"], "Save", "Mine"],
  "signing": ["/releases", ["Sign off…"], ["Your name"], "Sign off", "Download the report"],
}

// What the page says after that many clicks, and then what it has kept after any Undo.
async function outcome(tab, [address, buttons, fields, button, words], clicks) {
  await tab.openFile(small)
  await tab.shows("1 of 1 requirement proven")
  await tab.finishSaving()
  await tab.visit(address)
  for (const label of buttons) await tab.click(label)
  for (const label of fields) await tab.type(label, "Mine")
  await tab.clickAtOnce(button, clicks)
  await tab.shows(words)
  await tab.finishSaving()
  const texts = [await tab.text("body")]
  if (texts[0].includes("Undo")) await tab.click("Undo")
  for (const screen of ["/", "/groups", "/cases", "/releases"]) {
    await tab.visit(screen)
    texts.push(await tab.text("main"))
  }

  // Times and dates differ.
  return texts.map(text => text.replace(/^.*\d:\d\d.*$/gm, ""))
}

await withBrowser(process.env.SITE ?? "site/tmp/site", async openTab => {
  const tab = await openTab("/")
  for (const [name, editor] of Object.entries(editors)) {
    await test(name, async () => assert.deepEqual(await outcome(tab, editor, 2), await outcome(tab, editor, 1)))
  }
})
