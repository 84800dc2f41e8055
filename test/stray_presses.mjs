#!/usr/bin/env node
// However a press is repeated on a slow page, and whatever the first puts under it, only the first
// counts.
import assert from "node:assert/strict"
import { withPhone } from "./support/phone.mjs"

const repeats = [
  { gap: 60, drift: 8 },
  { gap: 400 },
  { gap: 900 },
  { gap: 50, onceRedrawn: true },
  { gap: 170, clickCounts: [1, 2] },
  { gap: 700, clickCounts: [1, 1] },
]

await withPhone(async phone => {
  // Each gets a control ready, and gives the point to press and the rows that should be left.
  const controls = {
    async "Remove, above another row's"(rows) {
      return [await phone.locate(`Remove ${rows[1]}`), rows.toSpliced(1, 1)]
    },

    async "Save, in front of a Remove"(rows) {
      await phone.press(`Edit ${rows[2]}`)
      await phone.type(" Jr")
      const save = await phone.locate("Save")
      const remove = await phone.locate(`Remove ${rows[2]}`)
      await phone.inPage(top => scrollBy({ top, behavior: "instant" }), remove.y - save.y)
      return [{ x: remove.x, y: save.y }, rows.with(2, `${rows[2]} Jr`)]
    },
  }

  await phone.open("Pilots")
  const before = await phone.rows()
  const wrong = []
  for (const [control, prepare] of Object.entries(controls)) {
    for (const repeat of repeats) {
      const [point, expected] = await prepare(before)
      await phone.pressTwice(point, repeat)
      const rows = await phone.rows()
      await phone.press("Undo")
      if (`${rows}` != `${expected}` || await phone.canUndo()) {
        wrong.push(`${control}, ${JSON.stringify(repeat)}: ${rows}`)
        await phone.open("Pilots")
      }
    }
  }

  assert.deepEqual(wrong, [])
})
