#!/usr/bin/env node
// Double taps on a slow phone. A page test can't show these, since its clock stands still while the
// page works, so this drives the built page in Chromium.
import assert from "node:assert/strict"
import { setTimeout as sleep } from "node:timers/promises"
import { withPhone } from "./support/phone.mjs"

const removals = [
  ["Pilots", "Carys"],
  ["Legs", "Saltmarsh to Crow's Fell"],
  ["Aircraft", "Heron"],
]

await withPhone(async phone => {
  for (const [screen, name] of removals) {
    await phone.open(screen)
    const before = await phone.rows()
    await phone.pressTwice(await phone.locate(`Remove ${name}`), { gap: 170 })
    assert.deepEqual(await phone.rows(), before.filter(row => row != name))

    await phone.press("Undo")
    assert.deepEqual(await phone.rows(), before)
    assert.equal(await phone.canUndo(), false)
  }

  // Dev's button is where Carys's was, and a fresh tap there counts.
  await phone.open("Pilots")
  await phone.pressTwice(await phone.locate("Remove Carys"), { gap: 170 })
  await sleep(2000)
  await phone.press("Remove Dev")
  assert.deepEqual(await phone.rows(), ["Amara", "Bernard", "Elspeth", "Fergus", "Greta", "Hiro"])

  // So does a quick tap somewhere else, or on a button that has stayed where it was.
  await phone.open("Legs")
  const legs = await phone.rows()
  const below = await phone.locate(`Remove ${legs[2]}`)
  const above = await phone.locate(`Remove ${legs[1]}`, { scroll: false })
  await phone.pressTwice(below, { gap: 170, drift: above.y - below.y })
  assert.deepEqual(await phone.rows(), legs.toSpliced(1, 2))
  await phone.pressTwice(await phone.locate("Undo"), { gap: 170 })
  assert.deepEqual(await phone.rows(), legs)
})
