#!/usr/bin/env node
// A page test's pinch ends when its fingers lift, so zooming is tested here.
import assert from "node:assert/strict"
import { onPhone, until } from "./chromium.mjs"

const screen = { width: 390, height: 800 }
const middle = { x: 195, y: 400 }
const controls = [
  ".stick", "[aria-label=Wave]", "[aria-label=Grip]", "[aria-label=Eat]", "[aria-label=Pause]",
  ".gauges",
]

// Pans a page that's zoomed in.
async function bringIntoSight(tab, part) {
  await tab.run(it => {
    document.querySelector(it).scrollIntoView({ block: "center", inline: "center" })
  }, part)

  await tab.frames(2)
}

// Zooms in on the title's card or the pause, and taps one of its buttons. A spread of 180 pixels
// zooms about 1.4 times, and one of 370 about 3 times.
async function zoomAndClimb(tab, around, spread, button = "button.primary") {
  await tab.pinch(around, 70, spread)
  assert(await tab.zoom() > 1.2, "A card can be zoomed.")
  await bringIntoSight(tab, button)
  await tab.tap(button)
  await until("the climb goes on", async () => !(await tab.has(button)))
  await tab.frames(2)
}

async function pinchOutToControls(tab) {
  for (let i = 0; i < 3 && await tab.zoom() > 1; i++) await tab.pinch(middle, 370, 70)
  for (const control of controls) {
    const { x, y, width, height } = await tab.box(control)
    const fits = x >= 0 && y >= 0 && x + width <= screen.width && y + height <= screen.height
    assert(fits, `${control} is on the screen.`)
  }
}

// The starts and ends of a pinch that has one finger on `part`, and the other above or below it.
async function pinchFrom(tab, part, from, to) {
  const start = await tab.middleOf(part)
  const way = start.y < middle.y ? 1 : -1
  const other = gap => ({ x: start.x, y: start.y + way * gap })
  return [[start, other(from)], [other(30), other(30 + to)]]
}

await onPhone(screen, async tab => {
  await zoomAndClimb(tab, { x: 195, y: 660 }, 180)
  await pinchOutToControls(tab)

  await tab.pause()
  await zoomAndClimb(tab, middle, 370)
  await pinchOutToControls(tab)
})

// Whatever part of the game fills the screen, a pinch that begins on it has to zoom out. And once
// the page is zoomed out, two fingers there are the game's again.
await onPhone(screen, async tab => {
  await tab.startClimbing()
  for (const part of ["canvas", ".stick", "[aria-label=Grip]", ".chips", "[aria-label=Mute]"]) {
    await tab.pause()
    await zoomAndClimb(tab, middle, 370, "dialog footer button")  // Starting over keeps it fed.
    await bringIntoSight(tab, part)
    const before = await tab.zoom()
    await tab.slide(...await pinchFrom(tab, part, 350, 50))
    assert(await tab.zoom() < before, `A pinch from ${part} zooms out.`)
    await pinchOutToControls(tab)

    await tab.slide(...await pinchFrom(tab, part, 50, 350))
    assert.equal(await tab.zoom(), 1, `Fingers that spread from ${part} don't zoom in.`)
  }
})
