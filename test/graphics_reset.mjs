#!/usr/bin/env node
// Crashing Chromium's GPU process stands in for a reset of its graphics, which wipes every canvas.
import assert from "node:assert/strict"
import { onPhone, until } from "./chromium.mjs"

// These put the canvases on a GPU, which is drawn in software.
const flags = [
  "--enable-gpu", "--ignore-gpu-blocklist", "--use-gl=angle", "--use-angle=swiftshader",
  "--enable-unsafe-swiftshader",
]

// Every tenth pixel's red, green and blue. They're read from a copy, since Chromium takes a canvas
// that's often read off the GPU.
async function pixels(tab) {
  await tab.frames(2)
  return tab.run(() => {
    const canvas = document.querySelector("canvas")
    const { width, height } = canvas
    const copy = new OffscreenCanvas(width, height).getContext("2d")
    copy.drawImage(canvas, 0, 0)
    return [...copy.getImageData(0, 0, width, height).data].filter((_, i) => i % 40 < 3)
  })
}

function shareChanged(before, after) {
  return before.filter((value, i) => Math.abs(value - after[i]) > 8).length / before.length
}

function gauges(tab) { return tab.run(() => document.querySelector(".overlay").innerText) }

// A canvas of the script's own tells when it's over, and shows that the crash does wipe canvases.
async function resetGraphics(tab) {
  await tab.run(() => {
    window.isRestored = false
    window.witness = document.createElement("canvas")
    witness.oncontextrestored = () => { window.isRestored = true }
    witness.getContext("2d").fillRect(0, 0, 9, 9)
    return createImageBitmap(witness).then(() => {})
  })

  await tab.send("Browser.crashGpuProcess")
  await until("the browser has recovered", () => tab.run(() => window.isRestored))
}

async function expectScene(tab, scene, what) {
  await until(what, async () => shareChanged(scene, await pixels(tab)) < 0.001)
}

// Starts over, and pauses before a frame can move anything.
async function pauseAtStart(tab) {
  await tab.run(() => {
    document.querySelector("dialog footer button").click()
    window.dispatchEvent(new Event("blur"))
  })
}

await onPhone({ width: 320, height: 450, flags }, async tab => {
  await tab.startClimbing()
  await tab.pause()
  await pauseAtStart(tab)
  const start = await pixels(tab)
  await tab.tap("dialog .primary")
  await until("some energy has gone", async () => !(await gauges(tab)).includes("Energy\n50"))
  await tab.pause()
  const [scene, climb] = [await pixels(tab), await gauges(tab)]

  await resetGraphics(tab)
  await expectScene(tab, scene, "the scene is as it was")
  assert.equal(await gauges(tab), climb)
  await pauseAtStart(tab)
  await expectScene(tab, start, "the scene after Start over is as it was")
})

// Whatever the page keeps between frames, a reset mustn't change what it then shows. That holds for
// what's out of sight at the time, for a second reset, and where the page's own canvas is off the
// GPU, and so hears of none.
for (const isOffGpu of [false, true]) {
  await onPhone({ width: 320, height: 700, flags }, async tab => {
    await tab.startClimbing()
    await tab.pause()
    await pauseAtStart(tab)
    if (isOffGpu) {
      for (let i = 0; i < 5; i++) {
        await tab.run(() => { document.querySelector("canvas").getContext("2d").getImageData(0, 0, 1, 1) })
      }
    }

    await tab.resize(320, 720)
    const scene = await pixels(tab)
    for (const height of [250, 720]) {
      await tab.resize(320, height)
      await resetGraphics(tab)
      await tab.resize(320, 720)
      await expectScene(tab, scene, `the scene is back after a reset in a window ${height} high`)
    }
  })
}
