#!/usr/bin/env node
// Resets Chromium's graphics under the built page, which wipes its canvases.
import assert from "node:assert/strict"
import { test } from "node:test"
import { withTab } from "./lib/chromium.mjs"

// These keep the canvases on a GPU that's drawn in software, so that it can be crashed.
const flags = [
  "--enable-gpu", "--use-angle=swiftshader", "--enable-unsafe-swiftshader",
  "--ignore-gpu-blocklist", "--enable-gpu-rasterization", "--disable-gpu-process-crash-limit",
]

const river = "canvas[role=img]"

const click = (tab, selector) => tab.run(it => document.querySelector(it).click(), selector)

// Crashes the GPU, and returns when the browser has given the river's canvas back.
async function resetGraphics(tab) {
  await tab.run(river => {
    window.isRestored = false
    document.querySelector(river).oncontextrestored = () => isRestored = true
  }, river)
  await tab.sendToBrowser("Browser.crashGpuProcess")
  await tab.until(() => isRestored)
}

// The red of every pixel of a canvas, over black.
async function tones(tab, selector) {
  const text = await tab.run(selector => {
    const canvas = document.querySelector(selector), { width, height } = canvas
    const pen = new OffscreenCanvas(width, height).getContext("2d", { willReadFrequently: true })
    pen.fillRect(0, 0, width, height)
    pen.drawImage(canvas, 0, 0)
    const { data } = pen.getImageData(0, 0, width, height)
    return new Uint8Array(data.filter((_, i) => i % 4 === 0)).toBase64()
  }, selector)
  return Buffer.from(text, "base64")
}

// The shore's last row of pixels lets a trace of the frame before show through, so this draws two.
async function drawAgain(tab) {
  await tab.wait(0)
  await tab.wait(0)
}

// The picture after these steps has to be the same as the one before, pixel for pixel.
async function assertPictureOutlasts(tab, steps, selector = river) {
  await drawAgain(tab)
  const before = await tones(tab, selector)
  assert.ok(before.some(tone => tone !== before[0]), "there's a picture to lose")
  await steps()
  await drawAgain(tab)
  const after = await tones(tab, selector)
  assert.equal(before.filter((tone, i) => tone !== after[i]).length, 0, "pixels that changed")
}

test("the whole picture comes back in a race, and again in a pause on the second night", () => {
  return withTab({ width: 1280, height: 720, flags }, async tab => {
    await click(tab, ".opening .primary")
    await tab.wait(3000 + 3000)
    await assertPictureOutlasts(tab, () => resetGraphics(tab))

    await tab.wait(24_000)
    await click(tab, ".billing .primary")
    await tab.wait(4000)
    assert.equal(await tab.run(() => document.querySelector(".night").innerText), "Night 2")
    await click(tab, "[aria-label=Pause]")
    await assertPictureOutlasts(tab, () => resetGraphics(tab))
  })
})
