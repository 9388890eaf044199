#!/usr/bin/env node
// Resets Chromium's graphics under the built page, which wipes its canvases.
import assert from "node:assert/strict"
import { test } from "node:test"
import { withTab } from "./lib/chromium.mjs"

// These keep the canvases on a GPU that's drawn in software, so that it can be crashed.
const flags = [
  "--enable-gpu", "--use-angle=swiftshader", "--enable-unsafe-swiftshader",
  "--ignore-gpu-blocklist", "--enable-gpu-rasterization", "--disable-gpu-process-crash-limit",
]

const river = "canvas[role=img]"

const click = (tab, selector) => tab.run(it => document.querySelector(it).click(), selector)
const textOf = (tab, selector) => tab.run(it => document.querySelector(it).innerText, selector)

// Crashes the GPU, and returns when the browser has given the river's canvas back. The page has a
// frame while it's lost.
async function resetGraphics(tab) {
  await tab.run(river => {
    window.isRestored = false
    document.querySelector(river).oncontextlost = () => { wait(0) }
    document.querySelector(river).oncontextrestored = () => isRestored = true
  }, river)
  await tab.sendToBrowser("Browser.crashGpuProcess")
  await tab.until(() => isRestored)
}

// The red of every pixel of a canvas, over black.
async function tones(tab, selector) {
  const text = await tab.run(selector => {
    const canvas = document.querySelector(selector), { width, height } = canvas
    const pen = new OffscreenCanvas(width, height).getContext("2d", { willReadFrequently: true })
    pen.fillRect(0, 0, width, height)
    pen.drawImage(canvas, 0, 0)
    const { data } = pen.getImageData(0, 0, width, height)
    return new Uint8Array(data.filter((_, i) => i % 4 === 0)).toBase64()
  }, selector)
  return Buffer.from(text, "base64")
}

// The shore's last row of pixels lets a trace of the frame before show through, so this draws two.
async function drawAgain(tab) {
  await tab.wait(0)
  await tab.wait(0)
}

// The picture after these steps has to be the same as the one before, pixel for pixel.
async function assertPictureOutlasts(tab, steps, selector = river) {
  await drawAgain(tab)
  const before = await tones(tab, selector)
  assert.ok(before.some(tone => tone !== before[0]), "there's a picture to lose")
  await steps()
  await drawAgain(tab)
  const after = await tones(tab, selector)
  assert.equal(before.filter((tone, i) => tone !== after[i]).length, 0, "pixels that changed")
}

test("the whole picture comes back in a race, and again in a pause on the second night", () => {
  return withTab({ width: 1280, height: 720, flags }, async tab => {
    await click(tab, ".opening .primary")
    await tab.wait(3000 + 3000)
    await assertPictureOutlasts(tab, () => resetGraphics(tab))

    // A tiny window is much quicker to paint.
    await tab.resize(100, 100)
    await tab.wait(24_000)
    await click(tab, ".billing .primary")
    await tab.wait(4000)
    await tab.resize(1280, 720)
    assert.equal(await textOf(tab, ".night"), "Night 2")
    await click(tab, "[aria-label=Pause]")
    await assertPictureOutlasts(tab, () => resetGraphics(tab))
  })
})

const small = { width: 410, height: 360 }

// The wear is then painted just once, and not afresh for each frame.
const askForLessMotion = tab => tab.send("Emulation.setEmulatedMedia", {
  features: [{ name: "prefers-reduced-motion", value: "reduce" }],
})

test("both layers of the titles come back after every reset", () => {
  return withTab({ ...small, flags }, async tab => {
    await askForLessMotion(tab)
    for (const layer of [river, ".wear", river, ".wear"]) {
      await assertPictureOutlasts(tab, () => resetGraphics(tab), layer)
    }
  })
})

// This runs in the page, and lists the pen of every canvas that it makes, shown or not.
function listPens() {
  const { getContext } = HTMLCanvasElement.prototype
  window.pens = []
  HTMLCanvasElement.prototype.getContext = function (...args) {
    pens.push(getContext.apply(this, args))
    return pens.at(-1)
  }
}

// So does this. A browser may lose some canvases and keep others, and it resets each like this.
function wipe(which) {
  for (const [i, pen] of pens.entries()) {
    const inPage = pen.canvas.isConnected
    if ({ inPage, spare: !inPage, everyOther: i % 2 === 1, all: true }[which]) pen.reset()
  }
}

test("on each night, the picture comes back whichever canvases are wiped", () => {
  return withTab({ ...small, setUp: listPens }, async tab => {
    await askForLessMotion(tab)
    for (const night of [1, 2, 3]) {
      await click(tab, ".billing .primary")
      await tab.wait(3000 + 13_000)
      assert.equal(await textOf(tab, ".night"), `Night ${night}`)
      for (const layer of [river, ".wear"]) {
        for (const which of ["inPage", "spare", "everyOther", "all"]) {
          await assertPictureOutlasts(tab, () => tab.run(wipe, which), layer)
        }
      }

      await tab.wait(22_000)
    }
  })
})

test("a race waits while its canvas is lost, as it does for a stall", () => {
  return withTab(small, async tab => {
    const setLost = isLost => tab.run((river, isLost) => {
      document.querySelector(river).getContext("2d").isContextLost = () => isLost
    }, river, isLost)
    await click(tab, ".opening .primary")
    await tab.wait(3000)
    await setLost(true)
    await tab.wait(5000)
    await setLost(false)
    await tab.wait(0)

    // It has drifted from 2 m out for 0.3 s, at 2 m a second.
    assert.match(await textOf(tab, ".nameplate"), /\s3 m out/)
  })
})
