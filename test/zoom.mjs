#!/usr/bin/env node
// Pinches the built page on a touch screen of 390 by 800. Reel 9 turns at 14.02 s.
import assert from "node:assert/strict"
import { test } from "node:test"
import { withTab } from "./lib/chromium.mjs"

const phone = { width: 390, height: 800, isPhone: true }

// A computer's browser ignores the limit that a page puts on its zoom.
const computer = { ...phone, isPhone: false }

const zoom = tab => tab.run(() => Math.round(100 * visualViewport.scale) / 100)
const shows = (tab, selector) => tab.run(it => document.querySelector(it) !== null, selector)

// These points are the screen's. DevTools wants the page's, which shrink as it's zoomed in.
async function touch(tab, type, points) {
  const scale = await tab.run(() => visualViewport.scale)
  const touchPoints = points.map(([x, y], id) => ({ id, x: x / scale, y: y / scale }))
  await tab.send("Input.dispatchTouchEvent", { type, touchPoints })
}

// Two fingers land this far either side of the screen's middle, and slide until they're at `to`.
async function pinch(tab, from, to, y = 600) {
  const fingers = reach => [[195 - reach, y], [195 + reach, y]]
  await touch(tab, "touchStart", fingers(from))
  for (let step = 1; step <= 6; step++) {
    await touch(tab, "touchMove", fingers(from + (to - from) * step / 6))
    await tab.settle()
  }

  await touch(tab, "touchEnd", [])
  await tab.settle()
}

// Taps the middle of what's on the screen of a button.
async function tap(tab, selector) {
  const point = await tab.run(selector => {
    const box = document.querySelector(selector).getBoundingClientRect()
    const { offsetLeft, offsetTop, width, height, scale } = visualViewport
    const middle = (from, to, size) => scale * (Math.max(from, 0) + Math.min(to, size)) / 2
    return [
      middle(box.left - offsetLeft, box.right - offsetLeft, width),
      middle(box.top - offsetTop, box.bottom - offsetTop, height),
    ]
  }, selector)
  await touch(tab, "touchStart", [point])
  await touch(tab, "touchEnd", [])
  await tab.settle()
}

// The canvas has the boats, the rings and the close-up.
async function assertAllOnScreen(tab) {
  assert.equal(await zoom(tab), 1)
  assert.ok(await tab.run(() => ["canvas[role=img]", "[aria-label=Pause]"].every(selector => {
    const box = document.querySelector(selector).getBoundingClientRect()
    const { offsetLeft, offsetTop, width, height } = visualViewport
    return offsetLeft <= box.left && box.right <= offsetLeft + width
      && offsetTop <= box.top && box.bottom <= offsetTop + height
  })))
}

async function zoomIn(tab) {
  await pinch(tab, 60, 110, 400)
  assert.ok(await zoom(tab) > 1.1, "a card can be zoomed")
}

// A phone does this by itself. A computer needs a pinch inward, and only that way works.
async function assertZoomIsUndone(tab, device) {
  if (!device.isPhone) {
    const before = await zoom(tab)
    await pinch(tab, 40, 120)
    assert.ok(await zoom(tab) <= before, "a race can't be zoomed any farther")
    await pinch(tab, 170, 40)
  }

  await assertAllOnScreen(tab)
  await pinch(tab, 40, 120)
  await assertAllOnScreen(tab)
}

test("a pinch on the title card leaves the trip home all on the screen", () => {
  return withTab(phone, async tab => {
    await tap(tab, ".opening .primary")
    await tab.wait(3000 + 14_500)
    assert.ok(await shows(tab, ".intertitle"))
    await pinch(tab, 75, 105)
    assert.equal(await zoom(tab), 1)
    await tab.wait(6000)
    await assertAllOnScreen(tab)
  })
})

test("a race that's begun from zoomed titles is all on the screen by the drum", () => {
  return withTab(phone, async tab => {
    await zoomIn(tab)
    await tap(tab, ".opening .primary")
    await tab.wait(3000)
    await assertAllOnScreen(tab)
  })
})

// Each is a time from the drum, and something that only shows then.
const scenes = [
  [-2000, ".countdown"], [9000, ".reminder"], [14_500, ".intertitle"], [16_500, ".pads"],
  [17_250, "main:not(:has(.lane))"], [19_000, ".countdown"], [21_000, ".pads"],
]

for (const [name, device] of Object.entries({ phone, computer })) {
  test(`on a ${name}, no scene of a race can be zoomed, but its result can`, () => {
    return withTab(device, async tab => {
      await tap(tab, ".opening .primary")
      let now = -3000
      for (const [at, selector] of scenes) {
        await tab.wait(at - now)
        now = at
        assert.ok(await shows(tab, selector), `${selector} shows at ${at} ms`)
        await pinch(tab, 40, 120)
        assert.equal(await zoom(tab), 1, `the zoom at ${at} ms`)
      }

      // The film lingers on the finish for 2 s.
      while (await shows(tab, ".pads")) await tab.wait(500)
      await pinch(tab, 40, 120)
      assert.equal(await zoom(tab), 1, "the zoom at the finish")
      await tab.wait(2000)
      await zoomIn(tab)
      await tap(tab, ".billing .primary")
      await assertZoomIsUndone(tab, device)
    })
  })

  test(`on a ${name}, the titles and a pause can be zoomed, and the race isn't left so`, () => {
    return withTab(device, async tab => {
      await zoomIn(tab)
      await tap(tab, ".opening .primary")
      await assertZoomIsUndone(tab, device)
      await tab.wait(4000)
      await tap(tab, "[aria-label=Pause]")
      await zoomIn(tab)
      await tap(tab, "dialog .primary")
      assert.ok(!await shows(tab, "dialog"))
      await assertZoomIsUndone(tab, device)
    })
  })
}
