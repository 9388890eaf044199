// These read pixels from the canvas, to check that the turn shows in the water first. On reel 9 the
// current slackens from 9.02 s, and the crowd sits until 12.02 s. Where nobody rows, the
// lanes' cameras drift with the current too.
import test_tabs { BrowserTab, wait }
import ./playing { begin_night, begin_race, distances, full_size, row_both, tone_at, touch_screen }
import ./rules/festival { Night }

with test_tabs

const upright = touch_screen(390, 800, pixel_ratio: 2.0)

// The first x from this one on where the picture is brighter than a tone.
fn next_bright(tab: BrowserTab, from: Int, y: F64, tone: Int) -> Int {
  for x in from..1250 by 2 {
    if tone_at(tab, F64(x), y) > tone { return x }
  }

  panic("nothing is that bright to the right of {from}")
}

// Checks how many pixels something went in each second from 8 s to 14 s.
fn expect_slowing(travel: [Int]) {
  expect travel[0] >= 80
  for second, percent in [100, 88, 68, 48, 28, 8] {
    expect (travel[second] - travel[0] * percent / 100).abs() <= 4
  }
}

// A lantern floats in each row of hyacinths, and its flame is easier to follow than they are.
data Lantern { x: Int, y: F64, travel: List<Int> = [] }

test "both rows of hyacinths in both lanes slow with the current, by half before the crowd rises" {
  set_time_limit(8m)
  tab = begin_night(each(Night.dusk, Night.floats, Night.moon))
  wait(8s)
  var lanterns =
    [205.0, 325.0, 589.0, 709.0].map(y => Lantern { x: next_bright(tab, 200, y, 240), y })
  for _ in 0..6 {
    wait(1s)
    for edit lantern in lanterns {
      x = next_bright(tab, lantern.x, lantern.y, 240)
      lantern.travel.push(x - lantern.x)
      lantern.x = x
    }
  }

  for lantern in lanterns { expect_slowing(lantern.travel) }
}

// Follows the close-up's flower from the drum until the turn, and checks its last six seconds.
fn expect_flower_to_slow(turns_after: Int, find_flower: fn() -> Int, pass_a_second: fn()) {
  var travel = List<Int>()
  for _ in 0..turns_after {
    before = find_flower()
    pass_a_second()

    // As one leaves the iris, the next comes in 104 units behind it.
    travel.push((find_flower() - before).floor_mod(104))
  }

  expect_slowing(travel[turns_after - 6..])
}

fn flower_at_full_size(tab: BrowserTab) -> Int { next_bright(tab, 1126, 352.0, 215) }

test "the hyacinths in the close-up slow in the same way" {
  set_time_limit(3m)
  tab = begin_race(device: full_size)
  expect_flower_to_slow(14, () => flower_at_full_size(tab), () => wait(1s))
}

test "the close-up gives the same warning at top speed, on the shortest reel and the longest" {
  set_time_limit(5m)
  (reel, turns_after) = each((333, 14), (1330, 22))
  tab = begin_race(device: full_size, reel: reel)
  expect_flower_to_slow(
    turns_after,
    () => flower_at_full_size(tab),
    () => row_both(tab, [500, 500]),
  )
}

// At 390 by 800 the close-up's center is at (325.3, 400), and it's 85% of its size at 1280 by 720.
fn flower_on_phone(tab: BrowserTab) -> Int {
  for x in -54..54 by 2 {
    if tone_at(tab, 325.3 + 0.853 * F64(x), 393.0) > 215 { return x }
  }

  panic("there's no flower in the close-up")
}

test "an upright phone's large close-up gives the same warning at top speed" {
  set_time_limit(3m)
  tab = begin_race(device: upright)
  expect_flower_to_slow(14, () => flower_on_phone(tab), () => row_both(tab, [500, 500]))
}

// The tones at a grid of points in the upper lane's open water, column by column.
fn patch(tab: BrowserTab, top: F64, rows: Int, step: F64) -> List<List<Int>> {
  List.filled_by(24, column => {
    List.filled_by(rows, row => tone_at(tab, 140.0 + 21.0 * F64(column), top + step * F64(row)))
  })
}

fn differences(tones: [Int], others: [Int]) -> List<Int> {
  List.filled_by(min(tones.size, others.size), i => (tones[i] - others[i]).abs())
}

data Surface {
  // The contrast between the light and the dark parts of the bank's reflection.
  clarity: Int,
  // How much that reflection changes from one frame to the next, for its contrast.
  shaking: Int,
  // How sharply the ripples stand out near the camera, where there's little reflection.
  ripples: Int,
}

// This watches for a quarter of a second.
fn watch_surface(tab: BrowserTab) -> Surface {
  // This part mirrors the skyline above the crowd's arms, whose waving isn't the water's doing.
  before = patch(tab, 246.0, 6, 3.0)
  wait(250ms)
  reflection = patch(tab, 246.0, 6, 3.0)
  tones = reflection.map(column => column.sum() / column.size).sorted()
  clarity = tones[tones.size - 1] - tones[0]
  change = List.filled_by(before.size, i => differences(before[i], reflection[i]).sum()).sum()
  ripples = patch(tab, 284.0, 20, 1.0).sum(column => differences(column, column[1..]).max() else 0)
  Surface { clarity, shaking: change / clarity, ripples }
}

test "the water is calming before the crowd rises, and is glassy by the turn" {
  set_time_limit(8m)
  tab = begin_night(each(Night.dusk, Night.floats, Night.moon))
  wait(8750ms)
  choppy = watch_surface(tab)
  wait(2750ms)
  calming = watch_surface(tab)
  wait(1750ms)
  glassy = watch_surface(tab)

  expect glassy.clarity > calming.clarity > choppy.clarity * 3 / 2
  expect glassy.shaking < calming.shaking < choppy.shaking * 7 / 8
  expect glassy.ripples < calming.ripples < choppy.ripples * 3 / 4
}

// One lane's water, behind a boat at top speed. No two frames have the same scenery in the same
// place, so each measure is taken within a frame. `unit` is in pixels, and the rest in those units.
data Water { unit: F64, shore: F64, height: F64 }

fn Water.tone(self, tab: BrowserTab, x: Int, y: F64) -> Int {
  tone_at(tab, F64(x) * @unit, (@shore + y) * @unit)
}

// How far three strips of the reflection have been shaken sideways, in all. Each is slid along the
// part of the bank that it mirrors, until their edges match best. They reach almost to the boat,
// since a short one might hold only the palace's columns, which match at several places.
fn Water.shaking(self, tab: BrowserTab) -> Int {
  points = if @unit == 1.0 { 200 } else { 110 }
  [16.5, 17.5, 18.5].sum(strip => {
    y = @height * strip / 60.0
    mirrored = edges(List.filled_by(points, i => @tone(tab, 58 + 3 * i, y)))
    bank = edges(List.filled_by(points + 12, i => @tone(tab, 40 + 3 * i, -y * 55.0 / 45.0)))
    fits = List.filled_by(13, slide => {
      (List.filled_by(mirrored.size, i => mirrored[i] * bank[i + slide]).sum(), 3 * slide - 18)
    })

    (fits.max() else panic("there are 13 fits")).1.abs()
  })
}

fn edges(tones: [Int]) -> List<Int> { List.filled_by(tones.size - 1, i => tones[i + 1] - tones[i]) }

// How sharply the ripples stand out in a row between the rings and the near hyacinths. They cross
// about a quarter of the columns. Anything sharper than 70 is the top of a hyacinth.
fn Water.ripples(self, tab: BrowserTab) -> Int {
  sharpest = List.filled_by(36, column => {
    tones = List.filled_by(12, row => @tone(tab, 40 + 13 * column, 0.9 * @height - F64(row)))
    differences(tones, tones[1..]).max() else 0
  })

  sharpest.filter(step => step <= 70).sorted().reversed()[3]
}

test "while both crews row, both lanes are calming before the crowd rises, and glassy by the turn" {
  set_time_limit(15m)
  is_phone = each(false, true)
  night = each(Night.dusk, Night.floats, Night.moon)
  tab = begin_night(night, device: if is_phone { upright } else { full_size })
  lanes = if is_phone {
    [449.4, 1314.4].map(shore => Water { unit: 390.0 / 820.0, shore, height: 367.7 })
  } else {
    [184.8, 568.8].map(shore => Water { unit: 1.0, shore, height: 151.2 })
  }

  // This looks at 9 s, when the current is full, at 12 s, when it's 40% of that, and at 14 s.
  var looks = List<List<[Int; 2]>>()
  for stroke in 1..=28 {
    row_both(tab, [500])
    if stroke is 18 | 24 | 28 {
      looks.push(lanes.map(lane => [lane.shaking(tab), lane.ripples(tab)]))
    }
  }

  expect distances(tab) == ["Black Naga 142 m out", "White Hamsa 142 m out"]
  for lane in 0..2 {
    (choppy, calming, glassy) = (looks[0][lane], looks[1][lane], looks[2][lane])
    for measure in 0..2 {
      expect glassy[measure] < calming[measure] < choppy[measure] * 3 / 4
      expect glassy[measure] < choppy[measure] / 4
    }
  }
}
