// These play by touch on small screens, which lay the picture out differently.
import math { tau }
import test_tabs { BoundingBox, BrowserTab, css, wait }
import ./picture/hyacinths { CloseUp }
import ./picture/screen { Screen }
import ./picture/shot { Shot }
import ./playing {
  Device, begin_festival, begin_race, boat_x, feedback, hold, row, row_both, small_window, tone_at,
  touch_screen,
}
import ./rules/crew { Crew }
import ./rules/screening { Screening }

with test_tabs

// A phone. Then, worked out by hand, how long a meter is there, and where the strokes land in each
// lane.
table Model | device: Device                           | meter: F64 | boat_x: F64 | waterlines: (F64, F64) {
  upright   | touch_screen(360, 640, pixel_ratio: 3.0) | 14.05      | 166.8       | (262.1, 592.6)
  sideways  | touch_screen(740, 340, pixel_ratio: 2.0) | 15.11      | 399.6       | (134.4, 315.7)
  unfolded  | touch_screen(600, 620, pixel_ratio: 3.0) | 23.41      | 278.0       | (247.7, 575.3)
}

data Phone { model: Model, tab: BrowserTab }

// Returns as the first countdown of reel 9 ends.
fn Phone.new(model: Model) -> Phone { Phone { model, tab: begin_race(device: model.device) } }

fn Phone.tap(self, crew: Crew, then: Duration) {
  @tab.tap(css(".pad-{crew.name}"))
  wait(then)
}

fn Phone.waterline(self, lane: Crew) -> F64 {
  if lane == :naga { @model.waterlines.0 } else { @model.waterlines.1 }
}

// Whether a ring's heart is painted this far to the left of the boat, to within 0.2 m, with no
// caption or control over the ring.
fn Phone.shows_ring(self, lane: Crew, meters: F64) -> Bool {
  meter = @model.meter
  (x, y) = (@model.boat_x - meters * meter, @waterline(lane))
  is_bright = [-0.6, -0.25, 0.25, 0.6].map(off => tone_at(@tab, x + off * meter, y) > 200)
  ring = BoundingBox { x: x - 1.1 * meter, y: y - meter / 2.0, width: 2.2 * meter, height: meter }
  covers = @tab.bounding_boxes(css("p, button, .pad span, .title-card"))
  is_bright == [false, true, true, false] and not covers.any(cover => cover.overlaps(ring))
}

fn Phone.rings_among(self, lane: Crew, places: [F64]) -> List<F64> {
  places.filter(meters => @shows_ring(lane, meters))
}

// Whether the plumb line hangs over the spot where strikes land in the upper lane, with open water
// and then the Hamsa's white neck just behind it.
fn Phone.shows_prow(self) -> Bool {
  (x, y) = (@model.boat_x, @waterline(:naga) - 1.7 * @model.meter)
  [0.0, 0.3, 0.78].map(off => tone_at(@tab, x + off * @model.meter, y) > 200) == [true, false, true]
}

test "on a phone, rings lie where they were made, are seen coming, and are struck at the prow" {
  set_time_limit(5m)
  phone = Phone(each(Model.upright, Model.sideways, Model.unfolded))

  // The Hamsa strokes at 13.29 s, and the Naga at 13.54 s. Both then make 10 m a second.
  wait(13_290ms)
  phone.tap(:hamsa, 250ms)
  phone.tap(:naga, 460ms)
  expect phone.rings_among(:naga, [4.1, 4.6, 5.1, 7.1]) == [4.6]
  expect phone.rings_among(:hamsa, [4.6, 6.6, 7.1, 7.6]) == [7.1]

  // The Naga strokes again 20 ms before the turn. That ring is in view during the countdown.
  phone.tap(:naga, 4s)
  expect phone.tab.count(css(".advice")) == 2 and phone.shows_ring(:naga, 10.2)
  expect phone.shows_prow()

  // The trip home begins at 20.02 s. At 20.75 s, the lower lane's first ring is a second away.
  wait(2750ms)
  expect phone.shows_ring(:hamsa, 10.0) and phone.shows_ring(:naga, 2.9)
  wait(290ms)
  phone.tap(:hamsa, 210ms)

  // The word for one strike doesn't hide the next ring.
  expect feedback(phone.tab, :naga) == ["Clean!"] and phone.shows_ring(:naga, 2.5)
  wait(250ms)
  for lane in Crew.all {
    expect phone.shows_ring(lane, 0.0)
    phone.tap(lane.rival(), 250ms)
    expect feedback(phone.tab, lane) == ["Clean!"]
  }
}

type Outline = smooth | jagged

// The shape of the ring that's this far to the left of the boat, if its rim is 1.1 m from its
// heart. Straight below the heart, a smooth rim passes where a jagged one has the hollow of a
// tooth.
fn Phone.outline(self, lane: Crew, meters: F64) -> Outline? {
  meter = @model.meter
  (x, y) = (@model.boat_x - meters * meter, @waterline(lane))
  is_bright = [(-1.2, 0.0), (-1.03, 0.0), (0.0, 0.44), (0.0, 0.72)].map(
    ((across, down)) => tone_at(@tab, x + across * meter, y + down * meter) > 170
  )
  if not @shows_ring(lane, meters) { return none }
  if is_bright == [false, true, true, false] { return :smooth }
  if is_bright == [false, true, false, true] { :jagged } else { none }
}

test "on a phone, a broken ring is jagged from its first frame, and still is on the way home" {
  set_time_limit(5m)
  phone = Phone(each(Model.upright, Model.sideways, Model.unfolded))

  // The Naga's gaps are 0.5 and 0.7 s, and the Hamsa's are both 0.6 s. They end 10 ms before a
  // frame.
  wait(12_290ms)
  phone.tap(:naga, 0ms)
  phone.tap(:hamsa, 500ms)
  phone.tap(:naga, 100ms)
  phone.tap(:hamsa, 600ms)
  phone.tap(:naga, 0ms)
  phone.tap(:hamsa, 10ms)
  expect phone.outline(:naga, 0.088) == :jagged and phone.outline(:hamsa, 0.1) == :smooth

  // The trip home begins at 20.02 s, with those rings 14.664 and 15.3 m off.
  wait(7500ms)
  expect phone.outline(:naga, 4.864) == :jagged and phone.outline(:hamsa, 5.5) == :smooth
}

// An upright phone's size. Then, worked out by hand, where the close-up's bright rim is, and where
// the strokes land in each lane.
table Upright | size: (Int, Int) | center: (F64, F64) | radius: F64 | waterlines: (F64, F64) {
  tall        | (390, 800)       | (325.32, 400.00)   | 49.82       | (329.1, 740.5)
  common      | (360, 640)       | (300.29, 323.58)   | 45.99       | (262.1, 592.7)
  with_bars   | (375, 553)       | (312.80, 288.92)   | 47.90       | (224.9, 512.4)
  smallest    | (320, 454)       | (266.93, 238.97)   | 40.88       | (184.3, 420.7)
  folded      | (280, 653)       | (233.56, 326.50)   | 35.77       | (269.6, 604.3)
}

// The tones at twelve points that are this many of the close-up's radii from its center.
fn Upright.tones_around(self, tab: BrowserTab, radii: F64) -> List<Int> {
  List.filled_by(12, hour => {
    (angle, reach) = (tau * F64(hour) / 12.0, radii * @radius)
    tone_at(tab, @center.0 + reach * angle.cos(), @center.1 + reach * angle.sin())
  })
}

// This counts the close-up's black edge, which adds a twentieth.
fn Upright.is_clear_of(self, box: BoundingBox) -> Bool {
  across = @center.0.clamp(box.x, box.x + box.width) - @center.0
  down = @center.1.clamp(box.y, box.y + box.height) - @center.1
  across.hypot(down) > 1.05 * @radius
}

// All the water that a lane's boat and rings pass over, from the flag's top to the tip of a tooth.
fn Upright.course(self, waterline: F64) -> BoundingBox {
  unit = F64(@size.0) / 820.0
  BoundingBox { x: 0.0, y: waterline - 108.0 * unit, width: F64(@size.0), height: 135.0 * unit }
}

fn expect_large_close_ups(tab: BrowserTab) {
  for phone in Upright.all {
    tab.resize(phone.size.0, phone.size.1, pixel_ratio: 4.0)
    wait(250ms)
    expect 2.0 * phone.radius >= F64(phone.size.0) / 4.0
    expect phone.tones_around(tab, 1.0).all(tone => tone > 120)
    expect phone.tones_around(tab, 1.03).all(tone => tone < 15)

    courses = [phone.course(phone.waterlines.0), phone.course(phone.waterlines.1)]
    expect courses.all(course => phone.is_clear_of(course))
    expect tab.bounding_boxes(css("p, button, .pad span")).all(box => phone.is_clear_of(box))

    // The countdown has made way for the close-up, and mustn't hide anything in its turn.
    if tab.count(css(".countdown")) == 0 { continue }
    countdown = tab.bounding_box(css(".countdown"))
    expect not courses.any(course => course.overlaps(countdown))
    expect not tab.bounding_boxes(css(".nameplate")).any(box => box.overlaps(countdown))
  }
}

test "on an upright phone, the close-up is a quarter of the width and covers nothing that matters" {
  set_time_limit(5m)
  tab = begin_festival(device: touch_screen(390, 800))

  // Each look takes 1.25 s. They begin in the first countdown, going out, in the second countdown
  // and coming home.
  for (pause, countdowns) in [(0ms, 1), (2s, 0), (16_500ms, 1), (1s, 0)] {
    tab.resize(390, 800)
    wait(pause)
    expect_large_close_ups(tab)
    expect tab.count(css(".countdown")) == countdowns
  }
}

const cramped: List<(Int, Int)> = [
  (320, 568), (320, 454), (320, 400), (320, 256), (280, 653), (360, 640), (568, 260), (600, 620),
]

// No control or other caption covers any of these, and they're clear of the rings behind each boat.
fn expect_in_the_clear(tab: BrowserTab, captions: Str, count: Int) {
  for (width, height) in cramped {
    tab.resize(width, height)
    unit = min(F64(width) / 820.0, F64(height) / 720.0)
    lane = F64(height) / 2.0 - 24.0 * unit
    stern = min(0.54 * F64(width), F64(width) - 440.0 * unit)
    rings = [lane, F64(height)].map(bottom => BoundingBox {
      x: 0.0,
      y: bottom - 0.153 * lane - 27.0 * unit,
      width: stern + 40.0 * unit,
      height: 54.0 * unit,
    })

    others = tab.bounding_boxes(css("button, .pad span, .plaque p, .cry"))
    boxes = tab.bounding_boxes(css(captions))
    expect boxes.size == count
    for box in boxes {
      expect others.filter(other => other.overlaps(box)) == [box]
      expect not rings.any(row => row.overlaps(box))
      expect box.x >= 0.0 and box.x + box.width <= F64(width)
    }

    expect not tab.overflows_horizontally(css(".lane-naga .nameplate"))
  }
}

test "in a cramped window, the nameplates, lanterns, night and calls are all in the clear" {
  set_time_limit(3m)
  is_touch = each(true, false)
  tab = begin_race(device: if is_touch { touch_screen(320, 454) } else { small_window })
  row(tab, "a", List.filled(24, 500))
  tab.key_down("l")
  hold(tab, "a", 500)
  row(tab, "a", [500, 500, 500])
  expect_in_the_clear(tab, ".plaque p, .cry", 7)

  // The longest nameplate is the Hamsa's, once the Naga has stranded it in the upper lane.
  wait(4s)
  expect tab.texts(css(".lane-naga .nameplate")) == ["White Hamsa 153 m from home"]
  expect_in_the_clear(tab, ".plaque p", 5)
}

// What's painted in a lane, in the picture's units: from where to where it reaches, measured from
// the stern, and how high above the waterline. None of it goes more than 30 below.
table Painted      | from: F64 | to: F64 | height: F64 {
  rings_and_hoop   | -10_000.0 | 112.0   | 48.0
  hull_and_crew    | 0.0       | 410.0   | 80.0
  flag_and_bow     | 175.0     | 410.0   | 110.0
  climbing_pennant | 104.0     | 156.0   | 146.0
}

fn Painted.box(self, lane: Crew, width: F64, height: F64) -> BoundingBox {
  unit = min(width / 820.0, height / 720.0)
  frame = height / 2.0 - 24.0 * unit
  waterline = (if lane == :naga { frame } else { height }) - 0.153 * frame
  BoundingBox {
    x: min(0.54 * width, width - 440.0 * unit) + @from * unit,
    y: waterline - @height * unit,
    width: (@to - @from) * unit,
    height: (@height + 30.0) * unit,
  }
}

// The close-up, as the picture places it, with its black edge.
fn covers_close_up(box: BoundingBox, width: Int, height: Int) -> Bool {
  screen = Screen.fit(width, height, 1.0)
  close_up = CloseUp(screen, Shot(Screening(9, []), :naga, screen.width, screen.frame_height()))
  unit = F64(width) / screen.width
  (x, y) = (close_up.x * unit, F64(height) / 2.0 + close_up.y * unit)
  across = x.clamp(box.x, box.x + box.width) - x
  down = y.clamp(box.y, box.y + box.height) - y
  across.hypot(down) <= (close_up.radius + 6.0) * unit
}

fn expect_clear_reminders(tab: BrowserTab, width: Int, height: Int) {
  tab.resize(width, height)
  expect_whole_advice(tab)
  others = tab.bounding_boxes(css("p, button, .pad span"))
  for lane in Crew.all {
    box = tab.bounding_box(css(".lane-{lane.name} .reminder"))
    top = F64(Int(lane) * height) / 2.0
    expect box.x >= 0.0 and box.x + box.width <= F64(width)
    expect box.y >= top and box.y + box.height <= top + F64(height) / 2.0
    expect others.filter(other => other.overlaps(box)) == [box]
    expect Painted.all.filter(part => part.box(lane, F64(width), F64(height)).overlaps(box)) == []
    expect not covers_close_up(box, width, height)
  }
}

// Whatever the window, a player is told what to wait for as well as what to hold.
fn expect_whole_advice(tab: BrowserTab) {
  for lane in Crew.all {
    [words] = tab.texts(css(".lane-{lane.name} .reminder")) else panic("a lane has one reminder")
    expect ["water slows", "hold {lane.key.lower_ascii()} "].all(
      part => words.lower_ascii().contains(part)
    )
  }
}

// Any narrower, and these would need the shorter wording or the smaller letters.
const tightest: List<(Int, Int)> = [(560, 256), (360, 300)]

test "the reminders are wholly on the screen, and cover nothing that matters" {
  set_time_limit(5m)
  is_touch = each(true, false)
  tab = begin_race(device: if is_touch { touch_screen(320, 568) } else { small_window })
  row_both(tab, List.filled(18, 600))

  // The Naga holds its stroke at 10.8 s. At 11.2 s, both strokes still have their words.
  tab.key_down("a")
  row(tab, "l", [400])
  expect tab.texts(css(".call")) == ["Even", "Even"]
  sizes =
    [(1280, 720), (390, 800), (740, 340), (320, 300), (320, 320), (375, 553)] + cramped + tightest
  for (width, height) in sizes { expect_clear_reminders(tab, width, height) }

  // This is the widest word.
  tab.press("l")
  tab.press("l")
  expect tab.texts(css(".call")) == ["Even", "Too fast!"]
  for (width, height) in sizes { expect_clear_reminders(tab, width, height) }
}

test "the reminder is smaller than the countdown's advice" {
  set_time_limit(3m)
  (width, height) = each((1280, 720), (320, 568), (740, 340))
  tab = begin_festival(device: touch_screen(width, height))
  advice = tab.bounding_boxes(css(".lane-naga .advice, .lane-naga kbd"))
  tab.resize(100, 100)
  wait(12s)
  tab.resize(width, height)
  reminder = tab.bounding_boxes(css(".lane-naga .reminder, .lane-naga kbd"))

  // The second of each is the key, which goes by the size of the letters.
  for i in 0..2 {
    expect reminder[i].width < advice[i].width and reminder[i].height < advice[i].height
  }
}
