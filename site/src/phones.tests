// These look at the rings on three phones, whose screens lay the picture out differently.
import test_tabs { BoundingBox, BrowserTab, css, wait }
import ./playing { begin_race, boat_x, feedback, tone_at, touch_screen }
import ./rules/crew { Crew }

with test_tabs

// A phone's size and pixel ratio. Then, worked out by hand, how long a meter is there, and where
// the strokes land in each lane.
table Model | size: (Int, Int) | ratio: F64 | meter: F64 | boat_x: F64 | waterlines: (F64, F64) {
  upright   | (360, 640)       | 3.0        | 14.05      | 166.8       | (262.1, 592.6)
  sideways  | (740, 340)       | 2.0        | 15.11      | 399.6       | (134.4, 315.7)
  unfolded  | (600, 620)       | 3.0        | 23.41      | 278.0       | (247.7, 575.3)
}

data Phone { model: Model, tab: BrowserTab }

// Returns as the first countdown of reel 9 ends.
fn Phone.new(model: Model) -> Phone {
  device = touch_screen(model.size.0, model.size.1, pixel_ratio: model.ratio)
  Phone { model, tab: begin_race(device: device) }
}

fn Phone.tap(self, crew: Crew, then: Duration) {
  @tab.tap(css(".pad-{crew.name}"))
  wait(then)
}

fn Phone.waterline(self, lane: Crew) -> F64 {
  if lane == :naga { @model.waterlines.0 } else { @model.waterlines.1 }
}

// Whether a ring's heart is painted this far to the left of the boat, to within 0.2 m, with no
// caption or control over the ring.
fn Phone.shows_ring(self, lane: Crew, meters: F64) -> Bool {
  meter = @model.meter
  (x, y) = (@model.boat_x - meters * meter, @waterline(lane))
  is_bright = [-0.6, -0.25, 0.25, 0.6].map(off => tone_at(@tab, x + off * meter, y) > 200)
  ring = BoundingBox { x: x - 1.1 * meter, y: y - meter / 2.0, width: 2.2 * meter, height: meter }
  covers = @tab.bounding_boxes(css("p, button, .pad span, .title-card"))
  is_bright == [false, true, true, false] and not covers.any(cover => cover.overlaps(ring))
}

fn Phone.rings_among(self, lane: Crew, places: [F64]) -> List<F64> {
  places.filter(meters => @shows_ring(lane, meters))
}

// Whether the plumb line hangs over the spot where strikes land in the upper lane, with open water
// and then the Hamsa's white neck just behind it.
fn Phone.shows_prow(self) -> Bool {
  (x, y) = (@model.boat_x, @waterline(:naga) - 1.7 * @model.meter)
  [0.0, 0.3, 0.78].map(off => tone_at(@tab, x + off * @model.meter, y) > 200) == [true, false, true]
}

test "on a phone, rings lie where they were made, are seen coming, and are struck at the prow" {
  set_time_limit(5m)
  phone = Phone(each(Model.upright, Model.sideways, Model.unfolded))

  // The Hamsa strokes at 13.29 s, and the Naga at 13.54 s. Both then make 10 m a second.
  wait(13_290ms)
  phone.tap(:hamsa, 250ms)
  phone.tap(:naga, 460ms)
  expect phone.rings_among(:naga, [4.1, 4.6, 5.1, 7.1]) == [4.6]
  expect phone.rings_among(:hamsa, [4.6, 6.6, 7.1, 7.6]) == [7.1]

  // The Naga strokes again 20 ms before the turn. That ring is in view during the countdown.
  phone.tap(:naga, 4s)
  expect phone.tab.count(css(".advice")) == 2 and phone.shows_ring(:naga, 10.2)
  expect phone.shows_prow()

  // The trip home begins at 20.02 s. At 20.75 s, the lower lane's first ring is a second away.
  wait(2750ms)
  expect phone.shows_ring(:hamsa, 10.0) and phone.shows_ring(:naga, 2.9)
  wait(290ms)
  phone.tap(:hamsa, 210ms)

  // The word for one strike doesn't hide the next ring.
  expect feedback(phone.tab, :naga) == ["Clean!"] and phone.shows_ring(:naga, 2.5)
  wait(250ms)
  for lane in Crew.all {
    expect phone.shows_ring(lane, 0.0)
    phone.tap(lane.rival(), 250ms)
    expect feedback(phone.tab, lane) == ["Clean!"]
  }
}

type Outline = smooth | jagged

// The shape of the ring that's this far to the left of the boat, if its rim is 1.1 m from its
// heart. Straight below the heart, a smooth rim passes where a jagged one has the hollow of a
// tooth.
fn Phone.outline(self, lane: Crew, meters: F64) -> Outline? {
  meter = @model.meter
  (x, y) = (@model.boat_x - meters * meter, @waterline(lane))
  is_bright = [(-1.2, 0.0), (-1.03, 0.0), (0.0, 0.44), (0.0, 0.72)].map(
    ((across, down)) => tone_at(@tab, x + across * meter, y + down * meter) > 170
  )
  if not @shows_ring(lane, meters) { return none }
  if is_bright == [false, true, true, false] { return :smooth }
  if is_bright == [false, true, false, true] { :jagged } else { none }
}

test "on a phone, a broken ring is jagged from its first frame, and still is on the way home" {
  set_time_limit(5m)
  phone = Phone(each(Model.upright, Model.sideways, Model.unfolded))

  // The Naga's gaps are 0.5 and 0.7 s, and the Hamsa's are both 0.6 s. They end 10 ms before a
  // frame.
  wait(12_290ms)
  phone.tap(:naga, 0ms)
  phone.tap(:hamsa, 500ms)
  phone.tap(:naga, 100ms)
  phone.tap(:hamsa, 600ms)
  phone.tap(:naga, 0ms)
  phone.tap(:hamsa, 10ms)
  expect phone.outline(:naga, 0.088) == :jagged and phone.outline(:hamsa, 0.1) == :smooth

  // The trip home begins at 20.02 s, with those rings 14.664 and 15.3 m off.
  wait(7500ms)
  expect phone.outline(:naga, 4.864) == :jagged and phone.outline(:hamsa, 5.5) == :smooth
}
