// What's true of a whole trip out, however long it is. Each function rows a boat in some manner,
// and claims what comes of it. The page never calls them: they're here to be proved.
import ./outward { Outward, Ring, full_swing, glide, leeway, mooring }
import ./river { Current }
import ./units { recovery, top_speed }

// The time from one press of the key to the next, as the river's current at each of its ticks.
pub type Gap = List<Current>

fn is_even(gap: [Current], previous: [Current]) -> Bool {
  -leeway <= gap.size - previous.size <= leeway
}

// No way of pressing the key beats the top speed.
pub fn nothing_beats_top_speed(gaps: [Gap]) -> Outward {
  claim result.position <= mooring + top_speed * gaps.sum(gap => gap.size)

  var boat = Outward()
  for at, gap in gaps {
    invariant boat.position <= mooring + top_speed * gaps[..at].sum(done => done.size)

    boat.press()
    coast(edit boat, gap)
  }

  boat
}

// Even strokes hold the top speed all the way, and leave only whole rings.
pub fn even_strokes_travel_farthest(gaps: [Gap]) -> Outward {
  require every gap in gaps { full_swing <= gap.size <= glide }
  require every i in 1..gaps.size { is_even(gaps[i], gaps[i - 1]) }
  claim result.position == mooring + top_speed * gaps.sum(gap => gap.size)
  claim every ring in result.rings { not ring.is_broken }

  var boat = Outward()
  for at, gap in gaps {
    invariant boat.position == mooring + top_speed * gaps[..at].sum(done => done.size)
    invariant remembers(boat, gaps[..at])

    boat.press()
    coast(edit boat, gap)
  }

  boat
}

// One uneven gap, with a stroke after it, is enough to fall short of that.
pub fn a_stutter_covers_less_water(gaps: [Gap], uneven: Int) -> Outward {
  require every gap in gaps { gap.size >= recovery }
  require 1 <= uneven < gaps.size - 1 and not is_even(gaps[uneven], gaps[uneven - 1])
  claim result.position < mooring + top_speed * gaps.sum(gap => gap.size)

  var boat = Outward()
  for at, gap in gaps {
    spec farthest = mooring + top_speed * gaps[..at].sum(done => done.size)

    invariant if at > uneven + 1 { boat.position < farthest } else { boat.position <= farthest }
    invariant remembers(boat, gaps[..at])

    boat.press()
    coast(edit boat, gap)
  }

  boat
}

// However the key is pressed, a ring is broken exactly when its stroke was a full stutter. This
// times the strokes by a clock of its own, and returns their ticks with the boat.
pub fn only_a_full_stutter_breaks_a_ring(gaps: [Gap]) -> (Outward, List<Int>) {
  claim are_broken_by(result.0.rings, result.1)

  var boat = Outward(), strokes = List<Int>(), now = 0
  for gap in gaps {
    spec count = strokes.size

    invariant are_broken_by(boat.rings, strokes)
    invariant if count == 0 { boat.since_press >= recovery } else { boat.since_press == 0 }
    invariant if count > 0 { boat.since_stroke == now - strokes[count - 1] }
    invariant if count >= 2 {
      boat.beat == strokes[count - 1] - strokes[count - 2]
    } else {
      boat.beat is none
    }

    coast(edit boat, gap)
    now += gap.size
    if strokes.is_empty() or gap.size >= recovery { strokes.push(now) }
    boat.press()
  }

  (boat, strokes)
}

spec fn are_broken_by(rings: [Ring], strokes: [Int]) -> Bool {
  rings.size == strokes.size and every i in 0..strokes.size {
    rings[i].is_broken
      == (i >= 2
        and ((strokes[i] - strokes[i - 1]) - (strokes[i - 1] - strokes[i - 2])).abs() >= 17)
  }
}

// A crew that hammers all the way never gets in a second stroke.
pub fn hammering_makes_one_stroke(gaps: [Gap]) -> Outward {
  require every gap in gaps { gap.size < recovery }
  claim result.rings.size == 1

  var boat = Outward()
  boat.press()
  for gap in gaps {
    coast(edit boat, gap)
    boat.press()
  }

  boat
}

// Whether the boat has made a stroke before each of these gaps, and is ready for another.
spec fn remembers(boat: Outward, gaps: [Gap]) -> Bool {
  boat.rings.size == gaps.size
    and boat.since_press >= recovery
    and (gaps.size == 0 or boat.since_stroke == gaps[gaps.size - 1].size)
    and if gaps.size >= 2 { boat.beat == gaps[gaps.size - 2].size } else { boat.beat is none }
}

fn coast(edit boat: Outward, gap: [Current]) {
  claim has_coasted(old boat, boat, gap.size)

  for current in gap { boat.tick(current) }
}

spec fn has_coasted(start: Outward, boat: Outward, ticks: Int) -> Bool {
  farthest = start.position + top_speed * ticks
  is_gliding = start.speed == top_speed and boat.since_stroke <= glide
  boat.rings == start.rings
    and boat.beat == start.beat
    and boat.since_press == start.since_press + ticks
    and boat.since_stroke == start.since_stroke + ticks
    and boat.speed <= start.speed
    and boat.position <= farthest
    and (if is_gliding { boat.speed == top_speed and boat.position == farthest } else { true })
    and (start.speed == top_speed or ticks == 0 or boat.position < farthest)
}
