// What's true of a whole trip home, whatever rhythm the rival left. As in outward_promises.stet,
// these functions are here to be proved.
import ./homeward { Homeward, heart_radius }
import ./outward { Outward, run_on_distance }
import ./units { recovery, ring_radius, top_speed }

// How far short of a ring a crew means to strike, or past it if that's negative. This allows
// 35 ms of error either way.
pub type Aim = Int where -350 <= it <= 450

// The fewest ticks that matching a rhythm ever needs between two presses.
const quickest_press = 13

// A crew that presses as it reaches each ring, with any such error at each, strikes every ring
// cleanly and comes home at top speed. This returns the boat, and how many ticks it took.
pub fn any_rhythm_can_be_matched(take rival: Outward, aims: [Aim]) -> (Homeward, Int) {
  require aims.size == rival.rings.size
  claim terminates
  claim result.0.is_home() and result.0.splashes == 0
  claim result.0.marks.size == aims.size and every mark in result.0.marks { mark == :clean }
  claim top_speed * (result.1 - 1) < old rival.position + run_on_distance

  rival.run_on()
  var boat = Homeward.inherit(rival), ticks = 0
  while not boat.is_home() {
    invariant boat.rings == rival.rings and boat.splashes == 0 and not boat.is_tangled()
    invariant boat.speed == top_speed and boat.position == rival.position - top_speed * ticks
    invariant if boat.next_ring() is some(ring) {
      boat.position - ring.position >= -heart_radius
        and (boat.since_press >= quickest_press
          or boat.position - ring.position + top_speed * boat.since_press
            >= heart_radius + top_speed * quickest_press)
    }

    decreases boat.position + top_speed

    if boat.next_ring() is some(ring) and boat.position - ring.position <= aims[boat.marks.size] {
      press_humanly(edit boat)
    }

    boat.tick()
    ticks += 1
  }

  (boat, ticks)
}

fn press_humanly(edit boat: Homeward) {
  proved require boat.since_press >= quickest_press

  boat.press()
}

// A ring that goes by holds the boat to 45% of top speed for 1.5 s, whatever state it was in. No
// pressing gets it out of that, short of striking another ring. The boat here is about to miss one,
// and `presses` says how many times the key is pressed in each tick after it has.
pub fn a_missed_ring_is_always_paid_for(take boat: Homeward, presses: [Size]) -> Homeward {
  require boat.next_ring() is some(ring)
    and boat.position - boat.speed < ring.position - ring_radius
  require presses.size <= 150
  spec missed_at = old (boat.position - boat.speed)
  claim if result.rings_struck() == old boat.rings_struck() {
    missed_at - result.position <= 45 * presses.size
  }

  boat.tick()
  spec struck = boat.rings_struck()
  for ticks, times in presses {
    invariant is_held_back(boat, struck, ticks)
    invariant boat.rings_struck() > struck or missed_at - boat.position <= 45 * ticks

    for _ in 0..times {
      invariant is_held_back(boat, struck, ticks)
      invariant boat.rings_struck() > struck or missed_at - boat.position <= 45 * ticks

      boat.press()
    }

    boat.tick()
  }

  boat
}

// Whether the boat is still paying for a miss of this many ticks ago, unless it has struck more
// rings than it had then.
spec fn is_held_back(boat: Homeward, struck: Int, ticks: Int) -> Bool {
  if boat.rings_struck() != struck { return boat.rings_struck() > struck }
  boat.since_miss is some(since) and since <= ticks and (ticks >= 150 or boat.speed <= 45)
}

// A strike on a broken ring's rim holds the boat to half of top speed for 0.5 s, if the key is then
// left alone. It's only slower than that if it misses a ring meanwhile.
pub fn a_snag_is_paid_for(take boat: Homeward, ticks: Size) -> Homeward {
  require boat.next_ring() is some(ring)
    and ring.is_broken
    and 450 < (boat.position - ring.position).abs() <= 1100
  require not boat.is_tangled() and ticks <= 50
  claim old boat.position - result.position <= 50 * ticks
  claim if result.marks.size == old boat.marks.size + 1 {
    old boat.position - result.position == 50 * ticks
  }

  boat.press()
  for done in 0..ticks {
    invariant (done == 50 or boat.speed <= 50) and old boat.position - boat.position <= 50 * done
    invariant if boat.marks.size == old boat.marks.size + 1 {
      boat.since_miss is none
        and boat.speed >= 50
        and old boat.position - boat.position == 50 * done
    }

    boat.tick()
  }

  boat
}

// A crew that hammers all the way never strikes a ring, and makes under a third of top speed.
pub fn hammering_crawls_home(take rival: Outward, gaps: [Size]) -> Homeward {
  require every gap in gaps { gap < recovery }
  claim every mark in result.marks { mark == :missed }
  claim 3 * (old rival.position + run_on_distance - result.position) <= top_speed * gaps.sum()

  rival.run_on()
  var boat = Homeward.inherit(rival)
  boat.press()
  for at, gap in gaps {
    for ticks in 0..gap {
      invariant is_floundering(boat) and boat.since_press == ticks
      invariant 3 * (rival.position - boat.position) <= top_speed * (gaps[..at].sum() + ticks)

      boat.tick()
    }

    boat.press()
  }

  boat
}

spec fn is_floundering(boat: Homeward) -> Bool {
  boat.is_tangled() and 3 * boat.speed <= top_speed and every mark in boat.marks { mark == :missed }
}
