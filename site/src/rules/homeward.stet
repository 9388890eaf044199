// A boat on its way home, over the rings that its rival left.
import ./outward { Outward, Ring, are_spaced }
import ./units { recovery, ring_radius, top_speed }

// A strike within this distance of a ring's center is clean.
pub const heart_radius = 450

const pickup = 2

// What came of a press, or of a ring that went by without one. Each holds the boat to a speed for
// some ticks, or until it strikes a ring.
pub table Strike | speed: Int | ticks: Int {
  clean          | top_speed  | 0
  early          | 80         | 25
  late           | 80         | 25
  snag           | 50         | 50
  missed         | 45         | 150
  splash         | 30         | 100
}

pub type Homeward {
  // The rival's rings, in the order in which they were made.
  pub readonly rings: List<Ring>,
  // What became of each ring so far, beginning with the last that was made.
  pub readonly marks: List<Strike> = [],
  pub readonly position: Int,
  pub readonly speed: Int = top_speed,
  pub readonly last_strike: Strike? = none,
  pub readonly since_press: Int = recovery,
  // A miss is timed apart from the last press, so that neither's penalty cuts the other's short.
  pub readonly since_miss: Int? = none,
  pub readonly splashes: Int = 0,
}
  claim are_spaced(@rings) and @marks.size <= @rings.size
  // However badly it's rowed, a boat keeps moving, so every race comes to an end.
  claim Strike.splash.speed <= @speed <= top_speed

pub fn Homeward.inherit(rival: Outward) -> Homeward {
  claim result.position == rival.position and result.rings == rival.rings

  Homeward { rings: rival.rings, position: rival.position }
}

// The only ring that can be struck is the latest of those that are left.
pub fn Homeward.next_ring(self) -> Ring? {
  claim result == @rings.reversed().get(@marks.size)

  @rings[..@rings.size - @marks.size].last()
}

// What became of the ring with this index, if the boat has dealt with it.
pub fn Homeward.mark_of(self, ring: Size) -> Strike? { @marks.get(@rings.size - 1 - ring) }

pub fn Homeward.rings_struck(self) -> Int { @marks.count(mark => mark != :missed) }

pub fn Homeward.snags(self) -> Int { @marks.count(mark => mark == :snag) }

pub fn Homeward.is_home(self) -> Bool { @position <= 0 }

// After a splash the paddles are tangled, and pressing again only tangles them afresh.
pub fn Homeward.is_tangled(self) -> Bool { @last_strike == :splash and @since_press < recovery }

pub fn Homeward.press(edit self) {
  spec is_on_ring =
    old (@next_ring() is some(ring) and (@position - ring.position).abs() <= ring_radius)
  claim (@marks.size > old @marks.size) == (is_on_ring and not old @is_tangled())
  claim @rings == old @rings and @position == old @position

  // Any ring's heart is clean, and only a broken ring's rim is a snag.
  claim if @marks.size > old @marks.size and old @next_ring() is some(ring) {
    is_in_heart = (@position - ring.position).abs() <= heart_radius
    @last_strike is some(strike)
      and @marks == old @marks + [strike]
      and (strike == :clean) == is_in_heart
      and (strike == :snag) == (ring.is_broken and not is_in_heart)
      and (strike is :early | :late) == (not ring.is_broken and not is_in_heart)
  }

  strike = @judge()
  if strike == :splash {
    @splashes += 1
  } else {
    @marks.push(strike)
    @since_miss = none
  }

  @since_press = 0
  @last_strike = strike
  @speed = strike.speed
}

fn Homeward.judge(self) -> Strike {
  ring = @next_ring() else return :splash
  short_by = @position - ring.position
  if @is_tangled() or short_by.abs() > ring_radius { return :splash }
  if short_by.abs() <= heart_radius { return :clean }
  if ring.is_broken { :snag } else if short_by > 0 { :early } else { :late }
}

pub fn Homeward.tick(edit self) {
  claim @rings == old @rings and @position < old @position

  @position -= @speed
  @since_press += 1
  @since_miss = @since_miss.map(ticks => ticks + 1)
  if @since_press >= (@last_strike?.ticks else 0) { @speed = min(@speed + pickup, top_speed) }
  if @next_ring() is some(ring) and @position < ring.position - ring_radius {
    @marks.push(:missed)
    @since_miss = 0
  }

  if @since_miss is some(ticks) and ticks < Strike.missed.ticks {
    @speed = min(@speed, Strike.missed.speed)
  }
}
