// One race, from the first countdown to the finish line.
import ./crew { Both, Crew }
import ./homeward { Homeward, Strike }
import ./outward { Outward, run_on_distance }
import ./river { Current, Reel, River }
import ./units { second }

pub const countdown = 3 * second

// The title card is followed by a glimpse of the boats where they stopped, and then by the splice.
const card_length = 2 * second
const glimpse_length = second

// The scenes of the film, in order.
pub type Scene = ready | outward | title_card | glimpse | traded | homeward | finished

pub type Outcome = won(Crew) | dead_heat

pub type Race {
  pub readonly river: River,
  pub readonly now: Int = -countdown,
  pub readonly out: Both<Outward>,
  // This is none until the splice.
  pub readonly home: Both<Homeward>? = none,
}
  // Each crew comes home over exactly the rings that its rival made.
  claim if @home is some(home) {
    home.naga.rings == @out.hamsa.rings and home.hamsa.rings == @out.naga.rings
  }
  claim (@home is not none) == (@now >= @river.turns_at + card_length + glimpse_length)
  // Nobody starts for home on top of a ring.
  claim every crew: Crew {
    if @now >= @river.turns_at and @out.of(crew).rings.last() is some(ring) {
      @out.of(crew).position - ring.position >= run_on_distance
    }
  }

pub fn Race.new(reel: Reel) -> Race {
  Race { river: River(reel), out: Both { naga: Outward(), hamsa: Outward() } }
}

pub fn Race.splices_at(self) -> Int { @river.turns_at + card_length + glimpse_length }

pub fn Race.heads_home_at(self) -> Int { @splices_at() + countdown }

// How long is left, during either of the two countdowns.
pub fn Race.ticks_to_start(self) -> Int? {
  match @scene() {
    :ready => -@now
    :traded => @heads_home_at() - @now
    else => none
  }
}

pub fn Race.scene(self) -> Scene {
  claim (result == :outward) == (0 <= @now < @river.turns_at)
  claim (result == :title_card) == (0 <= @now - @river.turns_at < card_length)
  claim (result is :homeward | :finished) == (@now >= @river.turns_at + 6 * second)
  claim if result is :homeward | :finished { (result == :finished) == (@outcome() is not none) }

  if @now < 0 { return :ready }
  if @now < @river.turns_at { return :outward }
  if @now < @river.turns_at + card_length { return :title_card }
  if @now < @splices_at() { return :glimpse }
  if @now < @heads_home_at() { return :traded }
  if @outcome() is none { :homeward } else { :finished }
}

// If both boats cross the line in the same tick, the one that's farther over it wins.
pub fn Race.outcome(self) -> Outcome? {
  claim (result is none) == (every crew: Crew { @position(crew) > 0 })
  claim if result == :dead_heat { @position(:naga) == @position(:hamsa) }
  claim if result is some(:won(crew)) {
    @position(crew) <= 0 and @position(crew) < @position(crew.rival())
  }

  home = try @home
  if not home.naga.is_home() and not home.hamsa.is_home() { return none }
  if home.naga.position == home.hamsa.position { return :dead_heat }
  :won(if home.naga.position < home.hamsa.position { :naga } else { :hamsa })
}

pub fn Race.position(self, crew: Crew) -> Int {
  if @home is some(home) { home.of(crew).position } else { @out.of(crew).position }
}

pub fn Race.crew_in(self, lane: Crew) -> Crew {
  if @home is none { lane } else { lane.rival() }
}

// What became of one of a lane's rings, if the boat that's coming home has dealt with it.
pub fn Race.mark_of(self, lane: Crew, ring: Size) -> Strike? {
  (try @home).of(lane.rival()).mark_of(ring)
}

// A key does nothing unless the boats are racing.
pub fn Race.press(edit self, crew: Crew) {
  claim if old @scene() != :outward { @out == old @out }
  claim if old @scene() != :homeward { @home == old @home }
  claim @river == old @river and @now == old @now

  // On either leg, the crew's own boat gets the press, once, and its rival's is left alone.
  claim if old @scene() == :outward { @out.of(crew) == after_stroke(old @out.of(crew)) }
  claim @out.of(crew.rival()) == old @out.of(crew.rival())
  claim if old @scene() == :homeward and old @home is some(before) {
    @home is some(home)
      and home.of(crew) == after_strike(before.of(crew))
      and home.of(crew.rival()) == before.of(crew.rival())
  }

  match @scene() {
    :outward => @out.of(crew).press()
    :homeward => if edit @home is some(home) { home.of(crew).press() }
    else => return
  }
}

pub fn Race.tick(edit self) {
  claim @river == old @river
  claim if old @scene() == :finished { self == old self } else { @now == old @now + 1 }

  // Each boat moves exactly once while it's racing, and otherwise stays as it is.
  claim every crew: Crew {
    before = (old @out).of(crew)
    @out.of(crew)
      == if old @scene() == :outward {
        after_tick_out(before, @river.current(old @now), @now == @river.turns_at)
      } else {
        before
      }
  }

  claim if old @home is some(before) {
    @home is some(home)
      and if old @scene() == :homeward {
        every crew: Crew { home.of(crew) == after_tick_home(before.of(crew)) }
      } else {
        home == before
      }
  }

  // Neither the current nor the splice ever moves a ring.
  claim every crew: Crew { @out.of(crew).rings == (old @out).of(crew).rings }

  // At the splice, each boat takes the other's place.
  claim if old @home is none and @home is not none {
    every crew: Crew { @position(crew) == (old self).position(crew.rival()) }
  }

  claim if old @home is none and @home is some(home) {
    every crew: Crew { home.of(crew) == Homeward.inherit(@out.of(crew.rival())) }
  }

  match @scene() {
    :outward => {
      current = @river.current(@now)
      @out.naga.tick(current)
      @out.hamsa.tick(current)
    }
    :homeward => if edit @home is some(home) {
      home.naga.tick()
      home.hamsa.tick()
    }
    :finished => return
    else => {}
  }

  // This is read first, since a method can only be called while the claims on Race hold. At the
  // splice they don't, until the boats have traded places.
  splices_at = @splices_at()
  @now += 1
  if @now == @river.turns_at {
    @out.naga.run_on()
    @out.hamsa.run_on()
  }

  if @now == splices_at {
    @home = Both { naga: Homeward.inherit(@out.hamsa), hamsa: Homeward.inherit(@out.naga) }
  }
}

// What one press or one tick makes of a lone boat. The claims above hold a race's boats to these,
// so whatever is proved of a lone boat's trip is true of it in a race.
fn after_stroke(take boat: Outward) -> Outward {
  boat.press()
  boat
}

fn after_strike(take boat: Homeward) -> Homeward {
  boat.press()
  boat
}

fn after_tick_out(take boat: Outward, current: Current, is_last: Bool) -> Outward {
  boat.tick(current)
  if is_last { boat.run_on() }
  boat
}

fn after_tick_home(take boat: Homeward) -> Homeward {
  boat.tick()
  boat
}
