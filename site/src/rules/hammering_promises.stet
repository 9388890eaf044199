// Whole races between good timing and any rival. As in outward_promises.stet, these functions are
// here to be proved. They have their own figures, which are README.md's, so that retuning the rules
// can't quietly change what's promised.
import ./crew { Crew }
import ./homeward { Homeward }
import ./homeward_promises { Aim }
import ./outward { Outward, Ring, mooring, run_on_distance }
import ./race { Race }
import ./river { Reel, full_current }
import ./units { meter, second, top_speed }

// Good timing. The first stroke comes within a second of the drum, and the rest are even. Fifty of
// them outlast any reel. Coming home, the crew presses once for each ring.
pub type Timing { delay: Int, gaps: List<Int>, aims: List<Aim> }
  claim 0 <= @delay <= second and @gaps.size >= 50
  claim every gap in @gaps { 45 <= gap <= 80 }
  claim every i in 1..@gaps.size { -5 <= @gaps[i] - @gaps[i - 1] <= 5 }

// Any way at all of rowing one leg, as how many times the key is pressed in each tick. The other
// two fields add any presses that are needed to make it hammer all the way, or have that flurry.
pub data Manner { presses: List<Size>, is_hammering: Bool, flurry: Flurry? = none }

// A crew that's hammering never leaves its key for 0.3 s.
const longest_idle = 29

// The least that can be called hammering: the ticks of two presses that are under 0.3 s apart.
pub data Flurry { first: Size, last: Size } where first <= last <= first + longest_idle

pub fn hammering_loses_to_good_timing(
  reel: Reel,
  crew: Crew,
  timing: Timing,
  rival_out: Manner,
  rival_home: Manner,
) -> Race {
  claim terminates
  claim if rival_out.is_hammering or rival_home.is_hammering {
    result.outcome() == :won(crew) and result.position(crew.rival()) >= 90 * meter
  }

  // One flurry is enough to lose, anywhere on either leg, however well the rest is rowed.
  claim if timing.delay == 0 and rival_out.has_flurried_by(result.river.turns_at) {
    result.outcome() == :won(crew)
  }

  claim if timing.delay == 0 and rival_home.has_flurried_by(result.now - result.heads_home_at()) {
    result.outcome() == :won(crew)
  }

  // Nor is there any other trick that beats good timing which starts on the drum.
  claim if timing.delay == 0 {
    result.outcome() == :won(crew) or result.outcome() == :dead_heat
  }

  var race = Race(reel)
  wait_until(edit race, 0)
  row_out(edit race, crew, timing, rival_out)
  wait_until(edit race, race.heads_home_at())
  row_home(edit race, crew, timing, rival_home)
  race
}

// Nobody presses here, since Race.press claims that a key does nothing between the legs.
fn wait_until(edit race: Race, time: Int) {
  proved require race.now <= time <= 0
    or (race.now == race.river.turns_at and time == race.heads_home_at())
  claim race.now == time and has_waited(old race, race)

  while race.now < time {
    decreases time - race.now

    race.tick()
  }
}

spec fn has_waited(start: Race, race: Race) -> Bool {
  race.river == start.river and race.out == start.out and has_not_left_for_home(race)
}

spec fn has_not_left_for_home(race: Race) -> Bool {
  home = race.home else return true
  is_untouched(home.naga, race.out.hamsa.position, 0)
    and is_untouched(home.hamsa, race.out.naga.position, 0)
}

fn Manner.presses_at(self, tick: Int, idle: Int) -> Size {
  var least = Size(0)
  if @flurry?.first == tick { least += 1 }
  if @flurry?.last == tick { least += 1 }
  if @is_hammering and idle >= longest_idle { least = max(least, 1) }
  max(@presses.get(tick) else 0, least)
}

spec fn Manner.has_flurried_by(self, tick: Int) -> Bool {
  @flurry is some(flurry) and flurry.last < tick
}

fn row_out(edit race: Race, crew: Crew, timing: Timing, rival: Manner) {
  proved require race.now == 0 and race.out.naga == Outward() and race.out.hamsa == Outward()
  claim race.now == race.river.turns_at
  claim rowed(race, crew) >= top_speed * (race.now - timing.delay)
  claim are_far_apart(race.out.of(crew).rings)
  claim rowed(race, crew.rival()) <= top_speed * race.now
  claim if rival.has_flurried_by(race.now) { rowed(race, crew.rival()) < top_speed * race.now }
  claim if rival.is_hammering {
    rowed(race, crew.rival()) <= full_current * race.now + 10 * meter
  }

  var strokes = 0, due = timing.delay, idle = 0
  while race.scene() == :outward {
    invariant 0 <= race.now <= race.river.turns_at and race.river == old race.river
    invariant race.now <= due and 0 <= 45 * strokes <= due
    invariant keeps_time(race.out.of(crew), timing, strokes, due - race.now)
    invariant if strokes == 0 { due == timing.delay }
    invariant rowed(race, crew) >= top_speed * (race.now - timing.delay)
    invariant rowed(race, crew.rival()) <= top_speed * race.now
    invariant if rival.flurry is some(flurry) and flurry.first < race.now {
      race.out.of(crew.rival()).since_press <= race.now - flurry.first
    }

    invariant if rival.has_flurried_by(race.now) {
      rowed(race, crew.rival()) < top_speed * race.now
    }

    invariant if rival.is_hammering { is_clashing(race, crew.rival(), idle) }
    decreases race.river.turns_at - race.now

    if race.now == due {
      race.press(crew)
      due += timing.gaps[strokes]
      strokes += 1
    }

    presses = rival.presses_at(race.now, idle)
    press_going_out(edit race, crew.rival(), presses, edit idle)
    race.tick()
    idle += 1
  }
}

fn press_going_out(edit race: Race, crew: Crew, times: Size, edit idle: Int) {
  proved require race.scene() == :outward
  claim is_only_pressed(old race, race, crew)
  claim idle == if times > 0 { 0 } else { old idle }
  claim if old is_clashing(race, crew, idle) { is_clashing(race, crew, idle) }
  claim pays_going_out(old race.out.of(crew), race.out.of(crew), times)

  for done in 0..times {
    invariant pays_going_out(old race.out.of(crew), race.out.of(crew), done)

    race.press(crew)
    idle = 0
  }
}

// Whether these presses, all in one tick, have slowed the boat if any of them came too soon.
spec fn pays_going_out(start: Outward, boat: Outward, presses: Int) -> Bool {
  if presses == 0 { return boat == start }
  boat.since_press == 0
    and (boat.speed < top_speed or (presses == 1 and start.since_press > longest_idle))
}

// Good timing leaves at least 4.5 m between its rings.
spec fn are_far_apart(rings: [Ring]) -> Bool {
  every i in 1..rings.size { rings[i].position - rings[i - 1].position >= 4500 }
}

// Whether no time has passed, nothing has moved, and the other crew's boat is as it was.
spec fn is_only_pressed(start: Race, race: Race, crew: Crew) -> Bool {
  race.river == start.river
    and race.now == start.now
    and race.position(crew) == start.position(crew)
    and race.out.of(crew.rival()) == start.out.of(crew.rival())
    and race.home?.of(crew.rival()) == start.home?.of(crew.rival())
}

// How far out a crew has come, leaving aside the run behind the title card.
spec fn rowed(race: Race, crew: Crew) -> Int {
  run_on = if race.now < race.river.turns_at { 0 } else { run_on_distance }
  race.out.of(crew).position - mooring - run_on
}

// Whether the boat has made this many even strokes, and its next will be even after `wait` ticks.
spec fn keeps_time(boat: Outward, timing: Timing, strokes: Int, wait: Int) -> Bool {
  if boat.rings.size != strokes or strokes > timing.gaps.size { return false }
  if strokes == 0 { return boat.since_press > longest_idle }
  boat.speed == top_speed
    and boat.position - boat.rings[strokes - 1].position >= top_speed * boat.since_stroke
    and boat.since_press == boat.since_stroke
    and boat.since_stroke + wait == timing.gaps[strokes - 1]
    and if strokes >= 2 { boat.beat == timing.gaps[strokes - 2] } else { boat.beat is none }
}

// Whether all that a crew has had is the current and at most one stroke, which fades to the
// current's speed in 120 ticks, and its next press after that stroke will clash.
spec fn is_clashing(race: Race, crew: Crew, idle: Int) -> Bool {
  boat = race.out.of(crew)
  gained = rowed(race, crew) - full_current * race.now
  if idle > longest_idle { return false }
  if boat.rings.is_empty() { return boat.speed == 0 and gained <= 0 }
  boat.since_press == idle
    and boat.speed <= full_current + 2 * max(120 - boat.since_stroke, 0)
    and gained <= (top_speed - full_current) * min(boat.since_stroke, 120)
}

fn row_home(edit race: Race, crew: Crew, timing: Timing, rival: Manner) {
  proved require race.now == race.heads_home_at() and has_not_left_for_home(race)
  proved require are_far_apart(race.out.of(crew).rings)
  spec start = old race.position(crew)
  spec rival_start = old race.position(crew.rival())
  claim race.outcome() is not none
  claim -top_speed < race.position(crew) == start - top_speed * (race.now - old race.now)
  claim race.position(crew.rival()) >= rival_start - top_speed * (race.now - old race.now)
  claim if rival.has_flurried_by(race.now - old race.now) {
    race.position(crew.rival()) > rival_start - top_speed * (race.now - old race.now)
  }

  claim if rival.is_hammering {
    race.position(crew.rival()) >= rival_start - farthest_floundering(race.now - old race.now)
  }

  var ticks = 0, idle = 0
  while race.scene() == :homeward {
    invariant ticks >= 0 and race.now == old race.now + ticks and race.river == old race.river
    invariant race.position(crew) > -top_speed
    invariant race.home is some(home) and is_matching(home.of(crew), start, ticks)
    invariant race.position(crew.rival()) >= rival_start - top_speed * ticks
    invariant race.out == old race.out
    invariant if rival.flurry is some(flurry) and flurry.first < ticks {
      race.position(crew.rival()) > rival_start - top_speed * ticks
        or (ticks <= flurry.last
          and race.home is some(home)
          and has_open_water(home.of(crew.rival()), ticks - flurry.first))
    }

    invariant if rival.is_hammering { is_splashing(race, crew.rival(), idle) }
    decreases race.position(crew) + top_speed

    boat = (race.home else panic("the boats have traded places")).of(crew)
    aim = timing.aims.get(boat.marks.size) else 0
    if boat.next_ring() is some(ring) and boat.position - ring.position <= aim { race.press(crew) }
    presses = rival.presses_at(ticks, idle)
    press_coming_home(edit race, crew.rival(), presses, edit idle)
    race.tick()
    ticks += 1
    idle += 1
  }
}

fn press_coming_home(edit race: Race, crew: Crew, times: Size, edit idle: Int) {
  proved require race.scene() == :homeward and are_far_apart(race.out.of(crew.rival()).rings)
  claim is_only_pressed(old race, race, crew)
  claim idle == if times > 0 { 0 } else { old idle }
  claim if old is_splashing(race, crew, idle) { is_splashing(race, crew, idle) }
  claim pays_coming_home(old race, race, crew, times)

  for done in 0..times {
    invariant is_only_pressed(old race, race, crew)
    invariant idle == if done > 0 { 0 } else { old idle }
    invariant if old is_splashing(race, crew, idle) { is_splashing(race, crew, idle) }
    invariant pays_coming_home(old race, race, crew, done)

    race.press(crew)
    idle = 0
  }
}

// Whether these presses, all in one tick, have slowed the boat, unless there was just one and it
// struck a ring's heart.
spec fn pays_coming_home(start: Race, race: Race, crew: Crew, presses: Int) -> Bool {
  before = start.home?.of(crew) else return false
  boat = race.home?.of(crew) else return false
  if race.out != start.out { return false }
  if presses == 0 { return boat == before }
  if boat.speed < top_speed {
    return boat.is_tangled() or has_open_water(boat, longest_idle)
  }

  presses == 1 and not has_open_water(before, longest_idle) and has_open_water(boat, 0)
}

// Whether the next ring is as far off as it has to be, this many ticks after a clean strike.
spec fn has_open_water(boat: Homeward, ticks: Int) -> Bool {
  ring = boat.next_ring() else return true
  boat.position - ring.position >= 4500 - 450 - top_speed * ticks
}

// Whether the boat has run for home at top speed, with nothing yet struck, splashed or missed.
spec fn is_untouched(boat: Homeward, start: Int, ticks: Int) -> Bool {
  boat.position == start - top_speed * ticks
    and boat.speed == top_speed
    and boat.marks.is_empty()
    and boat.last_strike is none
    and boat.since_miss is none
}

// Whether the boat has held top speed, and can still strike its next ring cleanly.
spec fn is_matching(boat: Homeward, start: Int, ticks: Int) -> Bool {
  boat.position == start - top_speed * ticks
    and boat.speed == top_speed
    and not boat.is_tangled()
    and boat.since_miss is none
    and if boat.next_ring() is some(ring) { boat.position - ring.position >= -450 } else { true }
}

// Whether a crew's next press will splash, either because the first ring is still far off or
// because its paddles are tangled.
spec fn is_splashing(race: Race, crew: Crew, idle: Int) -> Bool {
  boat = race.home?.of(crew) else return false
  start = race.out.of(crew.rival()).position
  ticks = race.now - race.heads_home_at()
  if idle > longest_idle { return false }
  if boat.last_strike is none { return idle == ticks and is_untouched(boat, start, ticks) }
  boat.last_strike == :splash
    and boat.since_press == idle
    and boat.speed == 30
    and boat.position >= start - farthest_floundering(ticks)
}

// A splash holds a boat to 30 mm a tick, but it gains a little before its first.
spec fn farthest_floundering(ticks: Int) -> Int { 30 * ticks + (top_speed - 30) * longest_idle }
