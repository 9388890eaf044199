// These play whole races, to check that the game rewards what it should.

// How a crew rows one leg: as a skipper would, by pressing blindly at a fixed gap, in bursts of
// such presses with a rest after each, or by trying for two gaps by turns with a skipper's errors.
type Manner =
  | like(Skipper)
  | blindly(gap: Int)
  | in_bursts(presses: Int, gap: Int, rest: Int)
  | by_turns(first: Int, second: Int, skipper: Skipper)

data Player { out: Manner, home: Manner, pilot: Pilot }

fn player(crew: Crew, reel: Reel, out: Manner, home: Manner) -> Player {
  Player { out, home, pilot: Pilot(crew, :champion, reel) }
}

fn Player.take_turn(edit self, edit race: Race) {
  manner = if race.home is none { @out } else { @home }
  presses = match manner {
    :like(skipper) => {
      @pilot.skipper = skipper
      @pilot.presses(race)
    }
    :blindly(gap) => race.now % gap == 0
    :in_bursts(count, gap, rest) => {
      length = gap * (count - 1)
      tick = race.now % (length + rest)
      tick <= length and tick % gap == 0
    }
    :by_turns(first, second, skipper) => {
      boat = race.out.of(@pilot.crew)
      if race.scene() != :outward or boat.since_stroke < @pilot.next_gap { return }
      @pilot.skipper = skipper
      intended = if boat.rings.size % 2 == 0 { first } else { second }
      @pilot.next_gap = max(intended + @pilot.slip(0.6), recovery)
      true
    }
  }

  if presses { race.press(@pilot.crew) }
}

// How far the Naga finishes ahead of the Hamsa, given how each rows out and home.
fn lead(reel: Reel, naga: (Manner, Manner), hamsa: (Manner, Manner)) -> Int {
  var race = Race(reel)
  var players = [player(:naga, reel, naga.0, naga.1), player(:hamsa, reel, hamsa.0, hamsa.1)]
  while race.scene() != :finished {
    for edit one in players { one.take_turn(edit race) }
    race.tick()
  }

  race.position(:hamsa) - race.position(:naga)
}

const ferryman = Manner.like(:ferryman)
const trickster = Manner.like(:trickster)
const champion = Manner.like(:champion)

type HammeringGap = Int where 1 <= it <= 33

test "hammering on either leg or both loses to good timing" (reel: Reel, gap: HammeringGap) {
  hammer = Manner.blindly(gap)
  expect lead(reel, (ferryman, ferryman), (hammer, hammer)) > 0
  expect lead(reel, (champion, champion), (hammer, champion)) > 0
  expect lead(reel, (champion, champion), (champion, hammer)) > 0
}

type BurstSize = Int where 2 <= it <= 8
type BurstGap = Int where 1 <= it <= 29
type Rest = Int where 30 <= it <= 80

test "bursts of any kind, on either leg, lose to good timing by a boat's length" (
  reel: Reel,
  presses: BurstSize,
  gap: BurstGap,
  rest: Rest,
) {
  bursts = Manner.in_bursts(presses, gap, rest)
  expect lead(reel, (champion, champion), (bursts, champion)) > 12_500
  expect lead(reel, (champion, champion), (champion, bursts)) > 12_500
}

test "the champion beats the ferryman on every reel" {
  set_time_limit(3m)
  var upsets = List<Int>()
  for reel in 1..=9999 {
    if lead(reel, (champion, champion), (ferryman, ferryman)) <= 0 { upsets.push(reel) }
  }

  expect upsets == []
}

// Of the races on the first 1,000 reels, between crews that are as good as each other at coming
// home, how many go to the one that stutters on the way out. These are README.md's figures.
fn wins_by_stuttering(stutter: Manner, even: Manner, home: Skipper) -> Int {
  var wins = 0
  for reel in 1..=1000 {
    if lead(reel, (stutter, :like(home)), (even, :like(home))) > 0 { wins += 1 }
  }

  wins
}

// Their timing errors are 25, 40 and 65 ms.
const sure_to_shaky: List<Skipper> = [:champion, :trickster, :ferryman]

test "a stutter is a fair gamble against a shaky rival, and a poor one against a sure rival" {
  set_time_limit(3m)
  wins = sure_to_shaky.map(
    skipper => wins_by_stuttering(:by_turns(50, 70, skipper), :by_turns(60, 60, skipper), skipper)
  )
  expect wins == [3, 315, 558]
}

test "a stutter does better still if both crews keep exact time going out" {
  set_time_limit(3m)
  wins = sure_to_shaky.map(home => wins_by_stuttering(:in_bursts(2, 50, 70), :blindly(60), home))
  expect wins == [5, 379, 719]
}

test "the trickster's random gaps are a poorer gamble than short and long by turns" {
  set_time_limit(3m)
  expect sure_to_shaky.map(home => wins_by_stuttering(trickster, champion, home)) == [13, 144, 302]
}

test "a computer crew times uneven rings no worse than even ones" (reel: Reel, skipper: Skipper) {
  expect aims_for(reel, skipper, 50) == aims_for(reel, skipper, 60)
}

// How many ticks early a pilot means to press for each of its first ten rings, if its rival's gaps
// were this one and the rest of 1.2 s by turns.
fn aims_for(reel: Reel, skipper: Skipper, gap: Int) -> List<Int> {
  var rival = Outward()
  for tick in 0..1200 {
    if tick % 120 == 0 or tick % 120 == gap { rival.press() }
    rival.tick(0)
  }

  var boat = Homeward.inherit(rival), pilot = Pilot(:naga, skipper, reel), aims = List<Int>()
  while aims.size < 10 {
    _ = pilot.strikes(boat)
    if aims.size == boat.marks.size and pilot.aim is some((_, ticks)) { aims.push(ticks) }
    boat.tick()
  }

  aims
}

// Over every reel whose turn is in this range, the least and the greatest tick of a skipper's
// call, and then of how far ahead of the turn that is.
fn calls(skipper: Skipper, from: Int = 1400, to: Int = 2200) -> ((Int?, Int?), (Int?, Int?)) {
  var moments = List<Int>(), leads = List<Int>()
  for reel in 1..=9999 {
    (turn, call) = (River(reel).turns_at, Pilot(:hamsa, skipper, reel).calls_at)
    if not (from <= turn <= to) { continue }
    moments.push(call)
    leads.push(turn - call)
  }

  ((moments.min(), moments.max()), (leads.min(), leads.max()))
}

test "the champion and the ferryman call by the turn, and the trickster's guess ignores it" {
  expect calls(:champion).1 == (250, 350) and calls(:ferryman).1 == (50, 150)
  expect calls(:trickster, to: 1800).0 == (1200, 1800)
  expect calls(:trickster, from: 1800).0 == (1200, 1800)
}
