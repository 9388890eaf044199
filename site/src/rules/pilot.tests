// These play whole races, to check that the game rewards what it should.

// How a crew rows one leg: as a skipper would, by pressing blindly at a fixed gap, or in bursts of
// such presses with a rest after each.
type Manner = like(Skipper) | blindly(gap: Int) | in_bursts(presses: Int, gap: Int, rest: Int)

data Player { out: Manner, home: Manner, pilot: Pilot }

fn player(crew: Crew, reel: Reel, out: Manner, home: Manner) -> Player {
  Player { out, home, pilot: Pilot(crew, :champion, reel) }
}

fn Player.take_turn(edit self, edit race: Race) {
  manner = if race.home is none { @out } else { @home }
  presses = match manner {
    :like(skipper) => {
      @pilot.skipper = skipper
      @pilot.presses(race)
    }
    :blindly(gap) => race.now % gap == 0
    :in_bursts(count, gap, rest) => {
      length = gap * (count - 1)
      tick = race.now % (length + rest)
      tick <= length and tick % gap == 0
    }
  }

  if presses { race.press(@pilot.crew) }
}

// How far the Naga finishes ahead of the Hamsa, given how each rows out and home.
fn lead(reel: Reel, naga: (Manner, Manner), hamsa: (Manner, Manner)) -> Int {
  var race = Race(reel)
  var players = [player(:naga, reel, naga.0, naga.1), player(:hamsa, reel, hamsa.0, hamsa.1)]
  while race.scene() != :finished {
    for edit one in players { one.take_turn(edit race) }
    race.tick()
  }

  race.position(:hamsa) - race.position(:naga)
}

const ferryman = Manner.like(:ferryman)
const trickster = Manner.like(:trickster)
const champion = Manner.like(:champion)

type HammeringGap = Int where 1 <= it <= 33

test "hammering on either leg or both loses to good timing" (reel: Reel, gap: HammeringGap) {
  hammer = Manner.blindly(gap)
  expect lead(reel, (ferryman, ferryman), (hammer, hammer)) > 0
  expect lead(reel, (champion, champion), (hammer, champion)) > 0
  expect lead(reel, (champion, champion), (champion, hammer)) > 0
}

type BurstSize = Int where 2 <= it <= 8
type BurstGap = Int where 1 <= it <= 29
type Rest = Int where 30 <= it <= 80

test "bursts of any kind, on either leg, lose to good timing by a boat's length" (
  reel: Reel,
  presses: BurstSize,
  gap: BurstGap,
  rest: Rest,
) {
  bursts = Manner.in_bursts(presses, gap, rest)
  expect lead(reel, (champion, champion), (bursts, champion)) > 12_500
  expect lead(reel, (champion, champion), (champion, bursts)) > 12_500
}

test "the champion beats the ferryman on every reel but one lucky one" {
  set_time_limit(3m)
  var upsets = List<Int>()
  for reel in 1..=9999 {
    if lead(reel, (champion, champion), (ferryman, ferryman)) <= 0 { upsets.push(reel) }
  }

  expect upsets == [2398]
}

// Of 40 races between crews that are as good as each other at coming home, how many go to the one
// that stutters on the way out.
fn wins_by_stuttering(home: Manner) -> Int {
  var wins = 0
  for reel in 1..=40 {
    if lead(reel, (trickster, home), (champion, home)) > 0 { wins += 1 }
  }

  wins
}

test "a stutter is a fair gamble against a shaky rival, and a poor one against a sure rival" {
  expect 12 <= wins_by_stuttering(ferryman) <= 28
  expect wins_by_stuttering(champion) <= 8
}
