// Reel 9 turns at tick 1402.
import ./river { Reel, River }
import ./screening { Screening }

// A key that's down from one tick until another.
data Hold { crew: Crew, from: Int, until: Int }

fn naga(from: Int, length: Int = 55) -> Hold { Hold { crew: :naga, from, until: from + length } }

fn hamsa(from: Int, length: Int = 55) -> Hold { Hold { crew: :hamsa, from, until: from + length } }

// Plays up to a tick. As on the page, only a crew's latest press can be let go of.
fn play(reel: Reel, holds: [Hold], until: Int) -> Screening {
  var screening = Screening(reel, []), lets_go_at = Both { naga: -1, hamsa: -1 }
  while screening.now() < until {
    for hold in holds.filter(hold => hold.from == screening.now()) {
      screening.press(hold.crew)
      lets_go_at.of(hold.crew) = hold.until
    }

    for crew in Crew.all {
      if lets_go_at.of(crew) == screening.now() { screening.let_go(crew) }
    }

    screening.advance(10.0)
  }

  screening
}

fn verdict_on(holds: [Hold]) -> Verdict? { play(9, holds, 2300).verdict() }

test "a call is right from the first tick in which the current has slackened" {
  expect verdict_on([naga(853)]) == :right(:naga, 499)
  expect verdict_on([naga(852)]) == :false_alarm(:naga, 500)
  expect verdict_on([naga(852), naga(1200)]) == :false_alarm(:naga, 500)
  expect Verdict.right(:naga, 499).lantern() == :naga
  expect Verdict.false_alarm(:naga, 500).lantern() == :hamsa
}

test "a hold calls if it lasts half a second, between the fifth second and the title card" {
  for hold in [
    naga(1020, length: 45), naga(1020, length: 49), naga(480, length: 720), naga(499), naga(1352),
    naga(1360), naga(2100),
  ] {
    expect verdict_on([hold]) == :uncalled
  }

  expect verdict_on([naga(1020, length: 50)]) == :right(:naga, 332)
  expect verdict_on([naga(500)]) == :false_alarm(:naga, 852)
  expect verdict_on([naga(1351)]) == :right(:naga, 1)
}

test "pressing again begins the hold afresh, even if it's a clash" {
  expect verdict_on([naga(1020), naga(1040, length: 5)]) == :uncalled
  expect verdict_on([naga(1020), naga(1040)]) == :right(:naga, 312)
}

test "two first calls in the same tick earn nothing, and no later call counts" {
  expect verdict_on([naga(1020), hamsa(1020)]) == :together(332)
  expect verdict_on([naga(600), hamsa(600), naga(1020)]) == :together(752)
  expect verdict_on([naga(1021), hamsa(1020)]) == :right(:hamsa, 332)
  expect Verdict.together(332).lantern() is none and Verdict.uncalled.lantern() is none
}

test "even strokes go as far as ever, though each crew holds one" {
  var holds = List<Hold>()
  for from in 0..1402 by 60 {
    holds.push(naga(from, length: if from == 1020 { 55 } else { 0 }))
    holds.push(hamsa(from, length: if from == 1080 { 55 } else { 0 }))
  }

  screening = play(9, holds, 1402)
  expect screening.verdict() == :right(:naga, 332)
  for crew in Crew.all {
    boat = screening.race.out.of(crew)
    expect boat.position == 152_200
      and boat.rings.map(ring => ring.is_broken) == List.filled(24, false)
  }
}

fn pennants(holds: [Hold], at: Int) -> List<Pennant> {
  screening = play(9, holds, at)
  Crew.all.map(crew => screening.pennant(crew))
}

test "a pennant climbs from a quarter of a second, and flies until the title card" {
  holds = [naga(1020), hamsa(1040), hamsa(1200)]
  expect pennants(holds, 1044) == [:down, :down]
  expect pennants(holds, 1045) == [:climbing(0), :down]
  expect pennants(holds, 1069) == [:climbing(96), :climbing(16)]
  for at in [1070, 1240, 1401] { expect pennants(holds, at) == [:flying, :down] }
  expect pennants(holds, 1402) == [:down, :down]
  expect pennants([naga(600), hamsa(600)], 650) == [:flying, :flying]
  expect pennants([naga(480)], 520) == [:down, :down]

  // If this one stayed down, it would tell how near the turn was.
  expect pennants([naga(1360)], 1390) == [:climbing(20), :down]
}

fn reminded(reel: Reel, holds: [Hold], at: Int) -> List<Crew> {
  screening = play(reel, holds, at)
  Crew.all.filter(crew => screening.reminds(crew))
}

test "the reminder runs from 8 s until the title card, however early or late that comes" {
  (reel, turn) = each((333, 1400), (9, 1402), (10, 2164))
  for at in [800, turn - 1] { expect reminded(reel, [], at) == [:naga, :hamsa] }
  for at in [-1, 0, 499, 799, turn, turn + 400, turn + 700] { expect reminded(reel, [], at) == [] }
}

test "the first hold that can win on any reel begins 0.51 s after the reminder" {
  expect play(333, [naga(850)], 1400).verdict() == :false_alarm(:naga, 500)
  expect play(333, [naga(851)], 1400).verdict() == :right(:naga, 499)
}

test "any call ends both reminders, but a hold that isn't yet a call doesn't" {
  for holds in [[naga(1020)], [hamsa(1020)]] {
    expect reminded(9, holds, 1069) == [:naga, :hamsa] and reminded(9, holds, 1070) == []
  }

  expect reminded(9, [naga(1020, length: 49)], 1100) == [:naga, :hamsa]
  expect reminded(9, [naga(1020), hamsa(1020)], 1070) == []
  expect reminded(9, [naga(600)], 800) == []
}

// README.md's rules for calling, worked out from the list of holds, with no clock.
fn expected_verdict(reel: Reel, holds: [Hold]) -> Verdict {
  river = River(reel)
  var calls = List<(Int, Int)>()
  for i, hold in holds {
    at = hold.from + 50
    is_cut_short = holds[i + 1..].any(next => next.crew == hold.crew and next.from < at)
    if hold.from >= 500 and hold.until >= at and at < river.turns_at and not is_cut_short {
      calls.push((at, Int(hold.crew)))
    }
  }

  (first, number) = calls.min() else return :uncalled
  (caller, ahead) = (Crew.all[number], river.turns_at - first)
  if calls.count(((at, _)) => at == first) == 2 { return :together(ahead) }
  if river.current(first) < 20 { :right(caller, ahead) } else { :false_alarm(caller, ahead) }
}

type Start = Int where 400 <= it <= 2200
type Tenths = Int where 0 <= it <= 7
type Length = Int where 30 <= it <= 60

test "any holds get the verdict that the rules give, and leave the race as taps would" (
  reel: Reel,
  start: Start,
  presses: List<(Crew, Tenths, Length)>,
) {
  var holds = List<Hold>(), from = Int(start)
  for (crew, gap, length) in presses {
    from += 10 * gap
    holds.push(Hold { crew, from, until: from + length })
  }

  turn = River(reel).turns_at
  expect play(reel, holds, turn - 1).verdict() is none
  expect play(reel, holds, turn).verdict() == expected_verdict(reel, holds)

  held = play(reel, holds, 3200)
  expect held.verdict() == expected_verdict(reel, holds)
  expect held.race == play(reel, holds.map(hold => Hold { ..hold, until: hold.from }), 3200).race
}
