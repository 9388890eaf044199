import ./pilot { Skipper }

type FrameMs = Int where 1 <= it <= 250

test "a race comes out the same at any frame rate" (reel: Reel, frame_ms: FrameMs) {
  var whole = Screening(reel, [Pilot(:naga, :trickster, reel), Pilot(:hamsa, :ferryman, reel)])
  var framed = copy whole
  frames = 50_000 / frame_ms
  whole.advance(F64(frames * frame_ms))
  for _ in 0..frames { framed.advance(F64(frame_ms)) }
  expect framed.race == whole.race and framed.now() == whole.now()
  expect framed.verdict() == whole.verdict()
}

test "a person can't work a pilot's key" {
  var screening = Screening(1, [Pilot(:hamsa, :ferryman, 1)])
  screening.advance(3400.0)
  screening.press(:hamsa)
  screening.press(:naga)
  expect screening.race.out.hamsa.rings.map(ring => ring.position) == [2000]
  expect screening.race.out.naga.rings.map(ring => ring.position) == [2800]
}

type GapTicks = Int where 0 <= it <= 150

test "a screening gives two players just the race that they pressed for" (
  reel: Reel,
  presses: List<(Crew, GapTicks)>,
) {
  var screening = Screening(reel, []), race = Race(reel)
  while race.outcome() is none {
    for (crew, gap) in presses + [(Crew.naga, GapTicks(50))] {
      screening.press(crew)
      race.press(crew)
      screening.advance(10.0 * F64(gap))
      for _ in 0..gap { race.tick() }
      expect screening.race == race
    }
  }
}

test "things drift less in each of the five seconds before the turn, and then drift back" {
  var screening = Screening(333, []), drifted = List<Int>()

  // This reel turns 14 s after the drum, and these are its 9th to 16th seconds.
  screening.advance(3000.0 + 8000.0)
  for _ in 0..8 {
    before = screening.drift
    screening.advance(1000.0)
    drifted.push(screening.drift - before)
  }

  expect drifted == [2000, 1754, 1354, 954, 554, 154, -150, -550]
}

// Any change to how they row moves this checksum, even a stray draw on their random numbers.
test "computer crews row the same 600 races from one version to the next" {
  set_time_limit(3m)
  var checksum = 0
  for skipper in Skipper.all {
    for reel in 1..=200 {
      var screening = Screening(reel, [Pilot(:naga, :ferryman, reel), Pilot(:hamsa, skipper, reel)])
      screening.advance(90_000.0)
      race = screening.race
      rings = race.out.hamsa.rings.sum(ring => ring.position)
      checksum += reel * (race.now + race.position(:naga) + rings)
    }
  }

  expect checksum == 164_006_403_262
}

test "a computer crew calls at its moment, with the same pennant, and nobody can let go for it" (
  reel: Reel,
  skipper: Skipper,
) {
  pilot = Pilot(:hamsa, skipper, reel)
  var screening = Screening(reel, [pilot])
  ahead = screening.race.river.turns_at - pilot.calls_at
  while screening.verdict() is none {
    left = pilot.calls_at - screening.now()
    expected: Pennant = if left > 25 {
      :down
    } else if left > 0 {
      :climbing(100 - 4 * left)
    } else {
      :flying
    }

    expect screening.pennant(:hamsa) == expected
    screening.let_go(:hamsa)
    screening.advance(10.0)
  }

  expect screening.verdict()
    == if ahead <= 0 {
      :uncalled
    } else if ahead < 500 {
      :right(:hamsa, ahead)
    } else {
      :false_alarm(:hamsa, ahead)
    }
}

test "a player can call before a computer crew, with it, or too late" {
  pilot = Pilot(:hamsa, :champion, 9)
  ahead = 1402 - pilot.calls_at
  (lag, verdict) = each(
    (-1, Verdict.right(:naga, ahead + 1)),
    (0, Verdict.together(ahead)),
    (1, Verdict.right(:hamsa, ahead)),
  )
  var screening = Screening(9, [pilot])
  screening.advance(10.0 * F64(300 + pilot.calls_at - 50 + lag))
  screening.press(:naga)
  screening.advance(5000.0)
  expect screening.verdict() == verdict
}

test "only the player is reminded, and only until a computer crew calls" (
  reel: Reel,
  skipper: Skipper,
) {
  pilot = Pilot(:hamsa, skipper, reel)
  var screening = Screening(reel, [pilot])
  until = min(pilot.calls_at, screening.race.river.turns_at)
  while not screening.is_over() {
    expect screening.reminds(:naga) == (800 <= screening.now() < until)
    expect not screening.reminds(:hamsa)
    screening.advance(10.0)
  }
}
