// A night's race goes to a crew, or is a dead heat, and its call's lantern goes to a crew or
// nobody.
fn night(race: Crew?, call: Crew?) -> Score {
  Score {
    outcome: if race is some(crew) { :won(crew) } else { :dead_heat },
    verdict: if call is some(crew) { :right(crew, 300) } else { :uncalled },
  }
}

fn play(nights: [Score]) -> Festival {
  var festival = Festival(9)
  for score in nights {
    expect festival.outcome() is none
    festival.go_on()
    _ = festival.follow(score)
  }

  festival
}

fn Festival.summary(self) -> (Int, Int, Outcome?) {
  (@lanterns(:naga), @lanterns(:hamsa), @outcome())
}

test "a crew that's 4 to 2 down can take the festival on the third night" {
  two = [night(:naga, :hamsa), night(:naga, :hamsa)]
  expect play(two).summary() == (4, 2, none)

  var festival = play(two + [night(:hamsa, :hamsa)])
  expect festival.summary() == (4, 5, :won(:hamsa))
  expect (festival.night(), festival.reel) == (:moon, 11)
  festival.go_on()
  expect festival.summary() == (0, 0, none) and (festival.night(), festival.reel) == (:dusk, 12)
}

test "4 to 1 ends a festival, unless the crew that's behind could draw level on races too" {
  expect play([night(:naga, none), night(:naga, :hamsa)]).summary() == (4, 1, :won(:naga))
  expect play([night(:naga, :naga), night(none, none)]).summary() == (4, 1, none)
}

test "level lanterns go to the crew with more races, and are otherwise shared" {
  expect play([night(:naga, :hamsa), night(:hamsa, :hamsa), night(:naga, none)]).summary()
    == (4, 4, :won(:naga))
  expect play([night(:naga, none), night(:hamsa, none), night(none, none)]).summary()
    == (3, 3, :dead_heat)
}

test "a night counts once, however often it's followed, and can't be skipped" {
  var festival = play([night(:hamsa, :hamsa)])
  for _ in 0..2 { festival.go_on() }
  for _ in 0..2 {
    expect festival.follow(Score { verdict: :false_alarm(:naga, 600) }) is none
  }

  expect festival.night() == :floats and festival.summary() == (0, 4, none)
  expect festival.follow(night(:hamsa, :hamsa)) == :won(:hamsa)
  expect festival.follow(night(:hamsa, :hamsa)) is none
  expect festival.summary() == (0, 6, :won(:hamsa))
}

test "the first reel follows the last" {
  var festival = Festival(9999)
  _ = festival.follow(night(none, none))
  festival.go_on()
  expect festival.reel == 1
}
