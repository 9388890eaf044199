// The words that are laid over each lane, so that everything can be followed without sound.
import ./game
import ./reminder { Reminder }
import ./rules/crew { Crew }
import ./rules/homeward { Strike }
import ./rules/outward { Stroke }
import ./rules/race { Race }
import ./rules/units { second, whole_meters }

table name_stroke(stroke: Stroke) -> Str {
  :even   => "Even"
  :ragged => "Stutter"
  :rushed => "Rushed"
  :late   => "Slow"
  :clash  => "Too fast!"
}

table name_strike(strike: Strike) -> Str {
  :clean  => "Clean!"
  :early  => "Early"
  :late   => "Late"
  :snag   => "Snagged!"
  :missed => "Missed"
  :splash => "Splash!"
}

// The word for what a crew last did, and how many ticks ago that was.
fn latest_feedback(race: Race, crew: Crew) -> (Text, Int)? {
  if race.scene() == :outward {
    boat = race.out.of(crew)
    return (name_stroke(try boat.last_press), boat.since_press)
  }

  if race.scene() != :homeward { return none }
  boat = (try race.home).of(crew)
  if boat.since_miss is some(ticks) and ticks < boat.since_press {
    return (name_strike(:missed), ticks)
  }

  (name_strike(try boat.last_strike), boat.since_press)
}

pub view Captions() {
  if game.screening.splice() is none {
    for lane in Crew.all { <Lane lane={lane}/> }
  }
  if game.screening.race.ticks_to_start() is some(ticks) {
    <p class="countdown" role="timer">{ticks.ceil_div(second)}</p>
  }
}

view Lane(lane: Crew) {
  race = game.screening.race
  crew = race.crew_in(lane)

  <section class="lane lane-{lane.name}" aria-label={crew.title}>
    <div class="plaque">
      <p class="nameplate crew-{crew.name}">
        <strong>{crew.title}</strong>
        " {whole_meters(race.position(crew))} m "
        if race.home is none { "out" } else { "from home" }
      </p>
      <div class="standing">
        <Lanterns crew={crew}/>
        if lane == :naga { <p class="night">"Night {game.festival.night().number}"</p> }
      </div>
    </div>
    if latest_feedback(race, crew) is some((word, age)) and age < 60 {
      <p class="feedback" style.opacity={min(2.0 - F64(age) / 30.0, 1.0)}>{word}</p>
    }
    if game.screening.pennant(crew) == :flying {
      <p class="turn-call" role="status">"Calls the turn!"</p>
    }
    if game.screening.reminds(crew) { <Reminder crew={crew}/> }
    if race.ticks_to_start() is not none and not game.screening.is_piloted(crew) {
      <p class="advice">
        if race.home is none {
          "Tap " <kbd>{crew.key}</kbd> " steadily, each time the hoop closes."
        } else {
          "You’re here now! Tap " <kbd>{crew.key}</kbd> " as each ring meets your prow."
        }
      </p>
    }
  </section>
}

view Lanterns(crew: Crew) {
  count = game.festival.lanterns(crew)

  <p class="lanterns crew-{crew.name}">
    <svg viewBox="-8 -10 16 22" aria-hidden="true">
      <path d="M-4-10H4V-8H-4ZM-4-7H4C9-5 9 3 4 5H-4C-9 3-9-5-4-7ZM-4 6H4V8H1L2 12H-2L-1 8H-4Z"/>
    </svg>
    {count}
    <span>
      if count == 1 { " lantern" } else { " lanterns" }
    </span>
  </p>
}
