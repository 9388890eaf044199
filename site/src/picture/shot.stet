// What the camera of one lane sees at one instant. It tracks the end of the boat that's nearest to
// Phnom Penh, where rings are both made and struck. In a shot, y is 0 at the far shore.
import /site/src/rules/crew { Crew }
import /site/src/rules/race { Race }
import /site/src/rules/river { full_current }
import /site/src/rules/screening { Screening }
import /site/src/rules/units { meter, second, top_speed }

pub const units_per_mm = 32.0 / F64(meter)

const room_for_boat = 440.0

// After the finish, a boat loses about two thirds of its speed in this many ticks.
const coasting_ticks = 70.0

pub data Shot {
  lane: Crew,
  width: F64,
  sky_height: F64,
  water_height: F64,
  // Where the boat is, in millimeters from the finish line.
  position: F64,
  // The boat's speed, where 1 is top speed.
  pace: F64,
  seconds: F64,
  seconds_since_finish: F64,
  // The current, from 1 as the race begins to -1 once the river has fully turned.
  flow: F64,
  // How far things have drifted, where 1 is as far as the full current takes them in a second.
  drift: F64,
  crowd_standing: F64,
}

pub fn Shot.new(screening: Screening, lane: Crew, width: F64, height: F64) -> Shot {
  race = screening.race
  crew = race.crew_in(lane)
  speed = F64(velocity(race, crew))
  Shot {
    lane,
    width,
    sky_height: height * 0.55,
    water_height: height * 0.45,
    position: F64(race.position(crew)) + speed * ticks_ahead(screening),
    pace: if race.scene() is :outward | :homeward { speed.abs() / F64(top_speed) } else { 0.0 },
    seconds: (F64(screening.now()) + screening.fraction()) / F64(second),
    seconds_since_finish: F64(screening.since_finish) / F64(second),
    flow: F64(race.river.current(screening.now())) / F64(full_current),
    drift: F64(screening.drift) / F64(full_current * second),
    crowd_standing: F64(race.river.crowd_standing(race.now)) / 100.0,
  }
}

// A boat is shown moving between ticks, and coasting to a stop after the finish.
fn ticks_ahead(screening: Screening) -> F64 {
  match screening.race.scene() {
    :outward | :homeward => screening.fraction()
    :finished => coasting_ticks * (1.0 - (-F64(screening.since_finish) / coasting_ticks).exp())
    else => 0.0
  }
}

fn velocity(race: Race, crew: Crew) -> Int {
  if race.home is some(home) { return -home.of(crew).speed }
  max(race.out.of(crew).speed, race.river.current(race.now))
}

// captions.css places its words by these two, and has its own copy of each.
pub fn Shot.boat_x(self) -> F64 { min(@width * 0.54, @width - room_for_boat) }

pub fn Shot.waterline(self) -> F64 { @water_height * 0.66 }

// Where a point of the course is in the frame.
pub fn Shot.x_of(self, mm: Int) -> F64 { @boat_x() + (F64(mm) - @position) * units_per_mm }

// Scenery stands in endless rows. This gives the number and the x of each place in a row that's
// in the frame or close to it. A row's nearness is 1 at the boat, and less for one that's farther
// off and so goes by more slowly.
pub fn Shot.row(self, nearness: F64, spacing: F64, shift: F64 = 0.0) -> List<(Int, F64)> {
  origin = @boat_x() - @position * units_per_mm * nearness + shift
  first = (-origin / spacing).floor().to_int_clamped() - 1
  count = (@width / spacing).to_int_clamped(0, 1000) + 4
  List.filled_by(count, i => (first + i, origin + F64(first + i) * spacing))
}
