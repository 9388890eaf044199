// Crews that the computer rows. They have one key, like anyone else, and a person's failings.
import random { Rng }
import ./crew { Crew }
import ./homeward { Homeward }
import ./outward { Outward }
import ./race { Race }
import ./river { Reel, River }
import ./units { recovery, top_speed }

// A skipper aims for gaps between the shortest and the longest, and is typically off by `error`.
// All three are in ticks.
pub table Skipper | shortest: Int | longest: Int | error: F64 {
  ferryman        | 66            | 66           | 6.5
  trickster       | 44            | 80           | 4.0
  champion        | 52            | 52           | 2.5
}

// Nobody's finger is quicker than this many ticks.
const quickest_press = 14

pub type Pilot {
  pub readonly crew: Crew,
  // The tick at which it means to call the turn.
  pub readonly calls_at: Int,
  skipper: Skipper,
  rng: Rng,
  next_gap: Int = recovery,
  // The ring that the pilot is watching, and how many ticks early it will press for it.
  aim: (Int, Int)? = none,
}

pub fn Pilot.new(crew: Crew, skipper: Skipper, reel: Reel) -> Pilot {
  spec turn = River(reel).turns_at
  claim match skipper {
    :ferryman => 50 <= turn - result.calls_at <= 150
    :trickster => 1200 <= result.calls_at <= 1800
    :champion => 250 <= turn - result.calls_at <= 350
  }

  Pilot {
    crew,
    calls_at: plan_call(crew, skipper, reel),
    skipper,
    rng: random.stream(reel, Int(crew)),
  }
}

// This has random numbers of its own, which neither the rowing nor the turn draws on.
fn plan_call(crew: Crew, skipper: Skipper, reel: Reel) -> Int {
  var rng = random.stream(reel, Crew.all.size + Int(crew))
  match skipper {
    :ferryman => River(reel).turns_at - rng.between(50, 150)
    :trickster => rng.between(1200, 1800)
    :champion => River(reel).turns_at - rng.between(250, 350)
  }
}

// Whether the pilot presses its key in this tick.
pub fn Pilot.presses(edit self, race: Race) -> Bool {
  match race.scene() {
    :outward => @strokes(race.out.of(@crew))
    :homeward => race.home is some(home) and @strikes(home.of(@crew))
    else => false
  }
}

fn Pilot.strokes(edit self, boat: Outward) -> Bool {
  if boat.since_stroke < @next_gap { return false }
  intended = @rng.between(@skipper.shortest, @skipper.longest)
  @next_gap = max(intended + @slip(0.6), recovery)
  true
}

fn Pilot.strikes(edit self, boat: Homeward) -> Bool {
  ring = boat.next_ring()?.position else return false
  early_by = if @aim is some((watched, ticks)) and watched == ring { ticks } else { @slip(1.0) }

  @aim = (ring, early_by)
  if boat.is_tangled() or boat.since_press < quickest_press { return false }
  boat.position - ring <= early_by * boat.speed
}

fn Pilot.slip(edit self, scale: F64) -> Int {
  (@rng.normal() * @skipper.error * scale).round().to_int_clamped(-100, 100)
}
