// The accompaniment: a drum for each crew, a bell and a gong. It only echoes what the picture
// shows.
import browser
import storage
import ./game
import ./rules/crew { Crew }
import ./rules/race { Race }
import ./rules/units { second }

// A note's pitch falls to `bend` times what it was as the note dies away.
table Instrument | pitch: F64 | bend: F64 | seconds: F64 | volume: F64 {
  low_drum       | 170.0      | 0.4       | 0.3          | 0.4
  high_drum      | 330.0      | 0.55      | 0.2          | 0.28
  woodblock      | 880.0      | 0.9       | 0.08         | 0.15
  bell           | 1175.0     | 0.99      | 1.2          | 0.15
  gong           | 196.0      | 0.98      | 3.0          | 0.25
}

live setting = storage.slot("sound", true)
pub live is_on = @setting.value

// A browser allows sound only after a click or a key press, so this is made for the first note.
var audio: AudioContext? = none

pub fn toggle() { @setting.set(not @is_on) }

live scene = game.screening.race.scene()
live count = game.screening.race.ticks_to_start()?.ceil_div(second)
live is_called = Crew.all.any(crew => game.screening.pennant(crew) == :flying)
live naga_beats = beats(game.screening.race, :naga)
live hamsa_beats = beats(game.screening.race, :hamsa)

// How many rings a crew has made or struck.
fn beats(race: Race, crew: Crew) -> Int {
  race.out.of(crew).rings.size + (race.home?.of(crew).rings_struck() else 0)
}

task count_down {
  restart on @count

  if @count is not none { play(:woodblock) }
}

task mark_scene {
  restart on @scene

  if @scene is :outward | :title_card | :homeward | :finished { play(:gong) }
}

task ring_for_call {
  restart on @is_called

  if @is_called { play(:bell) }
}

task drum_for_naga {
  restart on @naga_beats

  if @naga_beats > 0 { play(:low_drum) }
}

task drum_for_hamsa {
  restart on @hamsa_beats

  if @hamsa_beats > 0 { play(:high_drum) }
}

fn play(instrument: Instrument) {
  if not @is_on or game.mode != :playing { return }
  if @audio is none and window.supports("AudioContext") { @audio = AudioContext() }
  context = @audio else return
  start = context.current_time
  end = start + instrument.seconds

  // Overtones that are out of tune with each other sound like something being struck.
  for overtone in [1.0, 1.59, 2.76] {
    tone = OscillatorNode(context)
    tone.frequency.set_value_at_time(instrument.pitch * overtone, start)
    tone.frequency.exponential_ramp_to_value_at_time(
      instrument.pitch * overtone * instrument.bend,
      end,
    )
    volume = GainNode(context)
    volume.gain.set_value_at_time(instrument.volume / overtone.powi(3), start)
    volume.gain.exponential_ramp_to_value_at_time(0.001, end)
    tone.connect(volume)
    volume.connect(context.destination)
    tone.start(start)
    tone.stop(end)
  }
}
