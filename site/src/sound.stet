// A few soft notes, made on the spot.
import browser
import ./game { Game, Move }
import ./saved

// A test listens here. The times are in seconds.
pub port Speaker {
  pluck(frequency: F64, delay: F64, ring: F64)
}

// `game` is as the move left it.
pub fn play_move(move: Move, game: Game) {
  claim if old saved.is_muted { Speaker.pluck never called }
  claim run called

  match move {
    :stretch(_, _) => run([520.0, 620.0, 740.0], 0.035, 0.06)
    // The note rises as the gap closes.
    :haul | :haul_all => run([330.0 * 0.84.powi(game.chain?.gap else 0)], 0.0, 0.3)
    :release => run([300.0, 220.0, 165.0], 0.05, 0.2)
    :stitch(_) if game.nest() is not none => run([392.0, 494.0, 587.0, 784.0, 988.0], 0.12, 1.2)
    :stitch(_) => run([880.0, 1175.0, 880.0, 1175.0, 1319.0], 0.09, 0.12)
  }
}

pub fn play_refusal() {
  claim if old saved.is_muted { Speaker.pluck never called }
  claim run called

  run([130.0, 110.0], 0.08, 0.15)
}

// Plucks each of the frequencies in turn.
fn run(frequencies: [F64], spacing: F64, ring: F64) {
  claim Speaker.pluck.calls.size == if old saved.is_muted { 0 } else { frequencies.size }

  if saved.is_muted { return }
  for i, frequency in frequencies { Speaker.pluck(frequency, spacing * F64(i), ring) }
}

// A browser allows sound only after a click or a key press, so this is made for the first note.
var audio: AudioContext? = none

pub data WebAudio {}

pub WebAudio is Speaker {
  fn pluck(self, frequency: F64, delay: F64, ring: F64) {
    claim start_note called

    start_note(frequency, delay, ring)
  }
}

fn start_note(frequency: F64, delay: F64, ring: F64) {
  if @audio is none and window.supports("AudioContext") { @audio = AudioContext() }
  context = @audio else return
  start = context.current_time + delay
  tone = OscillatorNode(context, frequency: frequency, type: :triangle)
  volume = GainNode(context)
  volume.gain.set_value_at_time(0.12, start)
  volume.gain.exponential_ramp_to_value_at_time(0.001, start + ring)
  tone.connect(volume)
  volume.connect(context.destination)
  tone.start(start)
  tone.stop(start + ring)
}
