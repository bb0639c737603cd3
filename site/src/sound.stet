// A few soft notes, made on the spot.
import browser
import ./game { Game, Move }
import ./saved

// A browser allows sound only after a click or a key press, so this is made for the first note.
var audio: AudioContext? = none

// `game` is as the move left it.
pub fn play_move(move: Move, game: Game) {
  claim if old saved.is_muted { pluck never called }
  claim run called

  match move {
    :stretch(_, _) => run([520.0, 620.0, 740.0], 0.035, 0.06)
    // The note rises as the gap closes.
    :haul => run([330.0 * 0.84.powi(game.chain?.gap else 0)], 0.0, 0.3)
    :release => run([300.0, 220.0, 165.0], 0.05, 0.2)
    :stitch(_) if game.nest() is not none => run([392.0, 494.0, 587.0, 784.0, 988.0], 0.12, 1.2)
    :stitch(_) => run([880.0, 1175.0, 880.0, 1175.0, 1319.0], 0.09, 0.12)
  }
}

pub fn play_refusal() {
  claim if old saved.is_muted { pluck never called }
  claim run called

  run([130.0, 110.0], 0.08, 0.15)
}

// Plucks each of the frequencies in turn. The times are in seconds.
fn run(frequencies: [F64], spacing: F64, ring: F64) {
  claim if old saved.is_muted { pluck never called }
  claim if not old saved.is_muted and @audio is not none { pluck.calls.size == frequencies.size }

  if saved.is_muted { return }
  if @audio is none and window.supports("AudioContext") { @audio = AudioContext() }
  context = @audio else return
  for i, frequency in frequencies {
    pluck(context, frequency, context.current_time + spacing * F64(i), ring)
  }
}

fn pluck(context: AudioContext, frequency: F64, start: F64, ring: F64) {
  tone = OscillatorNode(context, frequency: frequency, type: :triangle)
  volume = GainNode(context)
  volume.gain.set_value_at_time(0.12, start)
  volume.gain.exponential_ramp_to_value_at_time(0.001, start + ring)
  tone.connect(volume)
  volume.connect(context.destination)
  tone.start(start)
  tone.stop(start + ring)
}
