// The soap opera's organist.
import browser
import ./story { Scene }

// A pitch counts semitones from middle C, and the times are in seconds.
type Note { pitch: F64, start: F64, length: F64 }

fn run(pitches: [F64], gap: F64, length: F64, delay: F64 = 0.0) -> List<Note> {
  List.filled_by(pitches.size, at => Note {
    pitch: pitches[at],
    start: delay + gap * F64(at),
    length,
  })
}

fn cue(scene: Scene) -> List<Note> {
  match scene {
    :arrives(_) => run([16.0, 12.0], 0.25, 0.7)
    :refuses(_, _, _) => run([-2.0, -8.0], 0.14, 0.2, delay: 0.3)
    :proposes(_, _) => run([7.0, 11.0, 14.0], 0.1, 0.35)
    :turns_heads(_, _, _) => run([12.0, 14.0, 16.0, 18.0, 20.0], 0.06, 0.4)
    :trades_up(_, _, _) | :walks_out(_, _, _) =>
      run([3.0, 0.0], 0.22, 0.25) + run([-6.0, 0.0, 3.0, 6.0], 0.0, 1.6, delay: 0.5)
    :pairs(_, _, _) => run([12.0, 16.0, 19.0, 24.0], 0.05, 0.6, delay: 0.4)
    :stays_single(_) => run([2.0, 1.0, 0.0], 0.3, 0.4) + run([-1.0], 0.0, 1.2, delay: 0.9)
  }
}

// A browser allows sound only after a click or a key press, so this is made for the first cue.
var audio: AudioContext? = none

pub fn play_cue(scene: Scene) {
  if @audio is none and window.supports("AudioContext") { @audio = AudioContext() }
  context = @audio else return
  for note in cue(scene) { play_note(context, note) }
}

fn play_note(context: AudioContext, note: Note) {
  start = context.current_time + note.start
  tone = OscillatorNode(context, frequency: 261.63 * (note.pitch / 12.0).exp2(), type: :triangle)
  volume = GainNode(context)
  volume.gain.set_value_at_time(0.0, start)
  volume.gain.linear_ramp_to_value_at_time(0.12, start + 0.015)
  volume.gain.exponential_ramp_to_value_at_time(0.001, start + note.length)
  tone.connect(volume)
  volume.connect(context.destination)
  tone.start(start)
  tone.stop(start + note.length)
}
