// Knocks, clicks and rumbles, timed to go with the picture's animations.
import browser
import storage
import ./blocks { fall_delay }
import ./collapse { collapse_of }
import ./works { Move, Works }

// `delay` and `length` are in seconds.
data Note { hertz: F64, delay: F64, length: F64 }

pub live is_on = storage.slot("sound", true)

// A browser allows sound only after a click or a key press, so this is made for the first note.
var audio: AudioContext? = none

pub fn toggle() { @is_on.set(not @is_on.value) }

pub fn accompany(move: Move, before: Works, after: Works) {
  if not @is_on.value { return }
  if @audio is none and window.supports("AudioContext") { @audio = AudioContext() }
  context = @audio else return
  for note in notes_for(move, before, after) { strike(context, note) }
}

fn notes_for(move: Move, before: Works, after: Works) -> List<Note> {
  var notes = List<Note>()
  if move is :carry(piece, _) {
    notes.push(Note {
      hertz: if piece is :frame(_) { 240.0 } else { 120.0 },
      delay: 0.0,
      length: 0.12,
    })
  }

  for id, stage in after.stages {
    if stage is :framed(0) and before.stages[id] != stage {
      delay = if before.stages[id] is :unbuilt { 0.8 } else { 0.3 }
      notes.push(Note { hertz: 880.0, delay, length: 0.09 })
    }
  }

  notes + ending(after)
}

fn ending(works: Works) -> List<Note> {
  if collapse_of(works) is some(collapse) {
    return List.filled_by(8 * (collapse.later.size + 1), thud)
  }

  if not works.is_finished() { return [] }
  chord = [392.0, 493.9, 587.3, 784.0]
  List.filled_by(chord.size, i => Note { hertz: chord[i], delay: 0.6 + 0.13 * F64(i), length: 1.2 })
}

fn thud(index: Int) -> Note {
  Note {
    hertz: F64(55 + index * 37 % 70),
    delay: fall_delay(0) + 0.6 + 0.07 * F64(index),
    length: 0.3,
  }
}

fn strike(context: AudioContext, note: Note) {
  start = context.current_time + note.delay
  tone = OscillatorNode(context, frequency: note.hertz, type: :triangle)
  volume = GainNode(context)
  volume.gain.set_value_at_time(0.18, start)
  volume.gain.exponential_ramp_to_value_at_time(0.001, start + note.length)
  tone.connect(volume)
  volume.connect(context.destination)
  tone.start(start)
  tone.stop(start + note.length)
}
