// Laws about several calls. This file is only here for its proofs, and users can't import it.
import ./chords { Chord, Dispatcher, Mode, Output }

pub type Modes = List<Mode<Int, Int>>
pub type Call = feed(List<Int>, Duration) | tick(Duration) | flush | change_modes(Modes)

// A handler that keeps each output's chords, and may replace the modes with any others each time.
pub data Recorder { chords: List<Chord<Int>>, changes: List<Modes?> }

fn Recorder.handle(edit self, output: Output<Int, Int>, edit modes: Modes) {
  match output {
    :fired(_, consumed) => @chords.extend(consumed)
    :unused(chord) => @chords.push(chord)
  }

  if @changes.pop() is some(some(others)) { modes = others }
}

// Whatever the call, its outputs and then what's left pending are what was pending and then what
// was fed. So no series of calls can lose, double or reorder a chord.
pub fn no_input_is_lost(edit keys: Dispatcher<Int, Int>, call: Call, edit recorder: Recorder) {
  spec before = old recorder.chords + old keys.pending

  claim recorder.chords + keys.pending
    == if call is :feed(symbols, _) { before + [Chord(symbols)] } else { before }

  match call {
    :feed(symbols, now) =>
      keys.feed(symbols, now, (output, edit modes) => recorder.handle(output, edit modes))
    :tick(now) => keys.tick(now, (output, edit modes) => recorder.handle(output, edit modes))
    :flush => keys.flush((output, edit modes) => recorder.handle(output, edit modes))
    :change_modes(others) => keys.change_modes(
      (edit modes) => { modes = others },
      (output, edit modes) => recorder.handle(output, edit modes),
    )
  }
}
