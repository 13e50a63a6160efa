// Any call that a user could make, with any handler, as plain data for the laws to range over.
part of proved

pub type Modes = List<Mode<Int, Int>>
pub type Call = feed(List<Int>, Duration) | tick(Duration) | flush | change_modes(Change)

// A change from outside, which replaces the modes with any others, and may then fail.
pub data Change { modes: Modes, is_failing: Bool }
type ChangeFailed {}

fn Change.apply(self, edit modes: Modes) {
  modes = @modes
  if @is_failing { fail ChangeFailed {} }
}

// A handler that keeps each output's chords, and may replace the modes with any others each time.
pub data Recorder { chords: List<Chord<Int>>, changes: List<Modes?> }

fn Recorder.handle(edit self, output: Output<Int, Int>, edit modes: Modes) {
  match output {
    :fired(_, consumed) => @chords.extend(consumed)
    :unused(chord) => @chords.push(chord)
  }

  if @changes.pop() is some(some(others)) { modes = others }
}
