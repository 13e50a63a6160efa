// Runs the real package on the model's stacks and chords, and gives its outputs in the same terms.
import chords { Chord, Dispatcher, Mode, Output, Timeout }
import ./model { Command, Plan, Result, Stack, Step, is_match, symbols_of }

fn chord_of(step: Step) -> Chord<Int> {
  match step {
    :exact(listed) => Chord(symbols_of(listed))
    :open(listed) => Chord.open(symbols_of(listed))
  }
}

pub fn modes_of(stack: Stack) -> List<Mode<Int, Command>> {
  var modes = List<Mode<Int, Command>>()
  for layer, sequences in stack {
    var mode = Mode<Int, Command>("mode {layer}")
    for sequence in sequences { mode.bind_steps(sequence.map(chord_of), (layer, sequence)) }

    modes.push(mode)
  }

  modes
}

pub fn result_of(output: Output<Int, Command>, ignored: Int) -> Result {
  match output {
    :fired(command, consumed) => {
      chords = consumed.map(chord => chord.symbols.sum())
      expect chords.size == command.1.size
      expect is_match(command.1, chords.map(bits => bits & ~ignored))
      expect not consumed.any(chord => chord.is_open)
      (command, chords)
    }
    :unused(chord) => (none, [chord.symbols.sum()])
  }
}

// A handler that keeps the outputs, and changes the modes as the plan says.
pub type Recorder { plan: Plan, ignored: Int, turn: Int = 0, results: List<Result> = [] }

pub fn Recorder.handle(
  edit self,
  output: Output<Int, Command>,
  edit modes: List<Mode<Int, Command>>,
) {
  @results.push(result_of(output, @ignored))
  if @plan.switches_after(@results.size) {
    @turn += 1
    modes = modes_of(@plan.stack(@turn))
  }
}

// A real dispatcher and its outputs.
pub data Session { keys: Dispatcher<Int, Command>, recorder: Recorder }

pub fn Session.new(
  plan: Plan,
  half_typed_timeout: Timeout?,
  ignored: Int,
  timeout: Timeout = 3s,
) -> Session {
  Session {
    keys: Dispatcher(modes_of(plan.stack(0)), timeout, half_typed_timeout, symbols_of(ignored)),
    recorder: Recorder { plan, ignored },
  }
}

pub fn Session.feed(edit self, bits: Int, now: Duration) {
  @keys.feed(symbols_of(bits), now, (output, edit modes) => @recorder.handle(output, edit modes))
}

pub fn Session.tick(edit self, now: Duration) {
  @keys.tick(now, (output, edit modes) => @recorder.handle(output, edit modes))
}

pub fn Session.flush(edit self) {
  @keys.flush((output, edit modes) => @recorder.handle(output, edit modes))
}

// Puts the plan's stack for this turn in place, from outside.
pub fn Session.change_modes(edit self, turn: Int) {
  next = modes_of(@recorder.plan.stack(turn))
  @keys.change_modes(
    (edit modes) => { modes = next },
    (output, edit modes) => @recorder.handle(output, edit modes),
  )
  @recorder.turn = turn
}

pub fn Session.results(self) -> [Result] { @recorder.results }

pub fn Session.stack(self) -> Stack { @recorder.plan.stack(@recorder.turn) }
