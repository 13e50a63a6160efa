// A short way to write bindings, input and output. Chords are written as they print, so
// "ctrl+x () f+..." is the chord of ctrl and x, the empty chord, and an open step that lists f.
//
// The binding "g g = top" has the command "top". With no "=", a command is its mode's name and its
// steps, as in "m(g g)".
import chords { Chord, Dispatcher, Mode, Output, Symbol, Timeout, shadows }

pub type Keys = Dispatcher<Text, Text>

pub const largest_duration = Duration.from_ms(Int.max_value())

pub const locks: List<Text> = ["caps", "num"]

// They stay in the order that they're written.
pub fn symbols_in(step: Str) -> List<Text> {
  step.split('+').filter(part => part != "..." and part != "()").map(part => "{part}")
}

fn step_of(text: Str) -> Chord<Text> {
  if text.ends_with("...") { Chord.open(symbols_in(text)) } else { Chord(symbols_in(text)) }
}

pub fn mode_of(name: Str, bindings: [Str]) -> Mode<Text, Text> {
  var mode = Mode<Text, Text>(name)
  for binding in bindings {
    (steps, command) = binding.cut_text(" = ")
    mode.bind_steps(steps.words().map(step_of), command else "{name}({steps})")
  }

  mode
}

// A dispatcher with one mode, named m.
pub fn keys_with(
  bindings: [Str],
  timeout: Timeout = 500ms,
  half_typed_timeout: Timeout? = 5s,
  ignored: [Text] = [],
) -> Keys {
  Dispatcher([mode_of("m", bindings)], timeout, half_typed_timeout, ignored)
}

// A command is followed by the chords that it fired on, as in "top[g+num, g]", unless its own text
// already spells just those chords.
pub fn shown(output: Output<Text, Text>) -> Text {
  match output {
    :fired(command, consumed) => {
      spelled = consumed.map(chord => "{chord}").join(" ")
      if command.ends_with("({spelled})") { command } else { "{command}{consumed}" }
    }
    :unused(chord) => "{chord}"
  }
}

// Each of these makes its calls, and returns their outputs.
pub fn typed(edit keys: Keys, input: Str, now: Duration = 0s) -> Text {
  var outputs = List<Text>()
  for chord in input.words() {
    keys.feed(symbols_in(chord), now, (output, edit _) => outputs.push(shown(output)))
  }

  outputs.join(" ")
}

pub fn ticked(edit keys: Keys, now: Duration) -> Text {
  var outputs = List<Text>()
  keys.tick(now, (output, edit _) => outputs.push(shown(output)))
  outputs.join(" ")
}

pub fn flushed(edit keys: Keys) -> Text {
  var outputs = List<Text>()
  keys.flush((output, edit _) => outputs.push(shown(output)))
  outputs.join(" ")
}

// A change of modes from outside, which changes nothing.
pub fn interrupted(edit keys: Keys) -> Text {
  var outputs = List<Text>()
  keys.change_modes((edit _) => {}, (output, edit _) => outputs.push(shown(output)))
  outputs.join(" ")
}

pub fn report_lines<S: Symbol + Shown>(modes: [Mode<S, Text>]) -> List<Text> {
  shadows(modes).map(shadow => "{shadow}")
}
