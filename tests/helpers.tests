// A short way to write bindings, input and output. Spaces separate steps and each character is a
// symbol, so "^x s" is the chord of ^ and x, and then s. A command is its mode's name and its
// steps. In a binding, a step that ends in "..." is open.
import chords { Chord, Dispatcher, Mode, Output }

pub type Keys = Dispatcher<Char, Text>

pub fn steps_of(text: Str) -> List<List<Char>> { text.words().map(word => word.char_list()) }

pub fn mode_of(name: Str, sequences: [Str]) -> Mode<Char, Text> {
  var mode = Mode<Char, Text>(name)
  for sequence in sequences {
    mode.bind_steps(sequence.words().map(step_of), "{name}({sequence})")
  }

  mode
}

fn step_of(word: Str) -> Chord<Char> {
  listed = word.strip_suffix("...") else return Chord(word.char_list())
  Chord.open(listed.char_list())
}

pub fn shown(output: Output<Char, Text>) -> Text {
  match output {
    :fired(command, _) => command
    :unused(chord) => "{chord}"
  }
}

pub fn typed(edit keys: Keys, text: Str, now: Duration = 0s) -> Text {
  var outputs = List<Text>()
  for symbols in steps_of(text) {
    keys.feed(symbols, now, (output, edit _) => outputs.push(shown(output)))
  }

  outputs.join(" ")
}

pub fn ticked(edit keys: Keys, now: Duration) -> Text {
  var outputs = List<Text>()
  keys.tick(now, (output, edit _) => outputs.push(shown(output)))
  outputs.join(" ")
}

pub fn flushed(edit keys: Keys) -> Text {
  var outputs = List<Text>()
  keys.flush((output, edit _) => outputs.push(shown(output)))
  outputs.join(" ")
}
