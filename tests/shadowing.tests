import chords { Chord, Mode, Symbol, shadows }
import ./helpers { mode_of }

fn report(low: [Str], middle: [Str], top: [Str]) -> Text {
  modes = [mode_of("low", low), mode_of("middle", middle), mode_of("top", top)]
  shadows(modes)
    .map(shadow => "{shadow.hidden.binding.command} by {shadow.hidden_by.binding.command}")
    .join(", ")
}

test report {
  // The same sequence, or the start of it, hides a binding below.
  ["^s", "q"], [], ["s^"]                => "low(^s) by top(s^)"
  ["g g", "g t"], ["g"], []              => "low(g g) by middle(g), low(g t) by middle(g)"

  // These can all fire.
  ["g", "g g"], [], []                   => ""
  ["g"], ["g g"], ["g g g"]              => ""
  ["x a"], ["x b"], ["x c"]              => ""
  ["^s"], ["s"], ["^"]                   => ""

  // The blame goes to the binding that really fires, and never to one that's hidden itself.
  ["a b c"], ["a b"], ["a"]              => "low(a b c) by top(a), middle(a b) by top(a)"
  ["a b c"], ["a"], ["a b"]              => "low(a b c) by top(a b)"
  ["a b c"], [], ["a", "a b", "a b c d"] => "low(a b c) by top(a b)"
}

test "a mode that's stacked twice hides its own lower copy" {
  mode = mode_of("m", ["a"])
  expect shadows([mode, mode]).map(shadow => (shadow.hidden.layer, shadow.hidden_by.layer))
    == [(0, 1)]
}

test "a shadow prints as a sentence" {
  found = shadows([mode_of("base", ["^x s"]), mode_of("cua", ["^x"])])
  expect "{found[0]}" == "^+x s (base(^x s), in base) is hidden by ^+x (cua(^x), in cua)"
}

// The printed report for a mode named base, below one named top.
fn printed<S: Symbol + Shown>(base: [List<List<S>>], top: [List<List<S>>]) -> List<Text> {
  var modes = [Mode<S, Text>("base"), Mode<S, Text>("top")]
  for steps in base { modes[0].bind(steps, "old") }
  for steps in top { modes[1].bind(steps, "new") }
  shadows(modes).map(shadow => "{shadow}")
}

test "a hidden space shows in the report, though its chord still prints as a space" {
  expect printed<Char>([[[' '], ['f']]], [[[' ']]])
    == [`" " f (old, in base) is hidden by " " (new, in top)`]
  expect "{Chord<Char>([' '])}" == " "
}

test "control characters and a plus are quoted in the report, and a backslash isn't" {
  sequences: List<List<List<Char>>> = [[['\n']], [['\u{1b}']], [['\\']], [['+', 'a']]]
  expect printed(sequences, sequences) == [
    `"\n" (old, in base) is hidden by "\n" (new, in top)`,
    `"\u{1b}" (old, in base) is hidden by "\u{1b}" (new, in top)`,
    `\ (old, in base) is hidden by \ (new, in top)`,
    `"+"+a (old, in base) is hidden by "+"+a (new, in top)`,
  ]
}

test "a text is quoted as a whole, and the empty chord isn't" {
  expect printed<Text>([[["page up"], [], [`\"`]]], [[["page up"]]])
    == [`"page up" () "\\\"" (old, in base) is hidden by "page up" (new, in top)`]
}

type Key = named(Text) | page_up

Key is Symbol {
  fn rank(self) -> Text { "{self}" }
}

test "a symbol of the user's own type is quoted by its text, and a command or a name never is" {
  var mode = Mode<Key, Text>("my\tmode")
  mode.bind([[:page_up], [:named("a b")]], `say "hi"`)
  entry = `page_up "named(\"a b\")" (say "hi", in my` + "\tmode)"
  expect "{shadows([mode, mode])[0]}" == "{entry} is hidden by {entry}"
}
