import chords { Chord, Dispatcher, Mode, Symbol, shadows }
import ./helpers { mode_of }

fn report(low: [Str], middle: [Str], top: [Str]) -> Text {
  modes = [mode_of("low", low), mode_of("middle", middle), mode_of("top", top)]
  shadows(modes)
    .map(shadow => "{shadow.hidden.binding.command} by {shadow.hidden_by.binding.command}")
    .join(", ")
}

test report {
  // The same sequence, or the start of it, hides a binding below.
  ["ctrl+s", "q"], [], ["s+ctrl"]                             => "low(ctrl+s) by top(s+ctrl)"
  ["g g", "g t"], ["g"], []                                   => "low(g g) by middle(g), low(g t) by middle(g)"

  // These can all fire.
  ["g", "g g"], [], []                                        => ""
  ["g"], ["g g"], ["g g g"]                                   => ""
  ["x a"], ["x b"], ["x c"]                                   => ""
  ["ctrl+s"], ["s"], ["ctrl"]                                 => ""

  // The blame goes to the binding that really fires, and never to one that's hidden itself.
  ["a b c"], ["a b"], ["a"]                                   => "low(a b c) by top(a), middle(a b) by top(a)"
  ["a b c"], ["a"], ["a b"]                                   => "low(a b c) by top(a b)"
  ["a b c"], [], ["a", "a b", "a b c d"]                      => "low(a b c) by top(a b)"

  // An open step hides any step that lists its symbols, but no exact steps hide an open one.
  ["a+b", "a+b+... c", "b+...", "..."], [], ["a+..."]         => "low(a+b) by top(a+...), low(a+b+... c) by top(a+...)"
  ["a+..."], ["a+b+..."], ["a", "a+b", "a+... ..."]           => ""

  // Of those that hide all of it, the blame goes to the highest, longest, strictest and first.
  ["a b"], ["a b"], ["..."]                                   => "low(a b) by top(...), middle(a b) by top(...)"
  ["a b"], [], ["a", "... ..."]                               => "low(a b) by top(... ...)"
  ["a+b+c+..."], [], ["a+...", "b+c+...", "a+b+...", "a+b+c"] => "low(a+b+c+...) by top(b+c+...)"
}

test "a mode that's stacked twice hides its own lower copy" {
  mode = mode_of("m", ["a"])
  expect shadows([mode, mode]).map(shadow => (shadow.hidden.layer, shadow.hidden_by.layer))
    == [(0, 1)]
}

test "a shadow prints as a sentence" {
  found = shadows([mode_of("base", ["ctrl+x s"]), mode_of("cua", ["ctrl+x"])])
  expect "{found[0]}"
    == "ctrl+x s (base(ctrl+x s), in base) is hidden by ctrl+x (cua(ctrl+x), in cua)"
}

// The printed report for a mode named base, below one named top.
fn printed<S: Symbol + Shown>(base: [List<List<S>>], top: [List<List<S>>]) -> List<Text> {
  var modes = [Mode<S, Text>("base"), Mode<S, Text>("top")]
  for steps in base { modes[0].bind(steps, "old") }
  for steps in top { modes[1].bind(steps, "new") }
  shadows(modes).map(shadow => "{shadow}")
}

test "a hidden space shows in the report, though its chord still prints as a space" {
  expect printed<Char>([[[' '], ['f']]], [[[' ']]])
    == [`" " f (old, in base) is hidden by " " (new, in top)`]
  expect "{Chord<Char>([' '])}" == " "
}

test "control characters and a plus are quoted in the report, and a backslash isn't" {
  sequences: List<List<List<Char>>> = [[['\n']], [['\u{1b}']], [['\\']], [['+', 'a']]]
  expect printed(sequences, sequences) == [
    `"\n" (old, in base) is hidden by "\n" (new, in top)`,
    `"\u{1b}" (old, in base) is hidden by "\u{1b}" (new, in top)`,
    `\ (old, in base) is hidden by \ (new, in top)`,
    `"+"+a (old, in base) is hidden by "+"+a (new, in top)`,
  ]
}

test "a text is quoted as a whole, and the empty chord isn't" {
  expect printed<Text>([[["page up"], [], [`\"`]]], [[["page up"]]])
    == [`"page up" () "\\\"" (old, in base) is hidden by "page up" (new, in top)`]
}

type Key = named(Text) | page_up

Key is Symbol {
  fn rank(self) -> Text { "{self}" }
}

test "a symbol of the user's own type is quoted by its text, and a command or a name never is" {
  var mode = Mode<Key, Text>("my\tmode")
  mode.bind([[:page_up], [:named("a b")]], `say "hi"`)
  entry = `page_up "named(\"a b\")" (say "hi", in my` + "\tmode)"
  expect "{shadows([mode, mode])[0]}" == "{entry} is hidden by {entry}"
}

fn lines_of(modes: [Mode<Text, Text>]) -> List<Text> { shadows(modes).map(shadow => "{shadow}") }

test "a dialog that takes any chord hides everything below it" {
  var base = Mode<Text, Text>("base"), dialog = Mode<Text, Text>("dialog")
  base.bind([["x"]], "cut")
  base.bind([["g"], ["g"]], "top")
  dialog.bind_steps([Chord.open([])], "swallow")
  dialog.bind([["esc"]], "close")
  expect lines_of([base, dialog]) == [
    "x (cut, in base) is hidden by ... (swallow, in dialog)",
    "g g (top, in base) is hidden by ... (swallow, in dialog)",
  ]

  expect fired_at_once([base, dialog], [["x"], ["g"], ["esc"]]) == ["swallow", "swallow", "close"]
}

// The command that each chord fires, which mustn't wait.
fn fired_at_once(modes: List<Mode<Text, Text>>, input: [List<Text>]) -> List<Text> {
  var keys = Dispatcher(modes, 500ms, 5s), commands = List<Text>()
  for symbols in input {
    keys.feed(symbols, 0s, (output, edit _) => {
      :fired(command, _) = output else panic("a chord was handed back")
      commands.push(command)
    })

    expect keys.pending.is_empty()
  }

  commands
}

test "a binding isn't reported until it loses all of its inputs" {
  var base = Mode<Text, Text>("base"), top = Mode<Text, Text>("top")
  base.bind_steps([Chord.open(["punch"])], "jab")
  top.bind([["punch"]], "parry")
  expect lines_of([base, top]).is_empty()
  expect fired_at_once([base, top], [["punch"], ["down", "punch"]]) == ["parry", "jab"]

  top.bind_steps([Chord.open([])], "guard")
  expect fired_at_once([base, top], [["punch"]]) == ["parry"]
  expect lines_of([base, top]) == ["punch+... (jab, in base) is hidden by ... (guard, in top)"]
}

test "the report says which steps are open" {
  found = shadows([mode_of("base", ["a+... b"]), mode_of("top", ["... b+..."])])
  expect found[0].hidden.binding.steps.map(step => step.is_open) == [true, false]
  expect found[0].hidden_by.binding.steps.map(step => step.is_open) == [true, true]
}

test "three dots as a symbol can't be mistaken for an open step" {
  var modes = [Mode<Text, Text>("base"), Mode<Text, Text>("top")]
  for step in [Chord<Text>(["..."]), Chord<Text>.open(["a", "+"]), Chord<Text>(["\u{a0}"])] {
    modes[0].bind_steps([step], "old")
    modes[1].bind_steps([step], "new")
  }

  expect lines_of(modes) == [
    `"..." (old, in base) is hidden by "..." (new, in top)`,
    `"+"+a+... (old, in base) is hidden by "+"+a+... (new, in top)`,
    `"\u{a0}" (old, in base) is hidden by "\u{a0}" (new, in top)`,
  ]

  var keys = Dispatcher<Text, Text>([], 500ms), texts = List<Text>()
  keys.feed(["\u{a0}"], 0s, (output, edit _) => if output is :unused(chord) {
    texts.push("{chord}")
  })

  expect texts == ["\u{a0}"]
}
