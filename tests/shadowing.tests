// Which bindings the report names as hidden, and which it blames. report_text.tests has its text.
import chords { Chord, Dispatcher, Mode, shadows }
import ./helpers { mode_of, report_lines }

fn report(low: [Str], middle: [Str], top: [Str]) -> Text {
  modes = [mode_of("low", low), mode_of("middle", middle), mode_of("top", top)]
  shadows(modes)
    .map(shadow => "{shadow.hidden.binding.command} by {shadow.hidden_by.binding.command}")
    .join(", ")
}

test report {
  // The same sequence, or the start of it, hides a binding below.
  ["ctrl+s", "q"], [], ["s+ctrl"]                             => "low(ctrl+s) by top(s+ctrl)"
  ["g g", "g t"], ["g"], []                                   => "low(g g) by middle(g), low(g t) by middle(g)"

  // These can all fire.
  ["g", "g g"], [], []                                        => ""
  ["g"], ["g g"], ["g g g"]                                   => ""
  ["x a"], ["x b"], ["x c"]                                   => ""
  ["ctrl+s"], ["s"], ["ctrl"]                                 => ""

  // The blame goes to the binding that really fires, and never to one that's hidden itself.
  ["a b c"], ["a b"], ["a"]                                   => "low(a b c) by top(a), middle(a b) by top(a)"
  ["a b c"], ["a"], ["a b"]                                   => "low(a b c) by top(a b)"
  ["a b c"], [], ["a", "a b", "a b c d"]                      => "low(a b c) by top(a b)"

  // An open step hides any step that lists its symbols, but no exact steps hide an open one.
  ["a+b", "a+b+... c", "b+...", "..."], [], ["a+..."]         => "low(a+b) by top(a+...), low(a+b+... c) by top(a+...)"
  ["a+..."], ["a+b+..."], ["a", "a+b", "a+... ..."]           => ""

  // Of those that hide all of it, the blame goes to the highest, longest, strictest and first.
  ["a b"], ["a b"], ["..."]                                   => "low(a b) by top(...), middle(a b) by top(...)"
  ["a b"], [], ["a", "... ..."]                               => "low(a b) by top(... ...)"
  ["a+b+c+..."], [], ["a+...", "b+c+...", "a+b+...", "a+b+c"] => "low(a+b+c+...) by top(b+c+...)"
}

test "a mode that's stacked twice hides its own lower copy" {
  mode = mode_of("m", ["a"])
  expect shadows([mode, mode]).map(shadow => (shadow.hidden.layer, shadow.hidden_by.layer))
    == [(0, 1)]
}

test "a dialog that takes any chord hides everything below it" {
  var base = Mode<Text, Text>("base"), dialog = Mode<Text, Text>("dialog")
  base.bind([["x"]], "cut")
  base.bind([["g"], ["g"]], "top")
  dialog.bind_steps([Chord.open([])], "swallow")
  dialog.bind([["esc"]], "close")
  expect report_lines([base, dialog]) == [
    "x (cut, in base) is hidden by ... (swallow, in dialog)",
    "g g (top, in base) is hidden by ... (swallow, in dialog)",
  ]

  expect fired_at_once([base, dialog], [["x"], ["g"], ["esc"]]) == ["swallow", "swallow", "close"]
}

// The command that each chord fires, which mustn't wait.
fn fired_at_once(modes: List<Mode<Text, Text>>, input: [List<Text>]) -> List<Text> {
  var keys = Dispatcher(modes, 500ms, 5s), commands = List<Text>()
  for symbols in input {
    keys.feed(symbols, 0s, (output, edit _) => {
      :fired(command, _) = output else panic("a chord was handed back")
      commands.push(command)
    })

    expect keys.pending.is_empty()
  }

  commands
}

test "a binding isn't reported until it loses all of its inputs" {
  var base = Mode<Text, Text>("base"), top = Mode<Text, Text>("top")
  base.bind_steps([Chord.open(["punch"])], "jab")
  top.bind([["punch"]], "parry")
  expect report_lines([base, top]).is_empty()
  expect fired_at_once([base, top], [["punch"], ["down", "punch"]]) == ["parry", "jab"]

  top.bind_steps([Chord.open([])], "guard")
  expect fired_at_once([base, top], [["punch"]]) == ["parry"]
  expect report_lines([base, top]) == ["punch+... (jab, in base) is hidden by ... (guard, in top)"]
}

test "the report says which steps are open" {
  found = shadows([mode_of("base", ["a+... b"]), mode_of("top", ["... b+..."])])
  expect found[0].hidden.binding.steps.map(step => step.is_open) == [true, false]
  expect found[0].hidden_by.binding.steps.map(step => step.is_open) == [true, true]
}
