import chords { shadows }
import ./helpers { mode_of }

fn report(low: [Str], middle: [Str], top: [Str]) -> Text {
  modes = [mode_of("low", low), mode_of("middle", middle), mode_of("top", top)]
  shadows(modes)
    .map(shadow => "{shadow.hidden.binding.command} by {shadow.hidden_by.binding.command}")
    .join(", ")
}

test report {
  // The same sequence, or the start of it, hides a binding below.
  ["^s", "q"], [], ["s^"]                => "low(^s) by top(s^)"
  ["g g", "g t"], ["g"], []              => "low(g g) by middle(g), low(g t) by middle(g)"

  // These can all fire.
  ["g", "g g"], [], []                   => ""
  ["g"], ["g g"], ["g g g"]              => ""
  ["x a"], ["x b"], ["x c"]              => ""
  ["^s"], ["s"], ["^"]                   => ""

  // The blame goes to the binding that really fires, and never to one that's hidden itself.
  ["a b c"], ["a b"], ["a"]              => "low(a b c) by top(a), middle(a b) by top(a)"
  ["a b c"], ["a"], ["a b"]              => "low(a b c) by top(a b)"
  ["a b c"], [], ["a", "a b", "a b c d"] => "low(a b c) by top(a b)"
}

test "a mode that's stacked twice hides its own lower copy" {
  mode = mode_of("m", ["a"])
  expect shadows([mode, mode]).map(shadow => (shadow.hidden.layer, shadow.hidden_by.layer))
    == [(0, 1)]
}

test "a shadow prints as a sentence" {
  found = shadows([mode_of("base", ["^x s"]), mode_of("cua", ["^x"])])
  expect "{found[0]}" == "^+x s (base(^x s), in base) is hidden by ^+x (cua(^x), in cua)"
}
