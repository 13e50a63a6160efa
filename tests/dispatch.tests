// Which command fires when several could, and what becomes of a sequence that fails.
import chords { Chord, Dispatcher, Output, shadows }
import ./helpers { flushed, keys_with, mode_of, typed }

// What the input leads to at once, and then, after a bar, what a flush adds.
fn in_one_mode(sequences: [Str], input: Str) -> Text {
  var keys = Dispatcher([mode_of("m", sequences)], 1s)
  "{typed(edit keys, input)}|{flushed(edit keys)}"
}

test in_one_mode {
  // A chord matches only the very same set.
  ["ctrl+s"], "s+ctrl"               => "m(ctrl+s)|"
  ["ctrl+s"], "s ctrl ctrl+s+t"      => "s ctrl ctrl+s+t|"

  // A binding that begins a longer one waits.
  ["g", "g g"], "g"                  => "|m(g)"
  ["g", "g g"], "g g g"              => "m(g g)|m(g)"
  ["g", "g g"], "g x"                => "m(g) x|"

  // A failed sequence gives its longest match, and the rest is tried again.
  ["a b c"], "a b x"                 => "a b x|"
  ["a a b"], "a a a b"               => "a m(a a b)|"
  ["a", "a b", "a b c d"], "a b c x" => "m(a b) c x|"
  ["a b c", "b d"], "a b d"          => "a m(b d)|"
  ["a b c", "b"], "a b"              => "|a m(b)"
}

fn in_two_modes(lower: [Str], upper: [Str], input: Str) -> Text {
  var keys = Dispatcher([mode_of("lower", lower), mode_of("upper", upper)], 1s)
  "{typed(edit keys, input)}|{flushed(edit keys)}"
}

test in_two_modes {
  // The upper mode wins a tie, and the rest falls through.
  ["a", "b"], ["a"], "a b c"     => "upper(a) lower(b) c|"

  // Modes can share a prefix.
  ["x a"], ["x b"], "x a x b"    => "lower(x a) upper(x b)|"

  // A short binding doesn't wait for a longer one below it.
  ["g g"], ["g"], "g g"          => "upper(g) upper(g)|"
  ["a b"], ["a", "a b c"], "a b" => "|upper(a) b"

  // It does wait for a longer one above it.
  ["g"], ["g g"], "g"            => "|lower(g)"
  ["g"], ["g g"], "g g g x"      => "upper(g g) lower(g) x|"
}

// Where open steps let several bindings match the same input.
test in_two_modes {
  // The longer binding wins, however loose it is.
  ["a+... b", "a b+...", "... ... c"], [], "a b c" => "lower(... ... c)[a, b, c]|"
  ["a+... b", "a b+...", "... ... c"], [], "a+x b" => "|lower(a+... b)[a+x, b]"

  // The first step at which either is stricter decides, and not the total or the order of binding.
  ["a+... ...", "b+... c"], [], "a+b c"            => "lower(b+... c)[a+b, c]|"
  ["... b c", "a+... ... ..."], [], "a b c"        => "lower(a+... ... ...)[a, b, c]|"
  ["b+... c", "a+... c"], [], "a+b c"              => "lower(b+... c)[a+b, c]|"

  // An exact step wins even against an open one that lists as much.
  ["a+b+...", "a+b"], [], "a+b a+b+c"              => "lower(a+b) lower(a+b+...)[a+b+c]|"

  // The higher mode wins, however loose it is.
  ["a", "a b"], ["..."], "a b"                     => "upper(...)[a] upper(...)[b]|"

  // A lower binding isn't waited for on the input that it loses, but is on the rest.
  ["a+... b"], ["a"], "a"                          => "upper(a)|"
  ["a+... b"], ["a"], "a+x b"                      => "lower(a+... b)[a+x, b]|"
}

test "the stricter step wins, and then the one that was bound first" {
  var keys = keys_with(["...", "punch+...", "kick+...", "down+kick+...", "kick"])
  expect typed(edit keys, "kick") == "m(kick)"
  expect typed(edit keys, "kick+punch") == "m(punch+...)[kick+punch]"
  expect typed(edit keys, "down+kick+punch") == "m(down+kick+...)[down+kick+punch]"
  expect typed(edit keys, "forward+kick") == "m(kick+...)[forward+kick]"
  expect typed(edit keys, "down") == "m(...)[down]"
  expect shadows(keys.modes).is_empty()
}

test "with no modes, everything is handed back" {
  var keys = Dispatcher<Text, Text>([], 1s)
  expect typed(edit keys, "a b") == "a b"
}

test "a command comes with the chords that it consumed, and the rest stay pending" {
  var keys = Dispatcher([mode_of("m", ["a", "a b", "c d"])], 1s)
  var outputs = List<Output<Text, Text>>()
  for key in ["a", "c"] {
    keys.feed([key], 0s, (output, edit _) => outputs.push(output))
  }

  expect outputs == [:fired("m(a)", [Chord<Text>(["a"])])]
  expect keys.pending == [Chord<Text>(["c"])]
}
