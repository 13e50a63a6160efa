// In the games here, d is down, f is forward, p is punch, k is kick and b is block.
import chords { Chord, Dispatcher, Mode, Output, shadows }
import ./helpers { Keys, flushed, mode_of, ticked, typed }

fn keys_with(sequences: [Str]) -> Keys { Dispatcher([mode_of("m", sequences)], 500ms, 5s) }

fn outputs_of(edit keys: Keys, symbols: [Char], now: Duration) -> List<Output<Char, Text>> {
  var outputs = List<Output<Char, Text>>()
  keys.feed(symbols, now, (output, edit _) => outputs.push(output))
  outputs
}

fn chords_of(words: [Str]) -> List<Chord<Char>> { words.map(word => Chord(word.char_list())) }

const fireball = "d... df... fp..."

test "a fireball fires while block is held, and comes with the chords as they were fed" {
  var keys = keys_with([fireball])
  expect typed(edit keys, "db dfb") == ""
  expect outputs_of(edit keys, ['f', 'p', 'b'], 10ms)
    == [:fired("m({fireball})", chords_of(["db", "dfb", "fpb"]))]
}

test "a fireball that lacks a listed symbol is handed back at once" {
  var keys = keys_with([fireball])
  expect typed(edit keys, "d df") == ""
  expect typed(edit keys, "p", 10ms) == "d d+f p"
}

test "a fireball can start at the second chord" {
  var keys = keys_with([fireball])
  expect typed(edit keys, "d dk df") == "d"
  expect outputs_of(edit keys, ['f', 'p'], 10ms)
    == [:fired("m({fireball})", chords_of(["dk", "df", "fp"]))]
}

test "a step that lists nothing takes any chord, unless an exact step does" {
  var keys = keys_with(["f ...", "f \u{1b}"])
  expect typed(edit keys, "f") == ""
  expect outputs_of(edit keys, ['x'], 10ms) == [:fired("m(f ...)", chords_of(["f", "x"]))]
  expect typed(edit keys, "f", 20ms) == ""
  expect outputs_of(edit keys, [], 30ms) == [:fired("m(f ...)", chords_of(["f", ""]))]
  expect typed(edit keys, "f \u{1b}", 40ms) == "m(f \u{1b})"
}

test "an open step doesn't take a late chord" {
  var keys = keys_with(["f ...", "f \u{1b}"])
  expect typed(edit keys, "f", 0s) == ""
  expect keys.deadline() == 5s
  expect typed(edit keys, "x", 5s) == "f x"
}

const attacks: List<Str> = ["...", "p...", "k...", "dk...", "k"]

test "the stricter step wins, and then the one that was bound first" {
  var keys = keys_with(attacks)
  expect typed(edit keys, "k kp dkp fk d") == "m(k) m(p...) m(dk...) m(k...) m(...)"
  expect shadows(keys.modes).is_empty()
}

test "a binding is only refused if it's open in the same places" {
  var mode = mode_of("m", attacks)
  expect mode.bind_steps([Chord.open(['k', 'd', 'k'])], "again") fails :already_bound
  expect mode.bind_steps([], "nothing") fails :no_steps
  mode.bind([['d', 'k']], "exact")
  expect mode.bind_steps([Chord(['k', 'd'])], "again") fails :already_bound
  expect mode.bindings.map(binding => binding.steps[0].is_open)
    == [true, true, true, true, false, false]
}

test "input that an open binding matches has the ordinary timeout" {
  var keys = keys_with(["a... b", "a b...", "... ... c"])
  expect typed(edit keys, "a", 0s) == ""
  expect typed(edit keys, "b", 100ms) == ""
  expect keys.deadline() == 600ms
  expect ticked(edit keys, 600ms) == "m(a b...)"
}

// What the input leads to at once, and then, after a bar, what a flush adds.
fn resolved(lower: [Str], upper: [Str], input: Str) -> Text {
  var keys = Dispatcher([mode_of("lower", lower), mode_of("upper", upper)], 1s)
  "{typed(edit keys, input)}|{flushed(edit keys)}"
}

test resolved {
  // The longer binding wins, however loose it is.
  ["a... b", "a b...", "... ... c"], [], "a b c" => "lower(... ... c)|"
  ["a... b", "a b...", "... ... c"], [], "ax b"  => "|lower(a... b)"

  // The first step at which either is stricter decides, and not the total or the order of binding.
  ["a... ...", "b... c"], [], "ab c"             => "lower(b... c)|"
  ["... b c", "a... ... ..."], [], "a b c"       => "lower(a... ... ...)|"
  ["b... c", "a... c"], [], "ab c"               => "lower(b... c)|"

  // An exact step wins even against an open one that lists as much.
  ["ab...", "ab"], [], "ab abc"                  => "lower(ab) lower(ab...)|"

  // The higher mode wins, however loose it is.
  ["a", "a b"], ["..."], "a b"                   => "upper(...) upper(...)|"

  // A lower binding isn't waited for on the input that it loses, but is on the rest.
  ["a... b"], ["a"], "a"                         => "upper(a)|"
  ["a... b"], ["a"], "ax b"                      => "lower(a... b)|"
}

test "a mode that a handler stacks matches the rest with its open steps" {
  var keys = keys_with(["i", "i i"]), outputs = List<Output<Char, Text>>()
  finding = mode_of("insert", ["f ..."])
  expect typed(edit keys, "i", 0s) == ""
  keys.feed(['f'], 100ms, (output, edit modes) => {
    outputs.push(output)
    modes.push(finding)
  })

  expect outputs == [:fired("m(i)", chords_of(["i"]))]
  expect keys.pending == chords_of(["f"])
  expect keys.deadline() == 5100ms
  expect outputs_of(edit keys, ['x'], 3s) == [:fired("insert(f ...)", chords_of(["f", "x"]))]
}
