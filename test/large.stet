// Runs the package at sizes far beyond a real keymap's, checks the totals and prints the times.
import chords { Chord, Dispatcher, Mode, Output, Symbol, Timeout, shadows }
import random

type Totals { commands: Int = 0, consumed: Int = 0, unused: Int = 0 }

fn Totals.add(edit self, output: Output<Int, Int>) {
  match output {
    :fired(_, steps) => {
      @commands += 1
      @consumed += steps.size
    }
    :unused(_) => @unused += 1
  }
}

// The first two of the ignored symbols are held all along, as locks are.
fn dispatched(
  take modes: List<Mode<Int, Int>>,
  input: [Int],
  half_typed_timeout: Timeout?,
  ignored: [Int],
) -> Totals {
  var keys = Dispatcher(modes, timeout: 1s, half_typed_timeout, ignored), totals = Totals {}
  var chord = [0].list() + ignored.first_items(2)
  for symbol in input {
    chord[0] = symbol
    keys.feed(chord, 0s, (output, edit _) => totals.add(output))
  }

  keys.flush((output, edit _) => totals.add(output))
  if totals.consumed + totals.unused != input.size { panic("input was lost or doubled") }
  totals
}

// Four modes bind the same 50,000 sequences of three steps, so the top one hides all the rest.
fn many_bindings(half_typed_timeout: Timeout?, ignored: [Int] = []) {
  var start = Clock.monotonic(), modes = List<Mode<Int, Int>>()
  for layer in 0..4 {
    var mode = Mode<Int, Int>("layer {layer}")
    for n in 0..50_000 { mode.bind([[n / 2500], [n / 50 % 50], [n % 50]], n) }
    modes.push(mode)
  }

  Console.print("200,000 bindings added in {Clock.monotonic() - start}")

  start = Clock.monotonic()
  if shadows(modes).size != 150_000 { panic("the report has the wrong size") }
  Console.print("150,000 shadows reported in {Clock.monotonic() - start}")

  var rng = random.new(1)
  input = List.filled_by(1_000_000, _ => rng.below(60))
  start = Clock.monotonic()
  totals = dispatched(modes, input, half_typed_timeout, ignored)
  Console.print("1,000,000 chords fired {totals.commands} commands in {Clock.monotonic() - start}")
}

// The worst case: a long binding that keeps failing at its last step.
fn long_binding(half_typed_timeout: Timeout?, ignored: [Int] = []) {
  var mode = Mode<Int, Int>("long")
  mode.bind(List.filled(999, [0].list()) + [[1].list()], 0)
  start = Clock.monotonic()
  totals = dispatched([mode], List.filled(10_000, 0) + [1], half_typed_timeout, ignored)
  if totals.commands != 1 or totals.consumed != 1000 { panic("the long binding didn't fire once") }
  Console.print("10,000 chords against a binding of 1,000 steps in {Clock.monotonic() - start}")
}

// 1,000 bindings of all open steps, against chords of 30 symbols. It's a hard case, since each
// binding matches until its last step, and each step lists symbols from all through the chord.
fn open_bindings<S: Symbol>(
  kind: Str,
  symbol: fn(Int) -> S,
  ignored: [S] = [],
  steps: Int = 5,
  rounds: Int = 200,
) {
  held = List.filled_by(29, n => symbol(n))
  var rng = random.new(1), mode = Mode<S, Int>("open")
  for n in 0..1000 {
    start = List.filled_by(steps - 1, _ => Chord.open(held.filter(_ => rng.below(4) == 0)))
    mode.bind_steps(start + [Chord.open([symbol(100 + n)])], n)
  }

  var keys = Dispatcher([mode], timeout: 1s, half_typed_timeout: 5s, ignored), commands = 0
  var start = Clock.monotonic()
  round_size = 2 * steps
  for n in 0..rounds * round_size {
    // Only a round's last chord ends a binding, so the sequence keeps failing and starting again.
    last = symbol(if (n + 1) % round_size == 0 { 100 + n / round_size } else { 99 })
    chord = copy held + [last] + ignored.first_items(2)
    keys.feed(chord, 0s, (output, edit _) => if output is :fired(command, _) {
      if command != commands { panic("the wrong open binding fired") }
      commands += 1
    })
  }

  if commands != rounds { panic("an open binding didn't fire") }
  per_chord = (Clock.monotonic() - start) / (rounds * round_size)
  Console.print("a chord of 30 {kind} took {per_chord}, with {steps} steps")

  start = Clock.monotonic()
  if shadows([mode, mode]).size != 1000 { panic("the report has the wrong size") }
  Console.print("1,000 shadows reported in {Clock.monotonic() - start}")
}

// Each chord starts 50,000 bindings, which are all disabled at their last step.
fn many_disabled() {
  var mode = Mode<Int, Int>("disabled")
  for n in 0..50_000 { mode.bind([[0], [n], [-1]], n) }

  start = Clock.monotonic()
  totals = dispatched([mode], List.filled(1000, 0), half_typed_timeout: 5s, ignored: [-1])
  if totals.unused != 1000 { panic("a disabled binding fired") }
  Console.print("a chord that starts 50,000 of them took {(Clock.monotonic() - start) / 1000}")
}

// One deadline gives 3,999 outputs. Only one timeout has run out, so each is judged by a lookup.
fn long_deadline() {
  var mode = Mode<Int, Int>("long")
  mode.bind([[0]], 0)
  mode.bind(List.filled(3999, [0].list()) + [[1], [2]], 1)
  mode.bind([[1], [3]], 2)

  var keys = Dispatcher([mode], timeout: 1s, half_typed_timeout: 5s), totals = Totals {}
  for symbol in List.filled(3999, 0) + [1] {
    keys.feed([symbol], 0s, (output, edit _) => totals.add(output))
  }

  start = Clock.monotonic()
  keys.tick(1s, (output, edit _) => totals.add(output))
  if totals.commands != 3999 or keys.deadline() != 5s { panic("the last chord was cut short") }
  Console.print("a deadline for 4,000 pending chords in {Clock.monotonic() - start}")
}

// Stacking a mode that the caller keeps makes a copy of it.
fn kept_mode(size: Int) {
  var mode = Mode<Int, Int>("kept")
  for n in 0..size { mode.bind([[n / 2500], [n / 50 % 50], [n % 50]], n) }

  var keys = Dispatcher<Int, Int>([], timeout: 1s)
  start = Clock.monotonic()
  for _ in 0..10 {
    keys.change_modes((edit modes) => modes.push(mode), (_, edit _) => {})
  }

  if keys.modes.sum(kept => kept.bindings.size) != 10 * size { panic("a copy lost bindings") }
  Console.print("a copy of {size.with_commas()} bindings took {(Clock.monotonic() - start) / 10}")
}

fn main() {
  Console.print("With one timeout:")
  many_bindings(half_typed_timeout: none)
  long_binding(half_typed_timeout: none)

  Console.print("With a second timeout:")
  many_bindings(half_typed_timeout: 5s)
  long_binding(half_typed_timeout: 5s)

  Console.print("With 1,000 open bindings:")
  open_bindings("numbers", n => n)
  open_bindings("texts", n => "key {n.zero_pad(4)}")
  open_bindings("texts", n => "key {n.zero_pad(4)}", steps: 20, rounds: 10)

  Console.print("With a second timeout, and 1,000 ignored symbols of which two are held:")
  ignored = List.filled_by(1000, n => -1 - n)
  many_bindings(half_typed_timeout: 5s, ignored)
  long_binding(half_typed_timeout: 5s, ignored)
  open_bindings("numbers", n => n, ignored)

  Console.print("With disabled bindings:")
  many_disabled()

  Console.print("With a deadline that leaves input pending:")
  long_deadline()

  Console.print("With a mode that's stacked and also kept:")
  kept_mode(1000)
  kept_mode(50_000)
}
