import chords { Timeout }
import ./helpers { keys_with, largest_duration, ticked, typed }

test "the shorter binding fires at the deadline, and not before" {
  var keys = keys_with(["g", "g g"], 1s, half_typed_timeout: none)
  expect keys.deadline() is none
  expect typed(edit keys, "g", 5s) == ""
  expect keys.deadline() == 6s
  expect ticked(edit keys, 6s - 1us) == ""
  expect ticked(edit keys, 6s) == "m(g)"
  expect keys.deadline() is none
  expect ticked(edit keys, 7s) == ""
}

test "the wait is just the timeout that was given, however short or long" {
  timeout = each(1us, 1ms, 16667us, 1500ms, 24h)
  var keys = keys_with(["g", "g g"], timeout, half_typed_timeout: none)
  expect typed(edit keys, "g", 5s) == ""
  expect ticked(edit keys, 5s + timeout - 1us) == ""
  expect ticked(edit keys, 5s + timeout) == "m(g)"
}

test "a late step starts afresh, even if nobody called tick" {
  var keys = keys_with(["g", "g g"], 1s, half_typed_timeout: none)
  expect typed(edit keys, "g", 0s) == ""
  expect typed(edit keys, "g", 1s) == "m(g)"
  expect typed(edit keys, "g", 2s - 1us) == "m(g g)"
}

test "each step gets the whole timeout" {
  var keys = keys_with(["a b c"], 1s, half_typed_timeout: none)
  expect typed(edit keys, "a", 0ms) == ""
  expect typed(edit keys, "b", 900ms) == ""
  expect typed(edit keys, "c", 1800ms) == "m(a b c)"
}

test "one timeout resolves all of a half-typed sequence" {
  var keys = keys_with(["a b c d", "b", "c c"], 1s, half_typed_timeout: none)
  expect typed(edit keys, "a b c") == ""
  expect ticked(edit keys, 1s) == "a m(b) c"
}

test "after a small step back, the wait runs from the earlier time" {
  var keys = keys_with(["a b c"], 1s, half_typed_timeout: none)
  expect typed(edit keys, "a", -4.1s) == ""
  expect typed(edit keys, "b", -5s) == ""
  expect ticked(edit keys, -4s) == "a b"
}

test "a step after a stray time starts afresh" {
  var keys = keys_with(["a b c"], 1s, half_typed_timeout: none)
  expect typed(edit keys, "a", 1000h) == ""
  expect typed(edit keys, "b", -5s) == "a b"
}

test "a huge timeout doesn't overflow" {
  var keys = keys_with(["a b"], largest_duration, half_typed_timeout: none)
  expect typed(edit keys, "a", 1h) == ""
  expect keys.deadline() == largest_duration
  expect typed(edit keys, "b", 1_000_000h) == "m(a b)"
}

expect Timeout.of(0s) is none
