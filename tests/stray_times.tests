// Times that go backward, as after a wrong timestamp or a restart of the clock.
import chords { Timeout }
import ./helpers { Keys, keys_with, largest_duration, ticked, typed }

fn keys_after(input: Str, now: Duration, half_typed_timeout: Timeout = 5s) -> Keys {
  var keys = keys_with(["d d", "g", "g g", "g d x"], 500ms, half_typed_timeout)
  expect typed(edit keys, input, now) == ""
  keys
}

test "the next tick hands back a chord that was stamped far in the future" {
  var keys = keys_after("d", 1000h)
  expect keys.deadline() == 1000h + 5s
  expect ticked(edit keys, 30m) == "d"
  expect typed(edit keys, "d", 1h) == ""
  expect keys.deadline() == 1h + 5s
}

test "a restarted clock doesn't join presses" {
  var keys = keys_after("g", 3600s)
  expect typed(edit keys, "g", 60s) == "m(g)"
  expect "{keys.pending}" == "[g]"
  expect keys.deadline() == 60.5s
}

test "a small step back ends nothing" {
  var keys = keys_after("g", 10s)
  expect ticked(edit keys, 9.501s) == ""
  expect keys.deadline() == 10.5s
  expect typed(edit keys, "g", 9.501s) == "m(g g)"
}

fn tick_after(input: Str, fed_at: Duration, now: Duration) -> Text {
  var keys = keys_after(input, fed_at)
  "{ticked(edit keys, now)}|{keys.pending}"
}

test tick_after {
  // A step back of just the pending input's timeout ends it.
  "g", 10s, 9.5s                                 => "m(g)|[]"
  "d", 10s, 5.001s                               => "|[d]"
  "d", 10s, 5s                                   => "d|[]"

  // What's left goes by its own timeout.
  "g d", 10s, 9s                                 => "m(g)|[d]"
  "g d", 10s, 5s                                 => "m(g) d|[]"

  // The ends of Duration's range are like any other times.
  "d", -largest_duration, -largest_duration      => "|[d]"
  "d", -largest_duration + 1s, -largest_duration => "|[d]"
  "d", largest_duration, -largest_duration       => "d|[]"
}

test "a huge timeout still means forever" {
  var keys = keys_after("d", 1000h, half_typed_timeout: largest_duration)
  expect typed(edit keys, "d", each(1h, -1_000_000h)) == "m(d d)"
}
