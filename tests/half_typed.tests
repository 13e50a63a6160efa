import chords { Dispatcher, Timeout }
import sim
import tasks
import ./helpers {
  flushed, interrupted, keys_with, largest_duration, mode_of, shown, ticked, typed,
}

test "a slow shortcut still fires" {
  var keys = keys_with(["ctrl+x ctrl+s", "ctrl+s"])
  expect typed(edit keys, "ctrl+x", 0s) == ""
  expect keys.deadline() == 5s
  expect ticked(edit keys, 600ms) == ""
  expect typed(edit keys, "ctrl+s", 600ms) == "m(ctrl+x ctrl+s)"
}

test "with no second timeout, half-typed input has the first" {
  var keys = Dispatcher([mode_of("m", ["ctrl+x ctrl+s", "ctrl+s"])], 500ms)
  expect typed(edit keys, "ctrl+x", 0s) == ""
  expect keys.deadline() == 500ms
  expect ticked(edit keys, 600ms) == "ctrl+x"
  expect typed(edit keys, "ctrl+s", 600ms) == "m(ctrl+s)"
}

fn second_step_at(now: Duration, half_typed_timeout: Timeout) -> Text {
  var keys = keys_with(["ctrl+x ctrl+s", "ctrl+s"], 500ms, half_typed_timeout)
  expect typed(edit keys, "ctrl+x", 0s) == ""
  expect keys.deadline() == half_typed_timeout
  typed(edit keys, "ctrl+s", now)
}

test second_step_at {
  // A chord exactly at the deadline is late.
  5s - 1us, 5s          => "m(ctrl+x ctrl+s)"
  5s, 5s                => "ctrl+x m(ctrl+s)"

  // The second timeout may be forever, or shorter than the first.
  24h, largest_duration => "m(ctrl+x ctrl+s)"
  99ms, 100ms           => "m(ctrl+x ctrl+s)"
  100ms, 100ms          => "ctrl+x m(ctrl+s)"
}

test "the deadline comes closer once the input is a binding" {
  var keys = keys_with(["a b", "a b c"])
  expect typed(edit keys, "a", 0s) == ""
  expect keys.deadline() == 5s
  expect typed(edit keys, "b", 3s) == ""
  expect keys.deadline() == 3.5s
  expect ticked(edit keys, 3.5s) == "m(a b)"
}

test "input that starts with a lower mode's binding has the ordinary timeout" {
  modes = [mode_of("lower", ["g"]), mode_of("upper", ["g a b"])]
  var keys = Dispatcher(modes, 500ms, half_typed_timeout: each(100ms, 5s))
  expect typed(edit keys, "g", 0s) == ""
  expect keys.deadline() == 500ms
  expect typed(edit keys, "a", 100ms) == ""
  expect keys.deadline() == 600ms
  expect ticked(edit keys, 600ms) == "lower(g) a"
}

test "what a command leaves pending may be half typed" {
  var keys = keys_with(["g", "g g", "x s"])
  expect typed(edit keys, "g", 0s) == ""
  expect typed(edit keys, "x", 100ms) == "m(g)"
  expect "{keys.pending}" == "[x]"
  expect keys.deadline() == 5.1s
}

test "the timeout goes by the modes that a handler leaves" {
  var keys = keys_with(["g", "g g", "x s"]), log = List<Text>()
  expect typed(edit keys, "g", 0s) == ""
  keys.feed(["x"], 100ms, (output, edit modes) => {
    log.push(shown(output))
    modes.push(mode_of("top", ["x", "x y"]))
  })

  expect log == ["m(g)"]
  expect "{keys.pending}" == "[x]"
  expect keys.deadline() == 600ms
}

test "a binding in the middle of half-typed input waits with it, and times out with it" {
  var keys = keys_with(["a b c d", "b", "c c"])
  expect typed(edit keys, "a b c") == ""
  expect ticked(edit keys, 5s - 1us) == ""
  expect ticked(edit keys, 5s) == "a m(b) c"
}

test "a flush or a change from outside ends even an endless wait" {
  var keys = keys_with(["a b"], half_typed_timeout: largest_duration)
  expect typed(edit keys, "a", 1h) == ""
  expect keys.deadline() == largest_duration
  expect flushed(edit keys) == "a"

  expect typed(edit keys, "a", 2h) == ""
  expect interrupted(edit keys) == "a"
  expect keys.deadline() is none
}

test "a second timeout that isn't above zero panics" {
  wait = each(0s, -1s)
  sim.allow_panics(1)
  expect tasks.isolated(
    () => Dispatcher<Text, Text>([], 1s, half_typed_timeout: wait)
  ) fails tasks.StopReport { .. }
}
