// How long input waits, and what happens when its time runs out.
import chords { Dispatcher, Timeout }
import sim
import tasks
import ./helpers {
  Keys, flushed, interrupted, keys_with, largest_duration, mode_of, shown, ticked, typed,
}

// ## The deadline

test "the shorter binding fires at the deadline, and not before" {
  var keys = keys_with(["g", "g g"], 1s, half_typed_timeout: none)
  expect keys.deadline() is none
  expect typed(edit keys, "g", 5s) == ""
  expect keys.deadline() == 6s
  expect ticked(edit keys, 6s - 1us) == ""
  expect ticked(edit keys, 6s) == "m(g)"
  expect keys.deadline() is none
  expect ticked(edit keys, 7s) == ""
}

test "the wait is just the timeout that was given, however short or long" {
  timeout = each(1us, 1ms, 16667us, 1500ms, 24h)
  var keys = keys_with(["g", "g g"], timeout, half_typed_timeout: none)
  expect typed(edit keys, "g", 5s) == ""
  expect ticked(edit keys, 5s + timeout - 1us) == ""
  expect ticked(edit keys, 5s + timeout) == "m(g)"
}

test "a late step starts afresh, even if nobody called tick" {
  var keys = keys_with(["g", "g g"], 1s, half_typed_timeout: none)
  expect typed(edit keys, "g", 0s) == ""
  expect typed(edit keys, "g", 1s) == "m(g)"
  expect typed(edit keys, "g", 2s - 1us) == "m(g g)"
}

test "each step gets the whole timeout" {
  var keys = keys_with(["a b c"], 1s, half_typed_timeout: none)
  expect typed(edit keys, "a", 0ms) == ""
  expect typed(edit keys, "b", 900ms) == ""
  expect typed(edit keys, "c", 1800ms) == "m(a b c)"
}

test "an open step doesn't take a late chord" {
  var keys = keys_with(["f ...", "f esc"])
  expect typed(edit keys, "f", 0s) == ""
  expect keys.deadline() == 5s
  expect typed(edit keys, "x", 5s) == "f x"
}

expect Timeout.of(0s) is none

test "a second timeout that isn't above zero panics" {
  wait = each(0s, -1s)
  sim.allow_panics(1)
  expect tasks.isolated(
    () => Dispatcher<Text, Text>([], 1s, half_typed_timeout: wait)
  ) fails tasks.StopReport { .. }
}

// ## Which timeout the input has

test "a slow shortcut still fires" {
  var keys = keys_with(["ctrl+x ctrl+s", "ctrl+s"])
  expect typed(edit keys, "ctrl+x", 0s) == ""
  expect keys.deadline() == 5s
  expect ticked(edit keys, 600ms) == ""
  expect typed(edit keys, "ctrl+s", 600ms) == "m(ctrl+x ctrl+s)"
}

test "with no second timeout, half-typed input has the first" {
  var keys = Dispatcher([mode_of("m", ["ctrl+x ctrl+s", "ctrl+s"])], 500ms)
  expect typed(edit keys, "ctrl+x", 0s) == ""
  expect keys.deadline() == 500ms
  expect ticked(edit keys, 600ms) == "ctrl+x"
  expect typed(edit keys, "ctrl+s", 600ms) == "m(ctrl+s)"
}

fn second_step_at(now: Duration, half_typed_timeout: Timeout) -> Text {
  var keys = keys_with(["ctrl+x ctrl+s", "ctrl+s"], 500ms, half_typed_timeout)
  expect typed(edit keys, "ctrl+x", 0s) == ""
  expect keys.deadline() == half_typed_timeout
  typed(edit keys, "ctrl+s", now)
}

test second_step_at {
  // A chord exactly at the deadline is late.
  5s - 1us, 5s          => "m(ctrl+x ctrl+s)"
  5s, 5s                => "ctrl+x m(ctrl+s)"

  // The second timeout may be forever, or shorter than the first.
  24h, largest_duration => "m(ctrl+x ctrl+s)"
  99ms, 100ms           => "m(ctrl+x ctrl+s)"
  100ms, 100ms          => "ctrl+x m(ctrl+s)"
}

test "the deadline comes closer once the input is a binding" {
  var keys = keys_with(["a b", "a b c"])
  expect typed(edit keys, "a", 0s) == ""
  expect keys.deadline() == 5s
  expect typed(edit keys, "b", 3s) == ""
  expect keys.deadline() == 3.5s
  expect ticked(edit keys, 3.5s) == "m(a b)"
}

test "input that starts with a lower mode's binding has the ordinary timeout" {
  modes = [mode_of("lower", ["g"]), mode_of("upper", ["g a b"])]
  var keys = Dispatcher(modes, 500ms, half_typed_timeout: each(100ms, 5s))
  expect typed(edit keys, "g", 0s) == ""
  expect keys.deadline() == 500ms
  expect typed(edit keys, "a", 100ms) == ""
  expect keys.deadline() == 600ms
  expect ticked(edit keys, 600ms) == "lower(g) a"
}

test "input that an open binding matches has the ordinary timeout" {
  var keys = keys_with(["a+... b", "a b+...", "... ... c"])
  expect typed(edit keys, "a", 0s) == ""
  expect typed(edit keys, "b", 100ms) == ""
  expect keys.deadline() == 600ms
  expect ticked(edit keys, 600ms) == "m(a b+...)[a, b]"
}

test "what a command leaves pending may be half typed" {
  var keys = keys_with(["g", "g g", "x s"])
  expect typed(edit keys, "g", 0s) == ""
  expect typed(edit keys, "x", 100ms) == "m(g)"
  expect "{keys.pending}" == "[x]"
  expect keys.deadline() == 5.1s
}

test "the timeout goes by the modes that a handler leaves" {
  var keys = keys_with(["g", "g g", "x s"]), log = List<Text>()
  expect typed(edit keys, "g", 0s) == ""
  keys.feed(["x"], 100ms, (output, edit modes) => {
    log.push(shown(output))
    modes.push(mode_of("top", ["x", "x y"]))
  })

  expect log == ["m(g)"]
  expect "{keys.pending}" == "[x]"
  expect keys.deadline() == 600ms
}

test "a binding in the middle of half-typed input waits with it, and times out with it" {
  var keys = keys_with(["a b c d", "b", "c c"])
  expect typed(edit keys, "a b c") == ""
  expect ticked(edit keys, 5s - 1us) == ""
  expect ticked(edit keys, 5s) == "a m(b) c"
}

// ## What a deadline leaves

// Has g and then Ctrl+X pending, until 600ms.
fn after_g_and_ctrl_x(half_typed_timeout: Timeout? = 5s) -> Keys {
  var keys = keys_with(["g", "ctrl+x ctrl+s", "ctrl+s", "g ctrl+x h"], 500ms, half_typed_timeout)
  expect typed(edit keys, "g", 0ms) == ""
  expect typed(edit keys, "ctrl+x", 100ms) == ""
  expect keys.deadline() == 600ms
  keys
}

test "half-typed input gets its own timeout, after the command before it fires" {
  var keys = after_g_and_ctrl_x()
  expect ticked(edit keys, 600ms) == "m(g)"
  expect "{keys.pending}" == "[ctrl+x]"
  expect keys.deadline() == 5.1s
  expect typed(edit keys, "ctrl+s", 1s) == "m(ctrl+x ctrl+s)"
}

fn with_no_tick(chord: Str, now: Duration) -> Text {
  var keys = after_g_and_ctrl_x()
  typed(edit keys, chord, now)
}

test with_no_tick {
  "ctrl+s", 1s         => "m(g) m(ctrl+x ctrl+s)"
  "ctrl+s", 5.1s - 1us => "m(g) m(ctrl+x ctrl+s)"
  "ctrl+s", 5.1s       => "m(g) ctrl+x m(ctrl+s)"
  "h", 600ms           => "m(g) ctrl+x h"
}

test "a flush or a change from outside still resolves everything" {
  var keys = after_g_and_ctrl_x()
  expect flushed(edit keys) == "m(g) ctrl+x"
  expect keys.pending.is_empty()

  keys = after_g_and_ctrl_x()
  expect interrupted(edit keys) == "m(g) ctrl+x"
  expect keys.pending.is_empty()
}

test "with no second timeout, a deadline resolves everything" {
  var keys = after_g_and_ctrl_x(half_typed_timeout: none)
  expect ticked(edit keys, 600ms) == "m(g) ctrl+x"
  expect keys.pending.is_empty()
}

test "with no second timeout, a deadline doesn't leave input that could still grow" {
  var keys = keys_with(["a b c d", "b", "c c"], 1s, half_typed_timeout: none)
  expect typed(edit keys, "a b c") == ""
  expect ticked(edit keys, 1s) == "a m(b) c"
}

test "what a deadline leaves is judged in the modes that the handler leaves" {
  var keys = after_g_and_ctrl_x(), log = List<Text>()
  keys.tick(600ms, (output, edit modes) => {
    log.push(shown(output))
    if output is :fired("m(g)", _) { modes.push(mode_of("top", ["ctrl+x", "ctrl+x k"])) }
  })

  expect log == ["m(g)", "top(ctrl+x)"]
  expect keys.pending.is_empty()
}

test "a command isn't cut short by a shorter second timeout" {
  var keys = keys_with(["a b c", "b", "b d"], half_typed_timeout: 100ms)
  expect typed(edit keys, "a", 0ms) == ""
  expect typed(edit keys, "b", 10ms) == ""
  expect ticked(edit keys, 110ms) == "a"
  expect "{keys.pending}" == "[b]"
  expect keys.deadline() == 510ms
  expect ticked(edit keys, 510ms) == "m(b)"
}

test "a deadline goes on past input that can't grow, to input that can" {
  var keys = keys_with(["g", "g a x h", "x s"])
  expect typed(edit keys, "g a x") == ""
  expect ticked(edit keys, 500ms) == "m(g) a"
  expect keys.deadline() == 5s
}

// ## Steps back in time, as after a wrong timestamp or a restart of the clock

fn keys_after(input: Str, now: Duration, half_typed_timeout: Timeout = 5s) -> Keys {
  var keys = keys_with(["d d", "g", "g g", "g d x"], 500ms, half_typed_timeout)
  expect typed(edit keys, input, now) == ""
  keys
}

test "the next tick hands back a chord that was stamped far in the future" {
  var keys = keys_after("d", 1000h)
  expect keys.deadline() == 1000h + 5s
  expect ticked(edit keys, 30m) == "d"
  expect typed(edit keys, "d", 1h) == ""
  expect keys.deadline() == 1h + 5s
}

test "a restarted clock doesn't join presses" {
  var keys = keys_after("g", 3600s)
  expect typed(edit keys, "g", 60s) == "m(g)"
  expect "{keys.pending}" == "[g]"
  expect keys.deadline() == 60.5s
}

test "a step after a stray time starts afresh" {
  var keys = keys_with(["a b c"], 1s, half_typed_timeout: none)
  expect typed(edit keys, "a", 1000h) == ""
  expect typed(edit keys, "b", -5s) == "a b"
}

test "a small step back ends nothing" {
  var keys = keys_after("g", 10s)
  expect ticked(edit keys, 9.501s) == ""
  expect keys.deadline() == 10.5s
  expect typed(edit keys, "g", 9.501s) == "m(g g)"
}

test "after a small step back, the wait runs from the earlier time" {
  var keys = keys_with(["a b c"], 1s, half_typed_timeout: none)
  expect typed(edit keys, "a", -4.1s) == ""
  expect typed(edit keys, "b", -5s) == ""
  expect ticked(edit keys, -4s) == "a b"
}

fn tick_after(input: Str, fed_at: Duration, now: Duration) -> Text {
  var keys = keys_after(input, fed_at)
  "{ticked(edit keys, now)}|{keys.pending}"
}

test tick_after {
  // A step back of just the pending input's timeout ends it.
  "g", 10s, 9.5s                                 => "m(g)|[]"
  "d", 10s, 5.001s                               => "|[d]"
  "d", 10s, 5s                                   => "d|[]"

  // What's left goes by its own timeout.
  "g d", 10s, 9s                                 => "m(g)|[d]"
  "g d", 10s, 5s                                 => "m(g) d|[]"

  // The ends of Duration's range are like any other times.
  "d", -largest_duration, -largest_duration      => "|[d]"
  "d", -largest_duration + 1s, -largest_duration => "|[d]"
  "d", largest_duration, -largest_duration       => "d|[]"
}

// ## Huge timeouts and times

test "a huge timeout doesn't overflow" {
  var keys = keys_with(["a b"], largest_duration, half_typed_timeout: none)
  expect typed(edit keys, "a", 1h) == ""
  expect keys.deadline() == largest_duration
  expect typed(edit keys, "b", 1_000_000h) == "m(a b)"
}

test "a huge timeout still means forever" {
  var keys = keys_after("d", 1000h, half_typed_timeout: largest_duration)
  expect typed(edit keys, "d", each(1h, -1_000_000h)) == "m(d d)"
}

test "a flush or a change from outside ends even an endless wait" {
  var keys = keys_with(["a b"], half_typed_timeout: largest_duration)
  expect typed(edit keys, "a", 1h) == ""
  expect keys.deadline() == largest_duration
  expect flushed(edit keys) == "a"

  expect typed(edit keys, "a", 2h) == ""
  expect interrupted(edit keys) == "a"
  expect keys.deadline() is none
}

test "a huge timeout runs out after a step back that's as long as it is" {
  var keys = keys_with(["d d = delete"], half_typed_timeout: largest_duration)
  expect typed(edit keys, "d", 0s) == ""
  expect ticked(edit keys, -largest_duration + 1us) == ""
  expect "{keys.pending}" == "[d]"
  expect keys.deadline() == largest_duration
  expect ticked(edit keys, -largest_duration) == "d"
}

test "a chord at the very largest time stays pending until the next call" {
  var keys = keys_with(["g = go", "g g = top"])
  expect typed(edit keys, "g", largest_duration) == ""
  expect "{keys.pending}" == "[g]"
  expect keys.deadline() == largest_duration

  var twice = copy keys
  expect ticked(edit keys, largest_duration) == "go[g]"
  expect keys.pending.is_empty()
  expect typed(edit twice, "g", largest_duration) == "go[g]"
  expect "{twice.pending}" == "[g]"
}
