// What becomes of the input that's left once a deadline has given the first output.
import chords { Timeout }
import ./helpers { Keys, flushed, interrupted, keys_with, mode_of, shown, ticked, typed }

// Has g and then Ctrl+X pending, until 600ms.
fn after_g_and_ctrl_x(half_typed_timeout: Timeout? = 5s) -> Keys {
  var keys = keys_with(["g", "ctrl+x ctrl+s", "ctrl+s", "g ctrl+x h"], 500ms, half_typed_timeout)
  expect typed(edit keys, "g", 0ms) == ""
  expect typed(edit keys, "ctrl+x", 100ms) == ""
  expect keys.deadline() == 600ms
  keys
}

test "half-typed input gets its own timeout, after the command before it fires" {
  var keys = after_g_and_ctrl_x()
  expect ticked(edit keys, 600ms) == "m(g)"
  expect "{keys.pending}" == "[ctrl+x]"
  expect keys.deadline() == 5.1s
  expect typed(edit keys, "ctrl+s", 1s) == "m(ctrl+x ctrl+s)"
}

fn with_no_tick(chord: Str, now: Duration) -> Text {
  var keys = after_g_and_ctrl_x()
  typed(edit keys, chord, now)
}

test with_no_tick {
  "ctrl+s", 1s         => "m(g) m(ctrl+x ctrl+s)"
  "ctrl+s", 5.1s - 1us => "m(g) m(ctrl+x ctrl+s)"
  "ctrl+s", 5.1s       => "m(g) ctrl+x m(ctrl+s)"
  "h", 600ms           => "m(g) ctrl+x h"
}

test "a flush or a change from outside still resolves everything" {
  var keys = after_g_and_ctrl_x()
  expect flushed(edit keys) == "m(g) ctrl+x"
  expect keys.pending.is_empty()

  keys = after_g_and_ctrl_x()
  expect interrupted(edit keys) == "m(g) ctrl+x"
  expect keys.pending.is_empty()
}

test "with no second timeout, a deadline resolves everything" {
  var keys = after_g_and_ctrl_x(half_typed_timeout: none)
  expect ticked(edit keys, 600ms) == "m(g) ctrl+x"
  expect keys.pending.is_empty()
}

test "what a deadline leaves is judged in the modes that the handler leaves" {
  var keys = after_g_and_ctrl_x(), log = List<Text>()
  keys.tick(600ms, (output, edit modes) => {
    log.push(shown(output))
    if output is :fired("m(g)", _) { modes.push(mode_of("top", ["ctrl+x", "ctrl+x k"])) }
  })

  expect log == ["m(g)", "top(ctrl+x)"]
  expect keys.pending.is_empty()
}

test "a command isn't cut short by a shorter second timeout" {
  var keys = keys_with(["a b c", "b", "b d"], half_typed_timeout: 100ms)
  expect typed(edit keys, "a", 0ms) == ""
  expect typed(edit keys, "b", 10ms) == ""
  expect ticked(edit keys, 110ms) == "a"
  expect "{keys.pending}" == "[b]"
  expect keys.deadline() == 510ms
  expect ticked(edit keys, 510ms) == "m(b)"
}

test "a deadline goes on past input that can't grow, to input that can" {
  var keys = keys_with(["g", "g a x h", "x s"])
  expect typed(edit keys, "g a x") == ""
  expect ticked(edit keys, 500ms) == "m(g) a"
  expect keys.deadline() == 5s
}
