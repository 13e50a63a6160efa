// Which bindings a mode accepts, and which it refuses.
import chords { BindError, Chord, Mode }
import ./helpers { mode_of }

test "a binding may begin another, whichever comes first" {
  var mode = Mode<Text, Int>("normal")
  mode.bind([["g"], ["g"]], 1)
  mode.bind([["g"]], 2)
  mode.bind([["g"], ["g"], ["ctrl", "g"]], 3)
  expect mode.bindings.map(binding => "{binding.steps} {binding.command}")
    == ["[g, g] 1", "[g] 2", "[g, g, ctrl+g] 3"]
}

test "an empty or repeated sequence is refused, and changes nothing" {
  var mode = Mode<Text, Int>("normal")
  mode.bind([["ctrl", "s"]], 1)
  expect mode.bind([], 2) fails :no_steps
  expect mode.bind([["s", "ctrl", "s"]], 3) fails :already_bound
  expect mode.bindings.map(binding => binding.command) == [1]
}

test "a binding is only refused if it's open in the same places" {
  var mode = mode_of("m", ["...", "punch+...", "kick+...", "down+kick+...", "kick"])
  expect mode.bind_steps([Chord.open(["kick", "down", "kick"])], "again") fails :already_bound
  expect mode.bind_steps([], "nothing") fails :no_steps
  mode.bind([["down", "kick"]], "exact")
  expect mode.bind_steps([Chord(["kick", "down"])], "again") fails :already_bound
  expect mode.bindings.map(binding => binding.steps[0].is_open)
    == [true, true, true, true, false, false]
}

expect "{BindError.no_steps}" == "a binding needs at least one step"
expect "{BindError.already_bound}" == "this mode already binds that sequence"
