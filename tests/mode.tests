import chords { BindError, Mode }

test "a binding may begin another, whichever comes first" {
  var mode = Mode<Text, Int>("normal")
  mode.bind([["g"], ["g"]], 1)
  mode.bind([["g"]], 2)
  mode.bind([["g"], ["g"], ["ctrl", "g"]], 3)
  expect mode.bindings.map(binding => "{binding.steps} {binding.command}")
    == ["[g, g] 1", "[g] 2", "[g, g, ctrl+g] 3"]
}

test "an empty or repeated sequence is refused, and changes nothing" {
  var mode = Mode<Text, Int>("normal")
  mode.bind([["ctrl", "s"]], 1)
  expect mode.bind([], 2) fails :no_steps
  expect mode.bind([["s", "ctrl", "s"]], 3) fails :already_bound
  expect mode.bindings.map(binding => binding.command) == [1]
}

expect "{BindError.no_steps}" == "a binding needs at least one step"
expect "{BindError.already_bound}" == "this mode already binds that sequence"
