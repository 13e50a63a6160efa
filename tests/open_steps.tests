import chords { Chord, shadows }
import ./helpers { keys_with, mode_of, shown, ticked, typed }

const fireball = "down+... down+forward+... forward+punch+... = fireball"

test "a fireball fires while block is held, and comes with the chords as they were fed" {
  var keys = keys_with([fireball])
  expect typed(edit keys, "down+block down+forward+block") == ""
  expect typed(edit keys, "forward+punch+block", 10ms)
    == "fireball[block+down, block+down+forward, block+forward+punch]"
}

test "a fireball that lacks a listed symbol is handed back at once" {
  var keys = keys_with([fireball])
  expect typed(edit keys, "down down+forward") == ""
  expect typed(edit keys, "punch", 10ms) == "down down+forward punch"
}

test "a fireball can start at the second chord" {
  var keys = keys_with([fireball])
  expect typed(edit keys, "down down+kick down+forward") == "down"
  expect typed(edit keys, "forward+punch", 10ms)
    == "fireball[down+kick, down+forward, forward+punch]"
}

test "a step that lists nothing takes any chord, unless an exact step does" {
  var keys = keys_with(["f ...", "f esc"])
  expect typed(edit keys, "f") == ""
  expect typed(edit keys, "x", 10ms) == "m(f ...)[f, x]"
  expect typed(edit keys, "f", 20ms) == ""
  expect typed(edit keys, "()", 30ms) == "m(f ...)[f, ()]"
  expect typed(edit keys, "f esc", 40ms) == "m(f esc)"
}

const attacks: List<Str> = ["...", "punch+...", "kick+...", "down+kick+...", "kick"]

test "the stricter step wins, and then the one that was bound first" {
  var keys = keys_with(attacks)
  expect typed(edit keys, "kick") == "m(kick)"
  expect typed(edit keys, "kick+punch") == "m(punch+...)[kick+punch]"
  expect typed(edit keys, "down+kick+punch") == "m(down+kick+...)[down+kick+punch]"
  expect typed(edit keys, "forward+kick") == "m(kick+...)[forward+kick]"
  expect typed(edit keys, "down") == "m(...)[down]"
  expect shadows(keys.modes).is_empty()
}

test "a binding is only refused if it's open in the same places" {
  var mode = mode_of("m", attacks)
  expect mode.bind_steps([Chord.open(["kick", "down", "kick"])], "again") fails :already_bound
  expect mode.bind_steps([], "nothing") fails :no_steps
  mode.bind([["down", "kick"]], "exact")
  expect mode.bind_steps([Chord(["kick", "down"])], "again") fails :already_bound
  expect mode.bindings.map(binding => binding.steps[0].is_open)
    == [true, true, true, true, false, false]
}

test "a mode that a handler stacks matches the rest with its open steps" {
  var keys = keys_with(["i", "i i"]), log = List<Text>()
  finding = mode_of("insert", ["f ..."])
  expect typed(edit keys, "i", 0s) == ""
  keys.feed(["f"], 100ms, (output, edit modes) => {
    log.push(shown(output))
    modes.push(finding)
  })

  expect log == ["m(i)"]
  expect "{keys.pending}" == "[f]"
  expect keys.deadline() == 5100ms
  expect typed(edit keys, "x", 3s) == "insert(f ...)[f, x]"
}
