// Bindings that list an ignored symbol. They're reported, never fire and never make input wait.
import chords { Dispatcher, Mode }
import ./helpers { keys_with, locks, mode_of, report_lines, shown, typed }

test "a binding that lists a lock doesn't take a shortcut away" {
  lower = mode_of("m", ["ctrl+s = save"])
  upper = mode_of("m", ["ctrl+num+s = exact", "num+... = open", "ctrl+num+s x = longer"])
  var keys = Dispatcher([lower, upper], 500ms, 5s, locks)
  expect typed(edit keys, "ctrl+num+s", 0s) == "save[ctrl+num+s]"
}

test "the bindings that list an ignored symbol are reported, in order" {
  lower = mode_of("m", ["x caps = second", "... = any", "caps+num = both"])
  upper = mode_of("m", ["ctrl+s = save", "num+... = open"])
  report = Dispatcher([lower, upper], 500ms, ignored: locks).disabled_bindings()
  expect "{report}" == "[x caps (second, in m), caps+num (both, in m), num+... (open, in m)]"
  expect report.map(found => found.layer) == [0, 0, 1]
  expect Dispatcher([lower, upper], 500ms).disabled_bindings().is_empty()
}

test "a binding that's both hidden and disabled needn't fire the one that's blamed" {
  modes = [mode_of("base", ["caps+h = left", "h = help"]), mode_of("top", ["caps+h = back"])]
  var keys = Dispatcher(modes, 500ms, 5s, ignored: ["caps"])
  expect report_lines(modes) == ["caps+h (left, in base) is hidden by caps+h (back, in top)"]
  expect keys.disabled_bindings().map(found => found.binding.command) == ["left", "back"]
  expect typed(edit keys, "caps+h") == "help[caps+h]"
}

test "a disabled binding doesn't hold up a command, or break the shortcut after it" {
  var keys = keys_with(
    ["g = go", "ctrl+x ctrl+s = save", "ctrl+s = search", "g ctrl+x caps+h = left"],
    ignored: locks,
  )
  expect typed(edit keys, "g", 0ms) == "go[g]"
  expect typed(edit keys, "ctrl+x", 100ms) == ""
  expect keys.deadline() == 5.1s
  expect typed(edit keys, "ctrl+s", 1s) == "save[ctrl+x, ctrl+s]"
  expect keys.modes[0].bindings[3].command == "left"
  expect keys.disabled_bindings().map(found => found.binding.command) == ["left"]
}

test "a chord that only starts a disabled binding is handed back at once" {
  var keys = keys_with(["j caps+k = left"], ignored: locks)
  expect typed(edit keys, "j", 0s) == "j"
  expect keys.deadline() is none
}

test "input still waits for a binding that starts as a disabled one does" {
  var keys = keys_with(["j caps+k = left", "j l = right"], ignored: locks)
  expect typed(edit keys, "j", 0s) == ""
  expect keys.deadline() == 5s
  expect typed(edit keys, "l", 1s) == "right[j, l]"
}

// These bindings are long enough to reach the shortcut in `Mode.is_disabled`.
test "input doesn't wait for a long binding that's only disabled at its last step" {
  var keys = keys_with(["a b c d caps+e"], ignored: ["caps"])
  expect typed(edit keys, "a") == "a"
}

test "input waits for a long binding that isn't disabled, whether or not another one is" {
  bindings = each<List<Str>>(["a b c d caps+e", "a b c d e"], ["a b c d e"])
  var keys = keys_with(bindings, ignored: ["caps"])
  expect typed(edit keys, "a") == ""
  expect "{keys.pending}" == "[a]"
  expect keys.deadline() == 5s
  expect typed(edit keys, "b c d caps+e") == "m(a b c d e)[a, b, c, d, caps+e]"
}

test "with nothing ignored, input waits for a binding that lists a lock" {
  var keys = keys_with(["j caps+k = left"], ignored: [])
  expect typed(edit keys, "j", 0s) == ""
  expect typed(edit keys, "caps+k", 1s) == "left[j, caps+k]"
}

fn base_mode() -> Mode<Text, Text> { mode_of("m", ["ctrl+s = save", "i = insert", "i i = other"]) }

test "a disabled open binding doesn't hold up the modes below it" {
  var keys = Dispatcher([base_mode(), mode_of("m", ["... caps+... = any"])], 500ms, 5s, locks)
  expect typed(edit keys, "ctrl+s", 0ms) == "save[ctrl+s]"
  expect typed(edit keys, "a", 10ms) == "a"
}

test "input doesn't wait for a disabled binding in a mode that a handler stacks" {
  var keys = Dispatcher([base_mode()], 500ms, 5s, locks), log = List<Text>()
  top = mode_of("m", ["... caps+... = any"])
  expect typed(edit keys, "i", 0ms) == ""
  keys.feed(["a"], 10ms, (output, edit modes) => {
    log.push(shown(output))
    if output is :fired("insert", _) { modes.push(top) }
  })

  expect log == ["insert[i]", "a"]
  expect keys.pending.is_empty()
}

test "the wait follows the bindings that are added to a mode after it's stacked" {
  var keys = keys_with([], ignored: locks)
  keys.change_modes((edit modes) => modes[0].bind([["j"], ["caps"]], "left"), (_, edit _) => {})
  expect typed(edit keys, "j", 0s) == "j"
  keys.change_modes((edit modes) => modes[0].bind([["j"], ["l"]], "right"), (_, edit _) => {})
  expect typed(edit keys, "j", 1s) == ""
}
