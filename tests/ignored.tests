import chords { Dispatcher, Mode }
import ./helpers { keys_with, locks, mode_of, shown, ticked, typed }

test "a shortcut fires with the locks on or off, however they're listed" {
  ignored = each(locks, ["num", "caps", "num"])
  var keys = keys_with(["ctrl+s = save"], ignored: ignored)
  expect typed(edit keys, "ctrl+s", 0ms) == "save[ctrl+s]"
  expect typed(edit keys, "ctrl+num+s", 10ms) == "save[ctrl+num+s]"
  expect typed(edit keys, "caps+ctrl+num+s", 20ms) == "save[caps+ctrl+num+s]"
  expect typed(edit keys, "ctrl+num+s+shift", 30ms) == "ctrl+num+s+shift"
  expect typed(edit keys, "a+caps", 40ms) == "a+caps"
}

test "with an empty list, or none, nothing is ignored" {
  modes = [mode_of("m", ["ctrl+s = save"])]
  var keys = each(Dispatcher(modes, 500ms, 5s, ignored: []), Dispatcher(modes, 500ms, 5s))
  expect typed(edit keys, "ctrl+s", 0ms) == "save[ctrl+s]"
  expect typed(edit keys, "ctrl+num+s", 10ms) == "ctrl+num+s"
}

test "a sequence's chords stay whole when they're pending, fired or handed back" {
  var keys = keys_with(["ctrl+x ctrl+s = save"], ignored: locks)
  expect typed(edit keys, "ctrl+num+x", 0s) == ""
  expect "{keys.pending}" == "[ctrl+num+x]"
  expect keys.deadline() == 5s
  expect typed(edit keys, "caps+ctrl+s", 3s) == "save[ctrl+num+x, caps+ctrl+s]"
  expect typed(edit keys, "ctrl+num+x", 4s) == ""
  expect typed(edit keys, "num+q", 4.1s) == "ctrl+num+x num+q"
}

test "a binding that's typed with a lock on has the ordinary timeout" {
  var keys = keys_with(["g = go", "g g = top"], ignored: locks)
  expect typed(edit keys, "g+num", 0s) == ""
  expect keys.deadline() == 500ms
  expect ticked(edit keys, 500ms) == "go[g+num]"
  expect typed(edit keys, "g+num", 1s) == ""
  expect typed(edit keys, "g", 1.1s) == "top[g+num, g]"
}

test "an exact step still wins over an open one with a lock on" {
  var keys = keys_with(["f ... = find", "f esc = cancel"], ignored: locks)
  expect typed(edit keys, "f+num", 0ms) == ""
  expect typed(edit keys, "esc+num", 10ms) == "cancel[f+num, esc+num]"
  expect typed(edit keys, "f+num", 20ms) == ""
  expect typed(edit keys, "caps+x", 30ms) == "find[f+num, caps+x]"
}

test "a chord of only ignored symbols matches as the empty chord" {
  var keys = keys_with(["forward () forward = dash"], ignored: ["block"])
  expect typed(edit keys, "block+forward", 0ms) == ""
  expect typed(edit keys, "block", 10ms) == ""
  expect typed(edit keys, "block+forward", 20ms) == "dash[block+forward, block, block+forward]"
  expect typed(edit keys, "block", 30ms) == "block"
}

test "a chord of only ignored symbols still takes a step, and so breaks a sequence" {
  var keys = keys_with(["g g = top"], ignored: locks)
  expect typed(edit keys, "g", 0ms) == ""
  expect typed(edit keys, "caps", 10ms) == "g caps"
  expect typed(edit keys, "g", 20ms) == ""
  expect "{keys.pending}" == "[g]"
  expect keys.deadline() == 5.02s
}

test "the list lasts through a handler's change of modes, and one from outside" {
  var keys = keys_with(["i = insert", "i i = other"], ignored: locks), log = List<Text>()
  inserting = mode_of("m", ["esc = leave"])
  expect typed(edit keys, "i+num", 0ms) == ""
  keys.feed(["esc", "num"], 10ms, (output, edit modes) => {
    log.push(shown(output))
    if output is :fired("insert", _) { modes.push(inserting) }
  })

  expect log == ["insert[i+num]", "leave[esc+num]"]

  quitting = mode_of("m", ["q = quit"])
  keys.change_modes((edit modes) => { modes = [quitting] }, (_, edit _) => {})
  expect typed(edit keys, "caps+q", 20ms) == "quit[caps+q]"
}

test "a binding that lists a lock doesn't take a shortcut away" {
  lower = mode_of("m", ["ctrl+s = save"])
  upper = mode_of("m", ["ctrl+num+s = exact", "num+... = open", "ctrl+num+s x = longer"])
  var keys = Dispatcher([lower, upper], 500ms, 5s, locks)
  expect typed(edit keys, "ctrl+num+s", 0s) == "save[ctrl+num+s]"
}

test "the bindings that list an ignored symbol are reported, in order" {
  lower = mode_of("m", ["x caps = second", "... = any", "caps+num = both"])
  upper = mode_of("m", ["ctrl+s = save", "num+... = open"])
  report = Dispatcher([lower, upper], 500ms, ignored: locks).disabled_bindings()
  expect "{report}" == "[x caps (second, in m), caps+num (both, in m), num+... (open, in m)]"
  expect report.map(found => found.layer) == [0, 0, 1]
  expect Dispatcher([lower, upper], 500ms).disabled_bindings().is_empty()
}

test "a disabled binding doesn't hold up a command, or break the shortcut after it" {
  var keys = keys_with(
    ["g = go", "ctrl+x ctrl+s = save", "ctrl+s = search", "g ctrl+x caps+h = left"],
    ignored: locks,
  )
  expect typed(edit keys, "g", 0ms) == "go[g]"
  expect typed(edit keys, "ctrl+x", 100ms) == ""
  expect keys.deadline() == 5.1s
  expect typed(edit keys, "ctrl+s", 1s) == "save[ctrl+x, ctrl+s]"
  expect keys.modes[0].bindings[3].command == "left"
  expect keys.disabled_bindings().map(found => found.binding.command) == ["left"]
}

test "a chord that only starts a disabled binding is handed back at once" {
  var keys = keys_with(["j caps+k = left"], ignored: locks)
  expect typed(edit keys, "j", 0s) == "j"
  expect keys.deadline() is none
}

test "input still waits for a binding that starts as a disabled one does" {
  var keys = keys_with(["j caps+k = left", "j l = right"], ignored: locks)
  expect typed(edit keys, "j", 0s) == ""
  expect keys.deadline() == 5s
  expect typed(edit keys, "l", 1s) == "right[j, l]"
}

test "with nothing ignored, input waits for a binding that lists a lock" {
  var keys = keys_with(["j caps+k = left"], ignored: [])
  expect typed(edit keys, "j", 0s) == ""
  expect typed(edit keys, "caps+k", 1s) == "left[j, caps+k]"
}

fn base_mode() -> Mode<Text, Text> { mode_of("m", ["ctrl+s = save", "i = insert", "i i = other"]) }

test "a disabled open binding doesn't hold up the modes below it" {
  var keys = Dispatcher([base_mode(), mode_of("m", ["... caps+... = any"])], 500ms, 5s, locks)
  expect typed(edit keys, "ctrl+s", 0ms) == "save[ctrl+s]"
  expect typed(edit keys, "a", 10ms) == "a"
}

test "input doesn't wait for a disabled binding in a mode that a handler stacks" {
  var keys = Dispatcher([base_mode()], 500ms, 5s, locks), log = List<Text>()
  top = mode_of("m", ["... caps+... = any"])
  expect typed(edit keys, "i", 0ms) == ""
  keys.feed(["a"], 10ms, (output, edit modes) => {
    log.push(shown(output))
    if output is :fired("insert", _) { modes.push(top) }
  })

  expect log == ["insert[i]", "a"]
  expect keys.pending.is_empty()
}

test "the wait follows the bindings that are added to a mode after it's stacked" {
  var keys = keys_with([], ignored: locks)
  keys.change_modes((edit modes) => modes[0].bind([["j"], ["caps"]], "left"), (_, edit _) => {})
  expect typed(edit keys, "j", 0s) == "j"
  keys.change_modes((edit modes) => modes[0].bind([["j"], ["l"]], "right"), (_, edit _) => {})
  expect typed(edit keys, "j", 1s) == ""
}

test "a lock or a modifier that's fed by itself still takes a step" {
  alone = each("caps", "ctrl")
  var keys = keys_with(["ctrl+x ctrl+s = save", "ctrl+s = search"], ignored: locks)
  expect typed(edit keys, "ctrl+x", 0ms) == ""
  expect typed(edit keys, alone, 10ms) == "ctrl+x {alone}"
  expect typed(edit keys, "ctrl+s", 20ms) == "search[ctrl+s]"
}
