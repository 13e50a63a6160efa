// Input is matched as if its ignored symbols weren't in it, and comes out with them.
import chords { Dispatcher }
import ./helpers { keys_with, locks, mode_of, shown, ticked, typed }

test "a shortcut fires with the locks on or off, however they're listed" {
  ignored = each(locks, ["num", "caps", "num"])
  var keys = keys_with(["ctrl+s = save"], ignored: ignored)
  expect typed(edit keys, "ctrl+s", 0ms) == "save[ctrl+s]"
  expect typed(edit keys, "ctrl+num+s", 10ms) == "save[ctrl+num+s]"
  expect typed(edit keys, "caps+ctrl+num+s", 20ms) == "save[caps+ctrl+num+s]"
  expect typed(edit keys, "ctrl+num+s+shift", 30ms) == "ctrl+num+s+shift"
  expect typed(edit keys, "a+caps", 40ms) == "a+caps"
}

test "with an empty list, or none, nothing is ignored" {
  modes = [mode_of("m", ["ctrl+s = save"])]
  var keys = each(Dispatcher(modes, 500ms, 5s, ignored: []), Dispatcher(modes, 500ms, 5s))
  expect typed(edit keys, "ctrl+s", 0ms) == "save[ctrl+s]"
  expect typed(edit keys, "ctrl+num+s", 10ms) == "ctrl+num+s"
}

test "a sequence's chords stay whole when they're pending, fired or handed back" {
  var keys = keys_with(["ctrl+x ctrl+s = save"], ignored: locks)
  expect typed(edit keys, "ctrl+num+x", 0s) == ""
  expect "{keys.pending}" == "[ctrl+num+x]"
  expect keys.deadline() == 5s
  expect typed(edit keys, "caps+ctrl+s", 3s) == "save[ctrl+num+x, caps+ctrl+s]"
  expect typed(edit keys, "ctrl+num+x", 4s) == ""
  expect typed(edit keys, "num+q", 4.1s) == "ctrl+num+x num+q"
}

test "a binding that's typed with a lock on has the ordinary timeout" {
  var keys = keys_with(["g = go", "g g = top"], ignored: locks)
  expect typed(edit keys, "g+num", 0s) == ""
  expect keys.deadline() == 500ms
  expect ticked(edit keys, 500ms) == "go[g+num]"
  expect typed(edit keys, "g+num", 1s) == ""
  expect typed(edit keys, "g", 1.1s) == "top[g+num, g]"
}

test "what a deadline leaves keeps its locks, and gets its own timeout" {
  bindings = ["g = go", "ctrl+x ctrl+s = save", "ctrl+s = search", "g ctrl+x h = help"]
  var keys = keys_with(bindings, ignored: locks)
  expect typed(edit keys, "g+num", 0ms) == ""
  expect typed(edit keys, "caps+ctrl+x", 100ms) == ""
  expect ticked(edit keys, 600ms) == "go[g+num]"
  expect "{keys.pending}" == "[caps+ctrl+x]"
  expect keys.deadline() == 5.1s
  expect typed(edit keys, "ctrl+s", 1s) == "save[caps+ctrl+x, ctrl+s]"
}

test "an exact step still wins over an open one with a lock on" {
  var keys = keys_with(["f ... = find", "f esc = cancel"], ignored: locks)
  expect typed(edit keys, "f+num", 0ms) == ""
  expect typed(edit keys, "esc+num", 10ms) == "cancel[f+num, esc+num]"
  expect typed(edit keys, "f+num", 20ms) == ""
  expect typed(edit keys, "caps+x", 30ms) == "find[f+num, caps+x]"
}

test "a chord of only ignored symbols matches as the empty chord" {
  var keys = keys_with(["forward () forward = dash"], ignored: ["block"])
  expect typed(edit keys, "block+forward", 0ms) == ""
  expect typed(edit keys, "block", 10ms) == ""
  expect typed(edit keys, "block+forward", 20ms) == "dash[block+forward, block, block+forward]"
  expect typed(edit keys, "block", 30ms) == "block"
}

test "a chord of only ignored symbols still takes a step, and so breaks a sequence" {
  var keys = keys_with(["g g = top"], ignored: locks)
  expect typed(edit keys, "g", 0ms) == ""
  expect typed(edit keys, "caps", 10ms) == "g caps"
  expect typed(edit keys, "g", 20ms) == ""
  expect "{keys.pending}" == "[g]"
  expect keys.deadline() == 5.02s
}

test "the list lasts through a handler's change of modes, and one from outside" {
  var keys = keys_with(["i = insert", "i i = other"], ignored: locks), log = List<Text>()
  inserting = mode_of("m", ["esc = leave"])
  expect typed(edit keys, "i+num", 0ms) == ""
  keys.feed(["esc", "num"], 10ms, (output, edit modes) => {
    log.push(shown(output))
    if output is :fired("insert", _) { modes.push(inserting) }
  })

  expect log == ["insert[i+num]", "leave[esc+num]"]

  quitting = mode_of("m", ["q = quit"])
  keys.change_modes((edit modes) => { modes = [quitting] }, (_, edit _) => {})
  expect typed(edit keys, "caps+q", 20ms) == "quit[caps+q]"
}

test "a lock or a modifier that's fed by itself still takes a step" {
  alone = each("caps", "ctrl")
  var keys = keys_with(["ctrl+x ctrl+s = save", "ctrl+s = search"], ignored: locks)
  expect typed(edit keys, "ctrl+x", 0ms) == ""
  expect typed(edit keys, alone, 10ms) == "ctrl+x {alone}"
  expect typed(edit keys, "ctrl+s", 20ms) == "search[ctrl+s]"
}
