// Symbols here are words, and chords are written as they print, as in "ctrl+x () f+...".
import chords { Chord, Dispatcher, Mode, Output }

type Keys = Dispatcher<Text, Text>

fn chord_of(word: Str) -> Chord<Text> {
  if word == "()" { return Chord([]) }
  symbols: List<Text> = word.split('+').filter(part => part != "...").map(part => "{part}")
  if word.ends_with("...") { Chord.open(symbols) } else { Chord(symbols) }
}

fn mode_of(bindings: [(Str, Str)]) -> Mode<Text, Text> {
  var mode = Mode<Text, Text>("m")
  for (steps, command) in bindings { mode.bind_steps(steps.words().map(chord_of), command) }
  mode
}

const locks: List<Text> = ["caps", "num"]

fn keys_with(bindings: [(Str, Str)], ignored: [Text] = locks) -> Keys {
  Dispatcher([mode_of(bindings)], 500ms, 5s, ignored)
}

fn shown(output: Output<Text, Text>) -> Text {
  match output {
    :fired(command, consumed) => "{command}{consumed}"
    :unused(chord) => "{chord}"
  }
}

fn fed(edit keys: Keys, chord: Str, now: Duration) -> Text {
  var outputs = List<Text>()
  keys.feed(chord_of(chord).symbols, now, (output, edit _) => outputs.push(shown(output)))
  outputs.join(" ")
}

fn ticked(edit keys: Keys, now: Duration) -> Text {
  var outputs = List<Text>()
  keys.tick(now, (output, edit _) => outputs.push(shown(output)))
  outputs.join(" ")
}

test "a shortcut fires with the locks on or off, however they're listed" {
  ignored = each(locks, ["num", "caps", "num"])
  var keys = keys_with([("ctrl+s", "save")], ignored)
  expect fed(edit keys, "ctrl+s", 0ms) == "save[ctrl+s]"
  expect fed(edit keys, "ctrl+num+s", 10ms) == "save[ctrl+num+s]"
  expect fed(edit keys, "caps+ctrl+num+s", 20ms) == "save[caps+ctrl+num+s]"
  expect fed(edit keys, "ctrl+num+s+shift", 30ms) == "ctrl+num+s+shift"
  expect fed(edit keys, "a+caps", 40ms) == "a+caps"
}

test "with an empty list, or none, nothing is ignored" {
  modes = [mode_of([("ctrl+s", "save")])]
  var keys = each(Dispatcher(modes, 500ms, 5s, ignored: []), Dispatcher(modes, 500ms, 5s))
  expect fed(edit keys, "ctrl+s", 0ms) == "save[ctrl+s]"
  expect fed(edit keys, "ctrl+num+s", 10ms) == "ctrl+num+s"
}

test "a sequence's chords stay whole when they're pending, fired or handed back" {
  var keys = keys_with([("ctrl+x ctrl+s", "save")])
  expect fed(edit keys, "ctrl+num+x", 0s) == ""
  expect "{keys.pending}" == "[ctrl+num+x]"
  expect keys.deadline() == 5s
  expect fed(edit keys, "caps+ctrl+s", 3s) == "save[ctrl+num+x, caps+ctrl+s]"
  expect fed(edit keys, "ctrl+num+x", 4s) == ""
  expect fed(edit keys, "num+q", 4.1s) == "ctrl+num+x num+q"
}

test "a binding that's typed with a lock on has the ordinary timeout" {
  var keys = keys_with([("g", "go"), ("g g", "top")])
  expect fed(edit keys, "g+num", 0s) == ""
  expect keys.deadline() == 500ms
  expect ticked(edit keys, 500ms) == "go[g+num]"
  expect fed(edit keys, "g+num", 1s) == ""
  expect fed(edit keys, "g", 1.1s) == "top[g+num, g]"
}

test "an exact step still wins over an open one with a lock on" {
  var keys = keys_with([("f ...", "find"), ("f esc", "cancel")])
  expect fed(edit keys, "f+num", 0ms) == ""
  expect fed(edit keys, "esc+num", 10ms) == "cancel[f+num, esc+num]"
  expect fed(edit keys, "f+num", 20ms) == ""
  expect fed(edit keys, "caps+x", 30ms) == "find[f+num, caps+x]"
}

test "a chord of only ignored symbols matches as the empty chord" {
  var keys = keys_with([("forward () forward", "dash")], ignored: ["block"])
  expect fed(edit keys, "block+forward", 0ms) == ""
  expect fed(edit keys, "block", 10ms) == ""
  expect fed(edit keys, "block+forward", 20ms) == "dash[block+forward, block, block+forward]"
  expect fed(edit keys, "block", 30ms) == "block"
}

test "a chord of only ignored symbols still takes a step, and so breaks a sequence" {
  var keys = keys_with([("g g", "top")])
  expect fed(edit keys, "g", 0ms) == ""
  expect fed(edit keys, "caps", 10ms) == "g caps"
  expect fed(edit keys, "g", 20ms) == ""
  expect "{keys.pending}" == "[g]"
  expect keys.deadline() == 5.02s
}

test "the list lasts through a handler's change of modes, and one from outside" {
  var keys = keys_with([("i", "insert"), ("i i", "other")]), log = List<Text>()
  inserting = mode_of([("esc", "leave")])
  expect fed(edit keys, "i+num", 0ms) == ""
  keys.feed(["esc", "num"], 10ms, (output, edit modes) => {
    log.push(shown(output))
    if output is :fired("insert", _) { modes.push(inserting) }
  })

  expect log == ["insert[i+num]", "leave[esc+num]"]

  quitting = mode_of([("q", "quit")])
  keys.change_modes((edit modes) => { modes = [quitting] }, (_, edit _) => {})
  expect fed(edit keys, "caps+q", 20ms) == "quit[caps+q]"
}

test "a binding that lists a lock doesn't take a shortcut away" {
  lower = mode_of([("ctrl+s", "save")])
  upper = mode_of([("ctrl+num+s", "exact"), ("num+...", "open"), ("ctrl+num+s x", "longer")])
  var keys = Dispatcher([lower, upper], 500ms, 5s, locks)
  expect fed(edit keys, "ctrl+num+s", 0s) == "save[ctrl+num+s]"
}

test "the bindings that list an ignored symbol are reported, in order" {
  lower = mode_of([("x caps", "second"), ("...", "any"), ("caps+num", "both")])
  upper = mode_of([("ctrl+s", "save"), ("num+...", "open")])
  report = Dispatcher([lower, upper], 500ms, ignored: locks).disabled_bindings()
  expect "{report}" == "[x caps (second, in m), caps+num (both, in m), num+... (open, in m)]"
  expect report.map(found => found.layer) == [0, 0, 1]
  expect Dispatcher([lower, upper], 500ms).disabled_bindings().is_empty()
}

test "a disabled binding doesn't hold up a command, or break the shortcut after it" {
  var keys = keys_with([
    ("g", "go"),
    ("ctrl+x ctrl+s", "save"),
    ("ctrl+s", "search"),
    ("g ctrl+x caps+h", "left"),
  ])
  expect fed(edit keys, "g", 0ms) == "go[g]"
  expect fed(edit keys, "ctrl+x", 100ms) == ""
  expect keys.deadline() == 5.1s
  expect fed(edit keys, "ctrl+s", 1s) == "save[ctrl+x, ctrl+s]"
  expect keys.modes[0].bindings[3].command == "left"
  expect keys.disabled_bindings().map(found => found.binding.command) == ["left"]
}

test "a chord that only starts a disabled binding is handed back at once" {
  var keys = keys_with([("j caps+k", "left")])
  expect fed(edit keys, "j", 0s) == "j"
  expect keys.deadline() is none
}

test "input still waits for a binding that starts as a disabled one does" {
  var keys = keys_with([("j caps+k", "left"), ("j l", "right")])
  expect fed(edit keys, "j", 0s) == ""
  expect keys.deadline() == 5s
  expect fed(edit keys, "l", 1s) == "right[j, l]"
}

test "with nothing ignored, input waits for a binding that lists a lock" {
  var keys = keys_with([("j caps+k", "left")], ignored: [])
  expect fed(edit keys, "j", 0s) == ""
  expect fed(edit keys, "caps+k", 1s) == "left[j, caps+k]"
}

fn base_mode() -> Mode<Text, Text> {
  mode_of([("ctrl+s", "save"), ("i", "insert"), ("i i", "other")])
}

test "a disabled open binding doesn't hold up the modes below it" {
  var keys = Dispatcher([base_mode(), mode_of([("... caps+...", "any")])], 500ms, 5s, locks)
  expect fed(edit keys, "ctrl+s", 0ms) == "save[ctrl+s]"
  expect fed(edit keys, "a", 10ms) == "a"
}

test "input doesn't wait for a disabled binding in a mode that a handler stacks" {
  var keys = Dispatcher([base_mode()], 500ms, 5s, locks), log = List<Text>()
  top = mode_of([("... caps+...", "any")])
  expect fed(edit keys, "i", 0ms) == ""
  keys.feed(["a"], 10ms, (output, edit modes) => {
    log.push(shown(output))
    if output is :fired("insert", _) { modes.push(top) }
  })

  expect log == ["insert[i]", "a"]
  expect keys.pending.is_empty()
}

test "the wait follows the bindings that are added to a mode after it's stacked" {
  var keys = keys_with([])
  keys.change_modes((edit modes) => modes[0].bind([["j"], ["caps"]], "left"), (_, edit _) => {})
  expect fed(edit keys, "j", 0s) == "j"
  keys.change_modes((edit modes) => modes[0].bind([["j"], ["l"]], "right"), (_, edit _) => {})
  expect fed(edit keys, "j", 1s) == ""
}

test "a lock or a modifier that's fed by itself still takes a step" {
  alone = each("caps", "ctrl")
  var keys = keys_with([("ctrl+x ctrl+s", "save"), ("ctrl+s", "search")])
  expect fed(edit keys, "ctrl+x", 0ms) == ""
  expect fed(edit keys, alone, 10ms) == "ctrl+x {alone}"
  expect fed(edit keys, "ctrl+s", 20ms) == "search[ctrl+s]"
}
