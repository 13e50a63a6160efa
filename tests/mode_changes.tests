// Changes of modes, by a handler or from outside, and which modes the input around them gets.
import chords { Dispatcher, Mode, Output }
import ./helpers { interrupted, keys_with, mode_of, shown, symbols_in, typed }

fn normal_mode() -> Mode<Text, Text> { mode_of("normal", ["i", "i w w", "x"]) }

fn insert_mode() -> Mode<Text, Text> { mode_of("insert", ["q", "w x"]) }

// Records an output. `i` switches to insert mode, and `q` switches back.
fn handle(edit log: List<Text>, output: Output<Text, Text>, edit modes: List<Mode<Text, Text>>) {
  log.push(shown(output))
  if output is :fired("normal(i)", _) { modes = [insert_mode()] }
  if output is :fired("insert(q)", _) { modes = [normal_mode()] }
}

fn edited(input: Str) -> Text {
  var keys = Dispatcher([normal_mode()], 1s), log = List<Text>()
  for chord in input.words() {
    keys.feed(symbols_in(chord), 0s, (output, edit modes) => handle(edit log, output, edit modes))
  }

  "{log.join(" ")}, pending {keys.pending}"
}

// `i` has to wait, so it fires after later input has arrived. That input is still for the new mode.
test edited {
  "i x"     => "normal(i) x, pending []"
  "i w x"   => "normal(i) insert(w x), pending []"
  "i w w"   => "normal(i w w), pending []"
  "i w q x" => "normal(i) w insert(q) normal(x), pending []"
  "i q i"   => "normal(i) insert(q), pending [i]"
}

test "a command that fires by timeout changes the modes for the step that came late" {
  var keys = Dispatcher([normal_mode()], 1s), log = List<Text>()
  expect typed(edit keys, "i") == ""
  keys.feed(["x"], 1s, (output, edit modes) => handle(edit log, output, edit modes))
  expect log == ["normal(i)", "x"]
}

type Ending = flush | tick | late_chord | change_from_outside

test "a command's change of modes reaches all the input behind it, however the wait ends" {
  normal = mode_of("normal", ["i", "i w x w x q z"])
  var keys = Dispatcher([normal], 1s), log = List<Text>()
  expect typed(edit keys, "i w x w x q") == ""
  match each(Ending.all) {
    :flush => keys.flush((output, edit modes) => handle(edit log, output, edit modes))
    :tick => keys.tick(1s, (output, edit modes) => handle(edit log, output, edit modes))
    :late_chord => {
      keys.feed(["i"], 1s, (output, edit modes) => handle(edit log, output, edit modes))
      expect keys.pending.size == 1
    }
    :change_from_outside => keys.change_modes(
      (edit _) => {},
      (output, edit modes) => handle(edit log, output, edit modes),
    )
  }

  expect log == ["normal(i)", "insert(w x)", "insert(w x)", "insert(q)"]
}

test "a chord that's handed back can change the modes too" {
  var keys = Dispatcher([mode_of("menu", ["a w z"])], 1s), log = List<Text>()
  for chord in "a w x".words() {
    keys.feed(symbols_in(chord), 0s, (output, edit modes) => {
      log.push(shown(output))
      if output is :unused(_) { modes = [insert_mode()] }
    })
  }

  expect log == ["a", "insert(w x)"]
}

test "a mode that a handler stacks matches the rest with its open steps" {
  var keys = keys_with(["i", "i i"]), log = List<Text>()
  finding = mode_of("insert", ["f ..."])
  expect typed(edit keys, "i", 0s) == ""
  keys.feed(["f"], 100ms, (output, edit modes) => {
    log.push(shown(output))
    modes.push(finding)
  })

  expect log == ["m(i)"]
  expect "{keys.pending}" == "[f]"
  expect keys.deadline() == 5100ms
  expect typed(edit keys, "x", 3s) == "insert(f ...)[f, x]"
}

test "the stack is just what a change made it, however tall, and keeps its empty modes" {
  var keys = Dispatcher([mode_of("bottom", [])], 1s)
  keys.change_modes(
    (edit modes) => {
      for name in ["a", "b", "c", "d", "e"] { modes.push(mode_of(name, [name])) }
      modes.push(mode_of("top", []))
    },
    (_, edit _) => panic("nothing was pending"),
  )

  expect keys.modes.map(mode => mode.name) == ["bottom", "a", "b", "c", "d", "e", "top"]
  expect typed(edit keys, "a e") == "a(a) e(e)"
}

test "a change from outside resolves pending input in the old modes, and then applies" {
  var keys = Dispatcher([normal_mode()], 1s), log = List<Text>()
  expect typed(edit keys, "i w") == ""
  keys.change_modes(
    (edit modes) => modes.push(mode_of("dialog", ["i", "w"])),
    (output, edit modes) => handle(edit log, output, edit modes),
  )

  expect log == ["normal(i)", "w"]
  expect keys.pending.is_empty()
  expect keys.modes.map(mode => mode.name) == ["insert", "dialog"]
  expect typed(edit keys, "w") == "dialog(w)"
}

test "a change from outside breaks a sequence, even if it changes nothing" {
  var keys = keys_with(["ctrl+x ctrl+s = save", "ctrl+s = search"])
  expect typed(edit keys, "ctrl+x", 0ms) == ""
  expect interrupted(edit keys) == "ctrl+x"
  expect typed(edit keys, "ctrl+s", 100ms) == "search[ctrl+s]"
}

test "a change that fails loses no input" {
  var keys = Dispatcher([normal_mode()], 1s), log = List<Text>()
  expect typed(edit keys, "i w") == ""
  expect keys.change_modes(
    (edit modes) => modes[0].bind([["x"]], "again"),
    (output, edit _) => log.push(shown(output)),
  ) fails :already_bound

  expect log == ["normal(i)", "w"]
}

test "a change that fails keeps the edits that it had made" {
  var keys = Dispatcher([normal_mode()], 1s)
  expect keys.change_modes(
    (edit modes) => {
      modes.push(insert_mode())
      modes[0].bind([["x"]], "again")
    },
    (_, edit _) => panic("nothing was pending"),
  ) fails :already_bound

  expect keys.modes.map(mode => mode.name) == ["normal", "insert"]
}

fn close_dialog(edit modes: List<Mode<Text, Text>>) { modes.retain(mode => mode.name != "dialog") }

test "removing a dialog by its name keeps the base mode, even if its handler closes it first" {
  (input, outputs) = each(("", ""), ("e", "dialog(e)"))
  var keys = Dispatcher([normal_mode(), mode_of("dialog", ["e", "e e"])], 1s), log = List<Text>()
  expect typed(edit keys, input) == ""
  keys.change_modes(
    (edit modes) => close_dialog(edit modes),
    (output, edit modes) => {
      log.push(shown(output))
      close_dialog(edit modes)
    },
  )

  expect log.join(" ") == outputs
  expect keys.modes.map(mode => mode.name) == ["normal"]
}
