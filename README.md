# chords
This Stet package turns key or button presses into commands, such as an editor's shortcuts or a
fighting game's combos. You bind chords, and sequences of them, in modes that stack in layers. You
then feed in the input with its times, and get back each command, and any input that no binding
used, in order. A report lists the bindings that can never fire. The package reads no clock and uses
no ports.

## Getting started
Add it to your project with `stet add PATH/TO/chords local/chords`. This program binds three
shortcuts, feeds in some keys, and then asks what another mode would hide.

```stet
import local/chords { Dispatcher, Mode, Output, Symbol, shadows }

type Key = ctrl | g | s | x
type Command = save | go | go_to_top

// Ranks put a chord's symbols in order. Int, u8, u16, u32, Char and Text are symbols already.
Key is Symbol { fn rank(self) -> Int { Int(self) } }

fn show(output: Output<Key, Command>) {
  match output {
    :fired(command, _) => Console.print("run {command}")
    :unused(chord) => Console.print("pass on {chord}")
  }
}

fn main() {
  var base = Mode<Key, Command>("base")
  base.bind([[:ctrl, :s]], :save)  // One step, which is a chord of two keys.
  base.bind([[:g]], :go)
  base.bind([[:g], [:g]], :go_to_top)  // Two steps.

  var keys = Dispatcher([base], timeout: 500ms)
  keys.feed([:s, :ctrl], 0ms, (output, edit _) => show(output))  // run save
  keys.feed([:x], 100ms, (output, edit _) => show(output))  // pass on x
  keys.feed([:g], 200ms, (output, edit _) => show(output))  // This waits, until 700ms.
  keys.tick(700ms, (output, edit _) => show(output))  // run go

  var quick = Mode<Key, Command>("quick")
  quick.bind([[:g]], :go)
  for shadow in shadows([base, quick]) { Console.print("{shadow}") }
  // g (go, in base) is hidden by g (go, in quick)
  // g g (go_to_top, in base) is hidden by g (go, in quick)
}
```

Call `feed` for each chord. Some input has to wait, as `g` does here in case `g g` follows, so also
call `tick` each frame, or set a timer for `deadline()` after each call. A time is a Duration since
any start that you like, such as `Clock.monotonic() - start`. The closure is the handler, which gets
each output. It can't fail, so catch failures inside it.

**In an editor, don't feed a lock or a modifier that's pressed alone,** such as Caps Lock, Num Lock,
Ctrl or Shift. Feed a chord when any other key goes down, with the modifiers that are held then.
Every chord takes a step, even if all of its symbols are ignored. So feeding Caps Lock or Ctrl
between Ctrl+X and Ctrl+S breaks that shortcut, and runs whatever Ctrl+S does by itself.

For whole programs, see demo/editor.stet, a modal editor, and demo/fighter.stet, a game loop.

## Terms
| Term | What it means |
|-|-|
| Symbol | A key or a button, of your own type. Its rank puts it in order. |
| Chord | A set of symbols that arrive together. Which presses count as together is up to you. It may be empty, as for a stick at neutral. |
| Binding | A command and its steps. Each step takes one chord. |
| Exact step | A step that matches only its own chord. Steps are exact unless you make them open. |
| Open step | A step that matches every chord that has all of the symbols that it lists, whatever else it has. One that lists none matches any chord, even the empty one. |
| Mode | A named set of bindings. It binds some input if it has a binding that matches it. |
| Stack | A dispatcher's list of modes. The last is the top layer. |
| Output | A command with the chords that fired it, or a chord that's handed back unused. |
| Pending | Input that has been fed, and is waiting for more. |
| Half typed | Pending input of which no mode binds the whole or any start, such as Ctrl+X on the way to Ctrl+X Ctrl+S. |
| Hidden | A binding is hidden if a single binding in a higher mode matches every input that it does, or a start of each. |
| Disabled | A binding is disabled if any of its steps, exact or open, lists an ignored symbol. |
| Spare symbol | A symbol that no binding lists, and that isn't ignored. |

## Common jobs
### Giving half-typed input more time
Half-typed input waits for `half_typed_timeout`, and all other pending input waits for `timeout`. So
with `Dispatcher(modes, timeout: 500ms, half_typed_timeout: 5s)`, Ctrl+X waits 5 s for Ctrl+S, and a
`g` that's bound waits only 500 ms for `g g`. The second timeout may be the shorter, and a huge one
means forever. It also holds back plain typing, such as a `j` where only `j k` is bound.

### Changing modes
The handler also gets the stack. If a command changes modes, edit that list, as in
`(output, edit modes) => if output is :fired(:insert, _) { modes.push(insert_mode) }`. Input that
followed the command then goes to the new modes, even if it had already arrived.

To change modes from outside a handler, as when a dialog opens, call `change_modes`. It first
flushes the pending input in the old modes, and then calls your `change`.
- **It ends the wait even if it changes nothing,** so a call between Ctrl+X and Ctrl+S breaks that
  shortcut.
- **If `change` fails, its edits so far are kept,** and so is the flush.
- **Remove a mode by its name, and not with `pop`.** A pending command runs first, and its handler
  may change the stack.

In this example, esc is pending when the dialog is closed from outside. The handler removes the
dialog first, so a `pop` would take the base mode. A mode with a name that no other has is safe to
remove twice.

```stet
import local/chords { Dispatcher, Mode }

fn close_dialog(edit modes: List<Mode<Text, Text>>) { modes.retain(mode => mode.name != "dialog") }

fn main() {
  var dialog = Mode<Text, Text>("dialog")
  dialog.bind([["esc"]], "close")
  dialog.bind([["esc"], ["esc"]], "reset")

  var keys = Dispatcher([Mode<Text, Text>("base"), dialog], timeout: 500ms)
  keys.feed(["esc"], 0ms, (_, edit _) => {})  // This waits, so there's no output yet.
  keys.change_modes(
    (edit modes) => close_dialog(edit modes),
    (output, edit modes) => if output is :fired("close", _) { close_dialog(edit modes) },
  )

  Console.print("{keys.modes.map(mode => mode.name)}")  // ["base"]
}
```

### Ignoring Caps Lock and Num Lock
A keyboard reports its locks with every key. Give the dispatcher a list of symbols to ignore, and it
matches each chord as if they weren't in it. A chord of only those symbols matches as the empty
chord does. Chords keep them when they come with a command, are handed back or are read as pending.

```stet
import local/chords { Dispatcher, Mode }

fn main() {
  var base = Mode<Text, Text>("base")
  base.bind([["ctrl", "x"], ["ctrl", "s"]], "save")
  base.bind([["caps", "h"]], "left")

  var keys = Dispatcher([base], timeout: 500ms, ignored: ["caps", "num"])
  input: List<List<Text>> = [["ctrl", "num", "x"], ["ctrl", "num", "s"], ["a", "caps"]]
  for symbols in input {
    keys.feed(symbols, 0ms, (output, edit _) => match output {
      :fired(command, fed) => Console.print("{command}, on {fed}")
      :unused(chord) => Console.print("pass on {chord}")
    })
  }
  // save, on [ctrl+num+x, ctrl+num+s]
  // pass on a+caps

  for binding in keys.disabled_bindings() { Console.print("{binding} can't fire") }
  // caps+h (left, in base) can't fire
}
```

The list lasts as long as the dispatcher, through every change of modes, and its order and repeats
don't matter. A disabled binding stays in its mode, but it never fires, and input never waits for
it.

### Matching a chord whatever else is held
Use an open step for a move that works while block is held, or for a command that takes the next
key, whatever it is.

```stet
import local/chords { Chord, Dispatcher, Mode }

fn main() {
  var normal = Mode<Text, Text>("normal")
  normal.bind_steps([Chord<Text>(["f"]), Chord<Text>.open([])], "find")  // f ...
  normal.bind_steps([Chord<Text>.open(["ctrl"])], "beep")  // ctrl+...
  normal.bind([["f"], ["esc"]], "cancel")

  var keys = Dispatcher([normal], timeout: 500ms)
  input: List<List<Text>> = [["f"], ["x"], ["f"], ["esc"], ["q", "ctrl"]]
  for symbols in input {
    keys.feed(symbols, 0ms, (output, edit _) => if output is :fired(command, fed) {
      Console.print("{command}, on {fed[fed.size - 1]}")
    })
  }
  // find, on x
  // cancel, on esc
  // beep, on ctrl+q
}
```

Each of a binding's `steps`, in a mode or in the report, has its `symbols` and says if it `is_open`.

### Finding bindings that can never fire
`shadows(modes)` reports each hidden binding, and blames the one that fires in its place. An upper
`g` fires at once, and hides a lower `g g`, and an upper `...` hides everything. Otherwise modes
share prefixes: an upper `x a` and a lower `x b` both work, and so do an upper `g g` and a lower
`g`. A binding that loses only some of its inputs, as `punch+...` does below `punch`, isn't hidden.
- **`shadows` goes by the modes alone,** so if you ignore symbols, ask `keys.disabled_bindings()` as
  well. If a binding is in both lists, typing it needn't fire the one that `shadows` blames.
- **The report assumes that there's always a spare symbol,** since it can't list your type's
  symbols. So no number of exact steps covers an open one, and if you bind every chord that your
  type can make, an open binding that's left with no input isn't reported.

## Calls
| Call | What it does |
|-|-|
| `mode.bind(steps, command)` | Adds a binding. It fails if there are no steps, or the mode already binds them. |
| `mode.bind_steps(steps, command)` | The same, where each step is a `Chord(symbols)` or a `Chord.open(symbols)`. Steps are only already bound if they're open in the same places. |
| `Dispatcher(modes, timeout, half_typed_timeout, ignored)` | Takes a stack, two timeouts above zero, and the symbols to ignore. Left out, the second timeout equals the first, and nothing is ignored. |
| `feed(symbols, now, handle)` | Takes one chord. It first resolves any input that has timed out. |
| `tick(now, handle)` | Resolves any input that has timed out. |
| `flush(handle)` | Resolves all of the pending input, as if no more will come. |
| `change_modes(change, handle)` | Flushes in the old modes, and then lets `change` edit the list of modes. |
| `pending`, `modes`, `ignored`, `deadline()` | The chords that are waiting, the stack, the set of ignored symbols, and when the wait ends. |
| `shadows(modes)` | Lists the hidden bindings in a stack, and what hides each. |
| `disabled_bindings()` | Lists the disabled bindings in a dispatcher's stack, from the bottom mode up and in the order they were bound. |

A timeout that isn't above zero panics. So does a chord with two different symbols of the same rank,
even if one is ignored, and a chord that has a symbol whose rank is a NaN beside another symbol.
Nothing finds such ranks until both symbols are in one chord, which may be when someone first
presses them together.

## How input is resolved
Input waits while it matches the start of a longer binding that could still fire on it. Its timeout
runs from the latest chord, and a chord that comes exactly at the deadline is too late. Whether it's
half typed goes by what's pending and by the stack as they are now, so that may differ after each
chord.

When the wait ends, one of the bindings that match the input or a start of it fires. If there are
none, the first chord is handed back. These rules pick the binding, and also the one that the report
blames if several hide another:
1. The highest mode wins, and then the longest binding.
2. Then the stricter wins, going by the first step at which either is stricter. An exact step is
   stricter than any open one, and an open step is stricter than one that lists fewer symbols.
3. Then the one that was bound first wins.

What follows from that can be surprising:
- **The rest of a failed sequence is tried again, and may run a command.** With `ctrl+x ctrl+s`
  bound, the slip Ctrl+X Ctrl+D runs whatever `ctrl+d` is.
- **A bound chord inside half-typed input waits with it.** With `space x y` and `x` bound, a user
  who types space and x, and then gives up, gets x's command when the second timeout runs out.
- **What a deadline leaves is judged afresh,** in the modes as they now are. It stays pending if a
  longer binding could still fire on it, and its own timeout, from the latest chord, hasn't run out.
  Otherwise it gives the next output, and so on. So with `g`, `g ctrl+x h` and `ctrl+x ctrl+s`
  bound, g and Ctrl+X fire `g` after 500 ms, and Ctrl+X still gets its 5 s. A tick may therefore
  leave a new deadline.

### Stray and huge times
If a tick or a chord has a time that's before the latest chord's, by the pending input's timeout or
more, it finds that timeout run out, just as at the deadline. So a stray time or a restarted clock
seldom joins two presses, but there are limits:
- **A smaller step back goes unnoticed,** and with a huge timeout that's any step back in practice.
  So still flush before you restart the clock, as for a new round.
- **The deadline still follows a stray time until the next call.** After a chord that's wrongly
  stamped 1,000 hours, a timer that's set for `deadline()` is 1,000 hours away. It takes the next
  tick or chord to end that wait.
- **A deadline stops at the largest Duration,** which is about 36,000 years. A chord that's fed at
  that very time may stay pending until the next call, although its deadline has come.

## How the report prints
A space separates steps, `+` joins a chord's symbols, and `()` is the empty chord. An open step ends
in three dots, as in `down+punch+...`, and is just `...` if it lists nothing. A symbol goes in
double quotes if its own text is empty, is `()` or `...`, or holds a space (U+0020), `+`, `"`, a
control character (U+0000 to U+001F, U+007F to U+009F) or one of these blanks: U+00A0, U+1680,
U+2000 to U+200F, U+2028 to U+202F, U+205F, U+3000 and U+FEFF. **That list is the limit,** so any
other character prints as it is, even if it doesn't show.
```
" " f (find, in base) is hidden by " " (play, in top)
```
Inside the quotes it uses `\"`, `\\`, `\n`, `\r` and `\t`, and writes any other control character,
or one of those blanks, as in `\u{1b}`. Commands and modes' names are never quoted, and nor is a
chord that's printed on its own, which is still the text that was typed.

## Costs
Each chord, and each output, costs at most one hash lookup per mode for each pending chord, however
many all-exact bindings there are. These things cost more:
- **A second timeout** that differs from the first adds a lookup of the pending input to
  `deadline()`. Once just one of the two has run out, it also adds one to each `feed` and `tick`,
  and to each output at a deadline.
- **Bindings with an open step** are tried one by one, so they cost more as there are more of them,
  as they get longer and as more input is pending.
- **Ignored symbols** make each lookup copy the pending input without them. Before input waits, the
  disabled bindings that it starts are also passed over one by one.
- **Stacking a mode that you also keep** copies it. To switch between large modes, `swap` them.

| Case | Time |
|-|-|
| A million chords, against four modes of 50,000 bindings, with one timeout or two | 0.5 s |
| The same, with 1,000 ignored symbols, of which two are always held | 0.8 s |
| A chord, with 1,000 chords pending | 0.02 ms |
| The same, with those ignored symbols | 0.1 ms |
| A chord that starts 50,000 disabled bindings | 2 ms |
| A chord of 30 numbers, against 1,000 bindings of five open steps that all match until the last | 0.4 ms |
| The same, with 30 texts | 0.7 ms |
| The same, with 30 texts and twenty steps | 3 ms |
| The report for two modes of those five-step bindings | 0.1 s |
| Copying a mode of 1,000 bindings | 0.3 ms |
| Copying a mode of 50,000 bindings | 26 ms |

To measure them again, run `stet build test/large.stet -o tmp/large` and then `tmp/large`, a few
times, since they vary by run and by machine. Don't use `stet run`, which doesn't optimize.

## What's proved
Each rule ends with where it's claimed. A name in plain type is a law in proved.stet, and one in
`code` is a function or a type in src/.

**Outputs**
- No input is lost, doubled or reordered. After any call, the chords given to the handler and then
  those still pending are just those that were fed, however the handler changes the modes, and even
  if a change from outside fails. (no_input_is_lost)
- When a wait ends, the binding that wins by rules 1 to 3 above fires, or the first chord is handed
  back if none matches. Each output goes by the modes as they were last set, so a handler's change
  applies to all of the input that's left. (outputs_follow_the_rules)
- Only you change the modes. The stack is just what you gave the new dispatcher, or what a handler
  or `change` last left. `change` is called once, after the flush, and its failure is passed on.
  (`Dispatcher.new`, outputs_follow_the_rules, change_follows_the_flush)

**Waiting**
- The timeouts are the ones that you gave. The deadline is the second timeout after the latest chord
  if the pending input is half typed, and the first otherwise, however the handler changed the
  modes. (`Dispatcher`, `Dispatcher.new`, `feed`, `tick`, wait_suits_its_ending)
- A tick or a chord first gives the next output if it's at or after the deadline, or is before the
  latest chord by the timeout or more. It goes on until nothing is left, or what's left could still
  grow and is within its own timeout, and no further. A chord only joins what's left then. Any other
  tick changes nothing, and a flush leaves nothing pending. (outputs_follow_the_rules, `tick`,
  `flush`)
- While a longer binding could still fire, only the timeout running out, a flush or `change_modes`
  ends the wait. (outputs_follow_the_rules)
- Input only stays pending while a longer binding could still fire, so it never waits for one that's
  hidden or disabled, and is always shorter than the longest binding in the stack. (`Dispatcher`)

**Matching**
- A command fires only on chords that match its steps, and gets them just as they were fed.
  (fires_on_its_steps, outputs_follow_the_rules)
- A binding with an open step never takes input from an all-exact binding of the same mode and
  length that matches it. (exact_binding_keeps_its_input)
- The ignored symbols are just those that you listed, and never change. Each chord is matched as its
  other symbols, and whole if nothing is ignored. (`Dispatcher`, `Dispatcher.new`, `Chord.without`,
  outputs_follow_the_rules)
- Two inputs that differ only in ignored symbols wait alike and for the same timeout, and then fire
  the same command on as many chords, or both hand a chord back. (locks_make_no_difference)

**The report**
- It names exactly the hidden bindings, each once, from the bottom mode up and in the order they
  were bound, and they never fire. (`shadows`, hidden_never_fires)
- `disabled_bindings` names exactly the disabled bindings, and they never fire.
  (`disabled_bindings`, disabled_never_matches)
- The report agrees with dispatch, for each binding that isn't disabled. Type its steps into a new
  dispatcher with no pause, adding a spare symbol to each open step, and flush. If the report names
  it, the binding that's blamed fires first. If not, it fires itself. (report_agrees_with_dispatch)
- Quoting never leaves a symbol's text empty, starting with a space, or holding a control character
  or one of the listed blanks. (`quoted_if_needed`)

**Chords, modes and calls**
- Two exact chords are equal just when they have the same symbols, an open step keeps its symbols as
  an exact one does, and no two symbols of a built-in type have the same rank. (chords_are_sets,
  `Chord.open`, `rank`)
- A mode keeps its name. `bind` and `bind_steps` fail only as described, with the matching error,
  and then change nothing. (`Mode`, `bind`, `bind_steps`, bind_is_exact)
- The calls in the table all end, and don't panic, apart from the checks of timeouts and ranks that
  are described below it. (no_input_is_lost for the four that take a handler, and each other call)

**Where the proofs stop.** Your types run the same code, but the proofs aren't run again for them.
The laws in proved.stet are proved with Int for symbols and commands, and a handler that may put any
stack in place after any output. The rest are proved for the types and handlers in this project.
Nothing covers a panic or a hang in your own handler, `change` or `rank`, or running out of memory.

## What's only tested
- The printed text of chords, errors and the report is only tested. That includes which symbols are
  quoted, that the report uses the proved quoting, and that its symbols can be read back.
- So is that `disabled_bindings` lists each once and in order, and that a deadline stops at the
  largest Duration.
- So are the rules that compare two whole sessions: that removing a disabled binding changes
  nothing, and that a late tick only delays outputs.
- The costs are only measured, and no test fails if they grow.

Each file in tests/ covers one topic. Those in tests/random/ compare random sessions with a slow
model and with each other, with the locks on and off, with and without their disabled bindings, and
with ticks that are prompt, late or missed. To check everything, run `stet prove --thorough` and
then `stet test --thorough --scripts`.
