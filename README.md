# chords
A Stet package that turns chords and sequences of any input symbol into commands, such as an
editor's shortcuts or a fighting game's combos. It has layered modes, timeouts and a shadowing
report, and hands back unused input in order. It reads no clock and uses no ports.

Add it to your project with `stet add PATH/TO/chords local/chords`.

```stet
import local/chords { Dispatcher, Mode, Output, Symbol, shadows }

type Key = ctrl | g | s | x
type Command = save | go | go_to_top

// Ranks put a chord's symbols in order. Int, u8, u16, u32, Char and Text are symbols already.
Key is Symbol { fn rank(self) -> Int { Int(self) } }

fn show(output: Output<Key, Command>) {
  match output {
    :fired(command, _) => Console.print("run {command}")
    :unused(chord) => Console.print("pass on {chord}")
  }
}

fn main() {
  var base = Mode<Key, Command>("base")
  base.bind([[:ctrl, :s]], :save)  // One step, which is a chord of two keys.
  base.bind([[:g]], :go)
  base.bind([[:g], [:g]], :go_to_top)  // Two steps.

  var keys = Dispatcher([base], timeout: 500ms)
  keys.feed([:s, :ctrl], 0ms, (output, edit _) => show(output))  // run save
  keys.feed([:x], 100ms, (output, edit _) => show(output))  // pass on x
  keys.feed([:g], 200ms, (output, edit _) => show(output))  // This waits, until 700ms.
  keys.tick(700ms, (output, edit _) => show(output))  // run go

  var quick = Mode<Key, Command>("quick")
  quick.bind([[:g]], :go)
  for shadow in shadows([base, quick]) { Console.print("{shadow}") }
  // g (go, in base) is hidden by g (go, in quick)
  // g g (go_to_top, in base) is hidden by g (go, in quick)
}
```
demo/editor.stet is a modal editor, and demo/fighter.stet is a game loop.

**In an editor, don't feed a lock or a modifier that's pressed alone,** such as Caps Lock, Num Lock,
Ctrl or Shift. Feed a chord when any other key goes down, with the modifiers that are held then.
Every chord takes a step, even if all of its symbols are ignored. So feeding Caps Lock or Ctrl
between Ctrl+X and Ctrl+S breaks that shortcut, and runs whatever Ctrl+S does by itself.

## Open steps
A step is exact, and matches only its own chord, unless you make it open. An open step matches every
chord that has all of the symbols that it lists, whatever else it has. One that lists none matches
any chord, even the empty one. A command comes with the chords as they were fed.

```stet
import local/chords { Chord, Dispatcher, Mode }

fn main() {
  var normal = Mode<Text, Text>("normal")
  normal.bind_steps([Chord<Text>(["f"]), Chord<Text>.open([])], "find")  // f ...
  normal.bind_steps([Chord<Text>.open(["ctrl"])], "beep")  // ctrl+...
  normal.bind([["f"], ["esc"]], "cancel")

  var keys = Dispatcher([normal], timeout: 500ms)
  input: List<List<Text>> = [["f"], ["x"], ["f"], ["esc"], ["q", "ctrl"]]
  for symbols in input {
    keys.feed(symbols, 0ms, (output, edit _) => if output is :fired(command, fed) {
      Console.print("{command}, on {fed[fed.size - 1]}")
    })
  }
  // find, on x
  // cancel, on esc
  // beep, on ctrl+q
}
```
Each of a binding's `steps`, in a mode or in the report, has its `symbols` and says if it `is_open`.

## Ignoring symbols
A keyboard reports Num Lock and Caps Lock with every key. Give the dispatcher a list of symbols to
ignore, and it matches each chord as if they weren't in it. Chords keep those symbols when they come
with a command, are handed back or are read as pending.

```stet
import local/chords { Dispatcher, Mode }

fn main() {
  var base = Mode<Text, Text>("base")
  base.bind([["ctrl", "x"], ["ctrl", "s"]], "save")
  base.bind([["caps", "h"]], "left")

  var keys = Dispatcher([base], timeout: 500ms, ignored: ["caps", "num"])
  input: List<List<Text>> = [["ctrl", "num", "x"], ["ctrl", "num", "s"], ["a", "caps"]]
  for symbols in input {
    keys.feed(symbols, 0ms, (output, edit _) => match output {
      :fired(command, fed) => Console.print("{command}, on {fed}")
      :unused(chord) => Console.print("pass on {chord}")
    })
  }
  // save, on [ctrl+num+x, ctrl+num+s]
  // pass on a+caps

  for binding in keys.disabled_bindings() { Console.print("{binding} can't fire") }
  // caps+h (left, in base) can't fire
}
```
- The list lasts as long as the dispatcher, through every change of modes. Its order and repeats
  don't matter.
- A chord of only ignored symbols still takes one step, and matches as the empty chord does. So
  don't feed Caps Lock when it's pressed by itself, or it will break `g g`.
- **A binding that lists an ignored symbol is disabled,** whether that step is exact or open. It
  stays in its mode, but it never fires, and input never waits for it. `shadows` goes by the modes
  alone, so ask `keys.disabled_bindings()` as well. If a binding is in both lists, typing it needn't
  fire the one that `shadows` blames.

## Calls
| Call | What it does |
|-|-|
| `mode.bind(steps, command)` | Adds a binding. It fails if there are no steps, or the mode already binds them. |
| `mode.bind_steps(steps, command)` | The same, where each step is a `Chord(symbols)` or a `Chord.open(symbols)`. Steps are only already bound if they're open in the same places. |
| `Dispatcher(modes, timeout, half_typed_timeout, ignored)` | Takes a list of modes, with the top layer last, two timeouts above zero, and the symbols to ignore. Left out, the second timeout equals the first, and nothing is ignored. |
| `feed(symbols, now, handle)` | Takes one chord. It first resolves any input that has timed out. |
| `tick(now, handle)` | Resolves any input that has timed out. Call it each frame, or set a timer for `deadline()` after each call. |
| `flush(handle)` | Resolves all of the pending input, as if no more will come. |
| `change_modes(change, handle)` | Flushes in the old modes, and then lets `change` edit the list of modes. |
| `pending`, `modes`, `ignored`, `deadline()` | The chords that are waiting, the stack, the set of ignored symbols, and when the wait ends. |
| `shadows(modes)` | Lists the bindings that can never fire in a stack, and what hides each. |
| `disabled_bindings()` | Lists the bindings in a dispatcher's stack that can never fire because they list an ignored symbol, from the bottom mode up and in the order they were bound. |

`handle` is called with each output and the list of modes. If a command changes modes, edit that
list, as in `(output, edit modes) => if output is :fired(:insert, _) { modes.push(insert_mode) }`.
Input that followed the command then goes to the new modes, even if it had already arrived. A
handler can't fail, so catch failures inside it.

**Remove a mode by its name, and not with `pop`.** `change_modes` flushes before it calls `change`,
so a pending command runs first, and its handler may change the stack. Say that a dialog binds
`esc esc`, and `esc` to close it. If esc is pending when you close it from outside, the handler has
already removed it, and a `pop` would take the base mode. Give it a name that no other mode has, and
it's safe to remove twice:

```stet
import local/chords { Dispatcher, Mode }

fn close_dialog(edit modes: List<Mode<Text, Text>>) { modes.retain(mode => mode.name != "dialog") }

fn main() {
  var dialog = Mode<Text, Text>("dialog")
  dialog.bind([["esc"]], "close")
  dialog.bind([["esc"], ["esc"]], "reset")

  var keys = Dispatcher([Mode<Text, Text>("base"), dialog], timeout: 500ms)
  keys.feed(["esc"], 0ms, (_, edit _) => {})  // This waits, so there's no output yet.
  keys.change_modes(
    (edit modes) => close_dialog(edit modes),
    (output, edit modes) => if output is :fired("close", _) { close_dialog(edit modes) },
  )

  Console.print("{keys.modes.map(mode => mode.name)}")  // ["base"]
}
```

A time is a Duration since any start that you like, such as `Clock.monotonic() - start`. If a tick
or a chord has a time that's before the latest chord's, by the pending input's timeout or more, it
finds that timeout run out, just as at the deadline. So a stray time or a restarted clock seldom
joins two presses, but there are limits:
- **A smaller step back goes unnoticed,** and with a huge timeout that's any step back. So still
  flush before you restart the clock, as for a new round.
- **The deadline still follows a stray time until the next call.** After a chord that's wrongly
  stamped 1,000 hours, a timer that's set for `deadline()` is 1,000 hours away. It takes the next
  tick or chord to end that wait.

## How input is resolved
- A chord is a set of symbols. It may be empty, as for a stick at neutral. Deciding which presses
  count as together is up to you. Each step takes one chord, and a mode binds some input if it has a
  binding that matches it. All of these rules go by the input without its ignored symbols.
- **A binding is hidden if a single binding in a higher mode matches every input that it does, or a
  start of each.** So an upper `g` fires at once, and hides a lower `g g`, and an upper `...` hides
  everything. Otherwise modes share prefixes: an upper `x a` and a lower `x b` both work, and so do
  an upper `g g` and a lower `g`. A binding that loses only some of its inputs, as `punch+...` does
  below `punch`, isn't hidden.
- **The report assumes that there's always a spare symbol,** which no binding lists, since it can't
  list your type's symbols. So no number of exact steps covers an open one, and if you bind every
  chord that your type can make, an open binding that's left with no input isn't reported.
- Input waits while it matches the start of a longer binding that could still fire on it. The
  timeout runs from the latest chord, and a chord that comes exactly at the deadline is too late.
- **Pending input is half typed if no mode binds it or any start of it,** and then waits for
  `half_typed_timeout`. All other pending input waits for `timeout`. So with `Dispatcher(modes,
  timeout: 500ms, half_typed_timeout: 5s)`, Ctrl+X waits 5 s for Ctrl+S, and a `g` that's bound
  waits only 500 ms for `g g`. That goes by what's pending and by the stack as they are now, so it
  may differ after each chord. The second timeout may be the shorter, and a huge one means forever.
  It also holds back plain typing, such as a `j` where only `j k` is bound.
- When the wait ends, one of the bindings that match the input or a start of it fires. If there are
  none, the first chord is handed back. Either way, the rest is tried again. These rules pick the
  binding, and also the one that the report blames if several hide another:
  1. The highest mode wins, and then the longest binding.
  2. Then the stricter wins, going by the first step at which either is stricter. An exact step is
     stricter than any open one, and an open step is stricter than one that lists fewer symbols.
  3. Then the one that was bound first wins.
- **What a deadline leaves is judged afresh,** in the modes as they now are. It stays pending if a
  longer binding could still fire on it, and its own timeout, from the latest chord, hasn't run out.
  Otherwise it gives the next output, and so on. So with `g`, `g ctrl+x h` and `ctrl+x ctrl+s`
  bound, g and Ctrl+X fire `g` after 500 ms, and Ctrl+X still gets its 5 s. A tick may therefore
  leave a new deadline. A flush or `change_modes` resolves everything.

Each chord, and each output, costs at most one hash lookup per mode for each pending chord, however
many all-exact bindings there are. With four modes of 50,000, a million chords took about 0.2 s.
If the two timeouts differ, each `feed`, `tick` and `deadline()` looks the pending input up once
more, and those chords took about half as long again. So may each output at a deadline.
Stacking a mode that you also keep copies it, which took 0.2 ms for 1,000 bindings and 10 ms for
50,000. To switch between large modes, `swap` them instead.

Bindings that have an open step are tried one by one, so their cost grows with their number and with
the pending input. With 1,000 of five steps, which all match until the last, a chord of 30 numbers
took 0.4 ms and one of 30 texts took 0.7 ms. The report for two such modes took 0.1 s.

A dispatcher that ignores symbols copies the pending input without them for each lookup. With 1,000
ignored symbols, two of them always held, the million chords took about a quarter longer. With
1,000 chords pending, a chord took four times as long, or 0.1 ms. With none, there is no copy.
Before it waits, it also checks that a longer binding isn't disabled. It passes over disabled ones
one by one, so a chord that started 50,000 of them took 1 ms.

## How the report prints
A space separates steps, `+` joins a chord's symbols, and `()` is the empty chord. An open step ends
in three dots, as in `down+punch+...`, and is just `...` if it lists nothing. A symbol goes in
double quotes if its own text is empty, is `()` or `...`, or holds a space (U+0020), `+`, `"`, a
control character (U+0000 to U+001F, U+007F to U+009F) or one of these blanks: U+00A0, U+1680,
U+2000 to U+200F, U+2028 to U+202F, U+205F, U+3000 and U+FEFF. **That list is the limit,** so any
other character prints as it is, even if it doesn't show.
```
" " f (find, in base) is hidden by " " (play, in top)
```
Inside the quotes it uses `\"`, `\\`, `\n`, `\r` and `\t`, and writes any other control character,
or one of those blanks, as in `\u{1b}`. Commands and modes' names are never quoted, and nor is a
chord that's printed on its own, which is still the text that was typed.

## What's proved
- No input is lost, doubled or reordered. After any call, the chords given to the handler and then
  those still pending are just those that were fed, however the handler changes the modes, and even
  if a change from outside fails.
- When a wait ends, the binding that wins by rules 1 to 3 above fires, or the first chord is handed
  back if none matches. A binding that's in the report never fires. Each output goes by the modes as
  they were last set, so a handler's change applies to all of the input that's left.
- A command fires only on chords that match its steps, and gets them just as they were fed. A
  binding with an open step never takes input from an all-exact binding of the same mode and length
  that matches it.
- The ignored symbols are just those that you listed, and never change. Each chord is matched as its
  other symbols, and whole if nothing is ignored. So two inputs that differ only in ignored symbols
  wait alike and for the same timeout, and then fire the same command on as many chords, or both
  hand a chord back. Every chord still comes out just as it was fed.
- `disabled_bindings` names exactly the bindings that list an ignored symbol, and they never fire.
- Only you change the modes. The stack is just what you gave the new dispatcher, or what a handler
  or `change` last left. `change` is called once, after the flush, and its failure is passed on.
- The timeouts are the ones that you gave. The deadline is the second timeout after the latest chord
  if the pending input is half typed, and the first otherwise, however the handler changed the
  modes.
- A tick or a chord first gives the next output if it's at or after the deadline, or is before the
  latest chord by the timeout or more. It goes on until nothing is left, or what's left could still
  grow and is within its own timeout, and no further. A chord only joins what's left then. Any other
  tick changes nothing, and a flush leaves nothing pending.
- Pending input is always shorter than the longest binding in the stack. While a longer binding
  could still fire, only its timeout running out, a flush or `change_modes` ends the wait.
- Input only stays pending while a longer binding could still fire, whatever is ignored. So it never
  waits for one that's hidden or disabled.
- The report names exactly the hidden bindings, each once, from the bottom mode up and in the order
  they were bound.
- The report agrees with dispatch, for each binding that isn't disabled. Type its steps into a new
  dispatcher with no pause, and flush. If the report names it, the binding that's blamed fires
  first. If not, it fires itself. To type an open step, add a spare symbol that isn't ignored.
- Two exact chords are equal just when they have the same symbols, an open step keeps its symbols as
  an exact one does, and no two symbols of a built-in type have the same rank. A mode keeps its
  name. `bind` and `bind_steps` fail only as described, with the matching error, and then change
  nothing.
- Quoting never leaves a symbol's text empty, starting with a space, or holding a control character
  or one of the listed blanks. That the report uses this quoting is only tested.
- The calls in the table all end, and don't panic, apart from the two checks at run time below.

**Where the proofs stop.** Your types run the same code, but the proofs aren't run again for them.
The rules about outputs, the stack, how a wait ends, equal chords and calls that end are proved in
proved.stet, with Int for symbols and commands, and a handler that may put any stack in place after
any output. The rest are proved for the types and handlers in this project. Nothing covers a panic
or a hang in your own handler, `change` or `rank`, or running out of memory.

**Only tested:** the printed text of chords, errors and the report, including which symbols are
quoted and that they can be read back, that `disabled_bindings` lists each once and in order, and
that a deadline stops at the largest Duration. Whole sessions are also compared with a plain model,
with the locks on and off, with and without their disabled bindings, and with ticks that are prompt,
late or missed. So the rules that compare two whole sessions are only tested: that removing a
disabled binding changes nothing, and that a late tick only delays outputs. The costs above are only
measured, by test/large.stet, and no test fails if they grow.

**Checked at run time:** a timeout that isn't above zero panics, and so does a chord with two
different symbols of the same rank. Nothing finds such a tie until both are in one chord, which may
be when someone first presses them together.
