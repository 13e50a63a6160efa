# Reviews

## 2027-01-06, at 03ff5ad
I found one bug. Below, the timeout is 500 ms and the second timeout is 5 s.

### Bug: input waits for a disabled binding, which can delay a command or run the wrong one
Each case has one mode, and ignores caps and num.

| Bindings | Input | The right answer | What it did |
|-|-|-|-|
| `g` is go, `ctrl+x ctrl+s` is save, `ctrl+s` is search, and `g ctrl+x caps+h` is left | g at 0, ctrl+x at 100 ms, ctrl+s at 1 s | Go at 0, and save at 1 s, as it does without the last binding | Nothing until 1 s. Then it fired go, handed back ctrl+x and **fired search** |
| `g` is go, and `g caps+h` is left | g at 0 | Go at once | It left g pending, and fired go at 500 ms |
| Only `j caps+k`, with the largest second timeout | j at 0, and a tick a day later | j is handed back at once | j was still pending |

README.md and rule 3 of NOTES.md say that input waits only while a longer binding could still fire.
In each case the only longer binding can never fire, and `disabled_bindings()` names it. One such
binding can hold up every key: with `... caps+...` in a higher mode, ctrl+s took 500 ms to fire
save, and an unbound `a` got a deadline 5 s away.

### For the owner to decide
These follow the documented rules, but could hurt a user. I saw each happen.
1. **Pressing a lock can change which command runs,** if the editor feeds that press as a chord.
   With caps ignored, ctrl+x, caps and caps+ctrl+s fire search and not save. With `f ...` bound, f,
   caps and caps+x find caps, and hand back the X. The ticket asks for such a chord to take a step.
2. **The start of the pending input sets the wait for all of it.** With nothing ignored, and
   `g ctrl+x h` as the last binding of the first case above, search still runs: the half-typed
   ctrl+x gets only 500 ms. And with `a b c` and `b` bound, a and then b hold b's command for 5 s.
3. **`shadows` can blame a binding that never fires.** With caps ignored, `caps+h` in two modes and
   `h` in the lower, it blames the upper `caps+h`, but typing that fires `h`. It doesn't name a
   binding that's only disabled. This belongs with the open question in NOTES.md.
4. **A binding that can't fire may be in neither list.** If the only symbols are a and caps, and
   caps is ignored, `a+...` below `a` gets no input, since no symbol is spare.
5. **An ignored symbol can still cause the panic on a tie of ranks.** If num has a key's rank,
   pressing just that key with Num Lock on panics.

The owner has already accepted these, and they still happen:
- After a clock restarts with no flush, g at 3,600 s and g at 60 s fire `g g`.
- A `change` that pops the only mode and then fails leaves no modes.
- U+2060, U+2067, U+00AD and U+3164 print raw in the report, as does a newline in a mode's name.

### What I tried
I called the package from a separate project, which added it with `stet add`.
- 60,000 random sessions of 30 calls, against a new model that tries every continuation to see if
  input should wait. They had up to three modes, open steps, many ties, empty chords, times that go
  backward, either timeout as the shorter, and handlers that replace the stack. Outputs, pending
  input and deadlines all agreed in the 40,000 with no disabled binding. In the others, the bug
  above explained every difference.
- An empty stack, times at both ends of Duration, a timeout of zero, a symbol type with a tuple for
  its rank, a command that holds a NaN, and 19 odd texts as symbols in the report.
- A chord of 200,000 symbols with half of them ignored (8 ms), a flush of 4,000 pending chords
  (0.2 s), and the report for two modes of 10,000 open bindings (1.1 s).
- README.md's three examples, which print what they say, both demos, and test/large.stet.

### What README.md calls proved
One sentence was false: "Input only stays pending while a longer binding could still fire." Its
claims count a disabled binding as one that could fire, and the tests pass with the bug too. I read
the other sentences against their claims, and found nothing else that would mislead a user.

## 2027-01-06, a second review, at c04ff8e
I found no new bug. The one above is still there. The timeouts below are again 500 ms and 5 s.

### For the owner to decide
These follow the documented rules, but could hurt a user. I saw each happen.
1. **The flush in `change_modes` can make `change` pop the wrong mode.** A dialog above base binds
   `esc` to close, whose handler pops it, and also binds `esc esc`. If the program pops the dialog
   from outside while esc is pending, close fires first, and `change` then pops base. No shortcut
   works after that. Removing the mode by its name would be safe, but README.md doesn't warn of it.
2. **The rest of a failed sequence runs as commands.** With `space x y` bound, and `x` as delete, a
   user who types space and x, and then gives up, gets delete 5 s later. With `ctrl+x ctrl+s` bound,
   the slip ctrl+x, ctrl+d runs whatever `ctrl+d` is.
3. **A `change_modes` that changes nothing still breaks a sequence.** One between ctrl+x and ctrl+s
   runs search and not save. So does feeding the second press of Ctrl by itself.
4. **One stray time in the far future stops the timeout.** With `d d` as delete, d stamped 1,000 h,
   a tick at 30 minutes and d at 1 h fire delete. It's like the restarted clock above, but NOTES.md
   says that one stray time "does no lasting harm".
5. **Long open bindings can miss the speed that their ticket asked for,** which was well under a
   millisecond for a chord of 30 symbols against 1,000 of them. In test/large.stet's hard case with
   texts, changed so that no binding ever completes, a chord took 0.9 ms with five steps, 2 ms with
   ten, and 4.5 ms with twenty. README.md says that the cost grows, but only times five steps.
6. **A rank that's a NaN panics, with "two symbols have the same rank".** A stick that's ranked by
   its slope, as an F64, does that when its neutral position is in a chord with another position.

### What I tried
I left the rules of dispatch to the last review's model, and called the package from other projects.
- **Other symbol types.** 3,000 random sessions of 40 steps gave the same answers and reports with
  small Ints and with 16 other sets of symbols. Those had each built-in type at its limits, texts
  with NULs or long shared starts, a variant with data, a chord inside a symbol, and ranks that are
  records, lists, u64s, i128s, floats or in reverse order. The sessions also saved and restored a
  copy of the dispatcher, fed it its own pending chords, and bound new steps from a handler.
- **Other builds.** Those sessions agreed in a development build, an optimized one and JavaScript.
  The package's tests pass as JavaScript, and as Wasm, which skips the two that panic. `stet release`
  passes for the package and for three programs that use it, and so does their `stet prove deps`.
- **Older callers.** The tests and demos from before each of the last three features still compile
  and pass, apart from the quoting of U+00A0 and U+2028, which a ticket changed. With nothing
  ignored, the benchmark is as fast as before the last ticket, within the machine's noise.
- **Odd commands and text.** Commands that hold a mode, a function or none, a handler that feeds
  another dispatcher, and reports on symbols that print as `letter(' ')` or have their own text.
- **Misuse.** Forging a chord, editing a dispatcher's fields or a mode's bindings, and calling a
  dispatcher from its own handler don't compile. Either timeout at zero or below panics in a release.
- **Costs.** Binding and firing 200,000 chords that a weak hash would confuse (0.1 to 0.3 s),
  100,000 chords whose handler swaps large modes (26 ms), 50,000 binds through `change_modes`
  (14 ms), the report for 1,000 modes of 100 bindings (0.9 s), and a binding of 10,000 steps, typed
  with a lock on (1.9 s).
