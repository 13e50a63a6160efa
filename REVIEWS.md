# Reviews

## 2027-01-06, at 03ff5ad
I found one bug. Below, the timeout is 500 ms and the second timeout is 5 s.

### Bug: input waits for a disabled binding, which can delay a command or run the wrong one
Each case has one mode, and ignores caps and num.

| Bindings | Input | The right answer | What it did |
|-|-|-|-|
| `g` is go, `ctrl+x ctrl+s` is save, `ctrl+s` is search, and `g ctrl+x caps+h` is left | g at 0, ctrl+x at 100 ms, ctrl+s at 1 s | Go at 0, and save at 1 s, as it does without the last binding | Nothing until 1 s. Then it fired go, handed back ctrl+x and **fired search** |
| `g` is go, and `g caps+h` is left | g at 0 | Go at once | It left g pending, and fired go at 500 ms |
| Only `j caps+k`, with the largest second timeout | j at 0, and a tick a day later | j is handed back at once | j was still pending |

README.md and rule 3 of NOTES.md say that input waits only while a longer binding could still fire.
In each case the only longer binding can never fire, and `disabled_bindings()` names it. One such
binding can hold up every key: with `... caps+...` in a higher mode, ctrl+s took 500 ms to fire
save, and an unbound `a` got a deadline 5 s away.

### For the owner to decide
These follow the documented rules, but could hurt a user. I saw each happen.
1. **Pressing a lock can change which command runs,** if the editor feeds that press as a chord.
   With caps ignored, ctrl+x, caps and caps+ctrl+s fire search and not save. With `f ...` bound, f,
   caps and caps+x find caps, and hand back the X. The ticket asks for such a chord to take a step.
2. **The start of the pending input sets the wait for all of it.** With nothing ignored, and
   `g ctrl+x h` as the last binding of the first case above, search still runs: the half-typed
   ctrl+x gets only 500 ms. And with `a b c` and `b` bound, a and then b hold b's command for 5 s.
3. **`shadows` can blame a binding that never fires.** With caps ignored, `caps+h` in two modes and
   `h` in the lower, it blames the upper `caps+h`, but typing that fires `h`. It doesn't name a
   binding that's only disabled. This belongs with the open question in NOTES.md.
4. **A binding that can't fire may be in neither list.** If the only symbols are a and caps, and
   caps is ignored, `a+...` below `a` gets no input, since no symbol is spare.
5. **An ignored symbol can still cause the panic on a tie of ranks.** If num has a key's rank,
   pressing just that key with Num Lock on panics.

The owner has already accepted these, and they still happen:
- After a clock restarts with no flush, g at 3,600 s and g at 60 s fire `g g`.
- A `change` that pops the only mode and then fails leaves no modes.
- U+2060, U+2067, U+00AD and U+3164 print raw in the report, as does a newline in a mode's name.

### What I tried
I called the package from a separate project, which added it with `stet add`.
- 60,000 random sessions of 30 calls, against a new model that tries every continuation to see if
  input should wait. They had up to three modes, open steps, many ties, empty chords, times that go
  backward, either timeout as the shorter, and handlers that replace the stack. Outputs, pending
  input and deadlines all agreed in the 40,000 with no disabled binding. In the others, the bug
  above explained every difference.
- An empty stack, times at both ends of Duration, a timeout of zero, a symbol type with a tuple for
  its rank, a command that holds a NaN, and 19 odd texts as symbols in the report.
- A chord of 200,000 symbols with half of them ignored (8 ms), a flush of 4,000 pending chords
  (0.2 s), and the report for two modes of 10,000 open bindings (1.1 s).
- README.md's three examples, which print what they say, both demos, and test/large.stet.

### What README.md calls proved
One sentence was false: "Input only stays pending while a longer binding could still fire." Its
claims count a disabled binding as one that could fire, and the tests pass with the bug too. I read
the other sentences against their claims, and found nothing else that would mislead a user.
