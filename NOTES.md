# Notes

## Open questions
None.

## Rules that must always hold
1. **No input is lost, doubled, reordered or altered.** Each chord goes to exactly one command, is
   handed back or is still pending, through failed sequences, timeouts and mode changes. It comes
   out just as it was fed, ignored symbols and all. A flush leaves nothing pending.
2. **The right command fires,** and only on chords that match its steps. That's the longest match in
   the highest mode that has one, then the stricter at the first step where either is stricter, and
   then the one that was bound first. So a binding with an open step never takes input from an
   all-exact one of the same mode and length. The order in which a chord's or a step's symbols are
   listed makes no difference, and nor do repeats.
3. **Input waits only while a longer binding could still fire,** so it never outgrows the longest
   binding. A disabled binding makes no difference to any output, pending input or deadline, however
   its mode was stacked.
4. **Input waits for just its own timeout,** unless another chord, a flush or a change of modes
   comes first.
   - That's the ordinary timeout if a binding matches the input or a start of it. Otherwise the
     input is half typed, and has the second. Each is the one that was given, however short.
   - It runs both ways from the latest chord. A tick or a chord finds it run out if its time is that
     much later or earlier, or more. A smaller step back ends nothing.
   - When it runs out, the input gives its first output. What's left is judged afresh, in the modes
     as they then are and by its own timeout.
   - A chord never joins input whose timeout has run out, and after a tick or a chord no such input
     is pending. The one exception is a chord that's fed at the very largest time, which may stay
     pending until the next call, although its deadline has come.
   - While time runs forward, a late or missed tick only delays outputs, and never changes them.
5. **Only the caller changes the modes.** The stack is just what it was last given or left as, and
   each output goes by that stack, whatever kind of output the change followed.
6. **Each chord is matched as if its ignored symbols weren't in it,** in all of these rules. So a
   shortcut does the same thing, at the same time, with the locks on or off. A chord of only ignored
   symbols still takes a step, as the empty chord does. The ignored symbols are just those that the
   dispatcher was made with, in any order and with any repeats, through every change of modes.
7. **The report tells the truth.** A binding that it names, as hidden or as disabled, never fires.
   Typed with a spare symbol in each open step, every other binding fires, and one that's only
   hidden fires what it blames. An ignored symbol isn't spare.
8. **No symbol shows in the report as a blank or as a raw control character.** The owner's list of
   blank characters, which README.md gives, is the limit.

## Other rules
- Times may be negative.
- A mode blocks those below it wholesale only if it binds the one step `...`.
- An open step that's printed outside the report also ends in `...`.
- Modes' names needn't differ, and a mode may be stacked twice. The report also gives each layer.
