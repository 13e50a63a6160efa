# Notes

## Open questions
None.

## Rules that must always hold
1. No input is lost, doubled or reordered. Each chord goes to exactly one command, is handed back or
   is still pending, through failed sequences, timeouts and mode changes.
2. The right command fires: the longest match in the highest mode that has one, then the stricter at
   the first step where either is stricter, and then the one that was bound first. The order in
   which a chord's or a step's symbols are listed makes no difference, and nor do repeats.
3. Input waits only while a longer binding could still fire, and never past its timeout. So pending
   input never outgrows the longest binding.
4. A flush leaves nothing pending.
5. The report tells the truth. A binding that it names, as hidden or as disabled by an ignored
   symbol, never fires. Typed with a spare symbol in each open step, every other binding fires, and
   one that's only hidden fires what it blames. An ignored symbol isn't spare.
6. Only the caller changes the modes. The stack is just what it was last given or left as, and each
   output goes by that stack, whatever kind of output the change followed.
7. Each timeout is the one that was given, however short, and a chord never joins input whose own
   timeout has run out. After a tick or a chord, no such input is pending.
8. Input that a binding matches, or matches a start of, never waits more than the ordinary timeout
   after the latest chord.
9. All other pending input is half typed. It waits for just the second timeout after the latest
   chord, unless another chord, a flush, a change of modes or rule 19's step back comes first.
10. No symbol shows in the report as a blank or as a raw control character. The owner's list of
    blank characters, which README.md gives, is the limit.
11. A command fires only on chords that match its steps, and gets them just as they were fed.
12. A binding with an open step never takes input from an all-exact binding of the same mode and
    length that matches it.
13. A dispatcher matches each chord as if its ignored symbols weren't in it, in all of these rules.
    So a shortcut does the same thing, at the same time, with the locks on or off. A chord of only
    ignored symbols still takes a step, as the empty chord does.
14. Every chord comes out just as it was fed, ignored symbols and all, whether it comes with a
    command, is handed back or is read as pending.
15. The ignored symbols are just those that the dispatcher was made with, through every change of
    modes. Their order and repeats don't matter, and with none, each chord is matched whole.
16. A disabled binding makes no difference to any output, pending input or deadline, however its
    mode was stacked.
17. No input is cut short by another's timeout. A deadline gives the first output, and what's left
    is judged afresh, in the modes as they then are and by its own timeout from the latest chord.
18. While time runs forward, a late or missed tick only delays outputs, and never changes them.
19. A tick or chord whose time is before the latest chord's, by the pending input's timeout or more,
    finds that timeout run out, just as at the deadline. A smaller step back ends nothing.

## Other rules
- Input that came after a command that changed the modes gets the new modes. Input that came before
  a change from outside, such as a dialog that opens, gets the old ones.
- Symbols are ordered by the ranks that their type gives them. Two symbols with one rank panic when
  they first meet in a chord, even if one is ignored, and not at the start.
- Times may be negative.
- A deadline stops at the largest Duration, about 36,000 years, so a huge timeout means forever. It
  only runs out at that time, or after a step back that's at least as long as it is.
- If a change of modes from outside fails, the flush before it and the edits that it had made stand.
- A mode blocks those below it wholesale only if it binds the one step `...`.
- An open step that's printed outside the report also ends in `...`, and its symbols aren't quoted.
- Modes' names needn't differ, and a mode may be stacked twice. The report also gives each layer.
- The report lists hidden bindings from the bottom mode up, each mode's in the order they were
  bound.
