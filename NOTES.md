# Notes

## Open questions
- **Should the report quote Unicode's other spaces and invisible characters?** The owner's list of
  what to quote has "a space", which is taken as U+0020, and says that any other symbol prints as it
  is. So a no-break space (U+00A0), a zero-width space or a line separator (U+2028) is left bare,
  and can still look blank, against the aim of rule 10. Quoting them would need a wider list.

## Rules that must always hold
1. No input is lost, doubled or reordered. Each chord goes to exactly one command, is handed back or
   is still pending, through failed sequences, timeouts and mode changes.
2. The right command fires: the longest match in the highest mode that has one. The order in which a
   chord's symbols are listed makes no difference.
3. Input waits only while a longer binding could still fire, and never past its timeout. So pending
   input never outgrows the longest binding.
4. A flush leaves nothing pending.
5. The shadowing report tells the truth. A binding that it names never fires, what it blames fires
   in its place, and every other binding fires when it's typed.
6. Only the caller changes the modes. The stack is just what it was last given or left as, and each
   output goes by that stack, whatever kind of output the change followed.
7. Each timeout is the one that was given, however short, and a late chord never joins earlier
   input.
8. Input that is a binding, or starts with one, never waits more than the ordinary timeout after the
   latest chord.
9. All other pending input is half typed. It waits for just the second timeout after the latest
   chord, unless another chord, a flush or a change of modes comes first.
10. No symbol shows in the report as a blank or as a raw control character.

## Other rules
- Input that came after a command that changed the modes gets the new modes. Input that came before
  a change from outside, such as a dialog that opens, gets the old ones.
- Symbols are ordered by the ranks that their type gives them. Two symbols with one rank panic when
  they first meet in a chord, and not at the start.
- Times may go backward or be negative, and that doesn't end the wait. The deadline always follows
  the time given with the latest chord, so one stray time does no lasting harm. But if a clock
  restarts with no flush, the next chord can join input from long before.
- A deadline stops at the largest Duration, about 36,000 years, so a huge timeout means forever.
- If a change of modes from outside fails, the flush before it and the edits that it had made stand.
- No mode blocks those below it wholesale. To shut them out, take them off the stack.
- Modes' names needn't differ, and a mode may be stacked twice. The report also gives each layer.
- The report lists hidden bindings from the bottom mode up, each mode's in the order they were
  bound.
