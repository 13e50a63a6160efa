# Notes

## Open questions
SPEC.md leaves these open. Each says what the package does today.
- **Should a sequence that's only half typed time out?** The spec only speaks of a timeout for a
  complete binding that begins a longer one. Here one timeout covers both, since a combo has to be
  quick. So an editor can't wait forever after Ctrl+X and only briefly after `g`, and a slow Ctrl+X
  Ctrl+S runs whatever Ctrl+S does alone. A second timeout for such input would allow both.
- **Which modes apply to input that's pending when the modes change?** Input that came after the
  command that changed them gets the new modes. Input that came before a change from outside, such
  as a dialog that opens, gets the old ones.
- **What is "an ordering on symbols"?** Stet can't order a variant with `<`, and keys and buttons
  are usually variants. So a symbol's type gives each symbol a rank, and ranks are ordered.
  Two symbols with one rank panic when they first meet in a chord, and not at the start.
- **Should a time that goes backward end the wait?** It doesn't, so that events a little out of
  order still make a sequence. But if a clock restarts with no flush, the next chord can join input
  from long before. Ending the wait would stop that, and would break up those sequences.
- **How should a space, Enter or Esc print in the report?** A symbol prints as its own type does. So
  as a Char or a Text, a space is a blank, Enter breaks the line, and Esc is sent raw. Quoting them
  would be clearer, but `"{chord}"` would no longer be the character that was typed.

## Rules that must always hold
1. No input is lost, doubled or reordered. Each chord goes to exactly one command, is handed back or
   is still pending, through failed sequences, timeouts and mode changes.
2. The right command fires: the longest match in the highest mode that has one. The order in which a
   chord's symbols are listed makes no difference.
3. Input waits only while a longer binding could still fire, and never past its timeout. So pending
   input never outgrows the longest binding.
4. A flush leaves nothing pending.
5. The shadowing report tells the truth. A binding that it names never fires, what it blames fires
   in its place, and every other binding fires when it's typed.
6. Only the caller changes the modes. The stack is just what it was last given or left as, and each
   output goes by that stack, whatever kind of output the change followed.
7. The timeout is the one that was given, however short, and a late chord never joins earlier input.

## Other rules
- Times may go backward or be negative. The deadline always follows the time given with the latest
  chord, so one stray time does no lasting harm.
- A deadline stops at the largest Duration, about 36,000 years, so a huge timeout means forever.
- If a change of modes from outside fails, the flush before it and the edits that it had made stand.
- No mode blocks those below it wholesale. To shut them out, take them off the stack.
- Modes' names needn't differ, and a mode may be stacked twice. The report also gives each layer.
- The report lists hidden bindings from the bottom mode up, each mode's in the order they were bound.
