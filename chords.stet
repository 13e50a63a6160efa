// Turns chords and sequences of any input symbol into commands, with layered modes, timeouts and a
// shadowing report. Input that no binding uses is handed back in order.
//
// Make your key or button type a `Symbol`, bind sequences in a `Mode`, and feed input to a
// `Dispatcher` that holds a stack of modes. `shadows` lists the bindings that a stack hides.

pub module

part src/chord
part src/mode
part src/matching
part src/trie
part src/layers
part src/ignoring
part src/disabled
part src/timing
part src/dispatcher
part src/shadowing
part src/quoting
