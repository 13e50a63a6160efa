// Turns chords and sequences of any input symbol into commands.

pub module

part src/chord, src/mode, src/trie, src/layers, src/dispatcher, src/shadowing
