# chords
Turns chords and sequences of any input symbol into commands. SPEC.md says what it's for.
