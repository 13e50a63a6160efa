part of chords

// What a chord is made of, such as a key or a button. Its rank puts a chord's symbols in order, and
// different symbols must have different ranks. For a variant whose cases hold nothing, write
// `Button is Symbol { fn rank(self) -> Int { Int(self) } }`.
pub trait Symbol: Key + Copy + Owned {
  type Rank: Ordered
  rank(self) -> Self.Rank uses nothing
}

// Each of these is its own rank, so that no two different symbols tie.
pub Int is Symbol {
  fn rank(self) -> Int {
    claim result == self

    self
  }
}

pub u8 is Symbol {
  fn rank(self) -> u8 {
    claim result == self

    self
  }
}

pub u16 is Symbol {
  fn rank(self) -> u16 {
    claim result == self

    self
  }
}

pub u32 is Symbol {
  fn rank(self) -> u32 {
    claim result == self

    self
  }
}

pub Char is Symbol {
  fn rank(self) -> Char {
    claim result == self

    self
  }
}

pub Text is Symbol {
  fn rank(self) -> Text {
    claim result == self

    self
  }
}

// A set of symbols that arrive together as one step, in order of rank. It may be empty, as when a
// stick goes back to neutral.
//
// A binding's steps are chords too, and those may be open. A chord that was fed never is.
pub type Chord<S: Symbol> { pub readonly symbols: List<S>, pub readonly is_open: Bool }
  claim @symbols.strictly_sorted((a, b) => a.rank() < b.rank())

Chord is Equal

Chord<S: Symbol + Shown> is Shown {
  fn text(self) -> Text { @text_with(symbol => "{symbol}") }
}

fn Chord.text_with(self, symbol_text: fn(S) -> Text) -> Text {
  var parts = @symbols.map(symbol_text)
  if @is_open { parts.push("...") }
  if parts.is_empty() { "()" } else { parts.join("+") }
}

// The order of the symbols doesn't matter, and nor do repeats.
pub fn Chord.new(symbols: [S]) -> Chord<S> {
  claim every symbol: S { result.symbols.has(symbol) == symbols.has(symbol) }
  claim result.symbols == in_rank_order(symbols) and not result.is_open

  Chord { symbols: in_rank_order(symbols), is_open: false }
}

// `Mode.bind`'s claims call this, since they could only make a Chord by code that never panics.
fn in_rank_order<S: Symbol>(symbols: [S]) -> List<S> {
  claim every symbol: S { result.has(symbol) == symbols.has(symbol) }
  claim result.strictly_sorted((a, b) => a.rank() < b.rank())

  var ranked = symbols.sorted_by(symbol => symbol.rank())
  ranked.dedup()

  // With a tie, one set could make two different chords, and its binding would only fire at times.
  for at in 1..ranked.size {
    if not ranked[at - 1].rank() < ranked[at].rank() { panic("two symbols have the same rank") }
  }

  ranked
}

// An open step, for `Mode.bind_steps`. It matches every chord that has all of these symbols,
// whatever else it has. With no symbols it matches any chord, even the empty one.
pub fn Chord.open(symbols: [S]) -> Chord<S> {
  claim result.symbols == Chord(symbols).symbols and result.is_open

  Chord { ..Chord(symbols), is_open: true }
}

fn Chord.accepts(self, chord: Chord<S>) -> Bool {
  claim result == @matches(chord)

  if @is_open { chord.has_all_of(self) } else { self == chord }
}

// Both lists are in order of rank, so one pass will do. It doesn't ask for the ranks, since a
// Text's is a copy.
fn Chord.has_all_of(self, other: Chord<S>) -> Bool {
  claim result == every symbol in other.symbols { @symbols.has(symbol) }

  var found: Size = 0
  for at, symbol in @symbols {
    invariant every earlier in 0..found { @symbols.has(other.symbols[earlier]) }
    invariant found == other.symbols.size
      or every passed in 0..at { @symbols[passed] != other.symbols[found] }

    if found == other.symbols.size { break }
    if symbol == other.symbols[found] { found += 1 }
  }

  found == other.symbols.size
}

// Whether this step matches the chord. An open `chord` stands for its symbols and a spare one that
// no step lists, so a step matches it just when it matches every chord that `chord` does.
pub spec fn Chord.matches(self, chord: Chord<S>) -> Bool {
  if @is_open {
    every symbol in @symbols { chord.symbols.has(symbol) }
  } else {
    self == chord
  }
}
