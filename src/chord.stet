part of chords

// What a chord is made of, such as a key or a button. Its rank puts a chord's symbols in order, and
// different symbols must have different ranks. For a variant whose cases hold nothing, write
// `Button is Symbol { fn rank(self) -> Int { Int(self) } }`.
pub trait Symbol: Key + Copy + Owned {
  type Rank: Ordered
  rank(self) -> Self.Rank uses nothing
}

// Each of these is its own rank, so that no two different symbols tie.
pub Int is Symbol {
  fn rank(self) -> Int {
    claim result == self

    self
  }
}

pub u8 is Symbol {
  fn rank(self) -> u8 {
    claim result == self

    self
  }
}

pub u16 is Symbol {
  fn rank(self) -> u16 {
    claim result == self

    self
  }
}

pub u32 is Symbol {
  fn rank(self) -> u32 {
    claim result == self

    self
  }
}

pub Char is Symbol {
  fn rank(self) -> Char {
    claim result == self

    self
  }
}

pub Text is Symbol {
  fn rank(self) -> Text {
    claim result == self

    self
  }
}

// A set of symbols that arrive together as one step, in order of rank. It may be empty, as when a
// stick goes back to neutral.
pub type Chord<S: Symbol> { pub readonly symbols: List<S> }

Chord is Equal

Chord<S: Symbol + Shown> is Shown {
  fn text(self) -> Text { @text_with(symbol => "{symbol}") }
}

fn Chord.text_with(self, symbol_text: fn(S) -> Text) -> Text {
  if @symbols.is_empty() { "()" } else { @symbols.map(symbol_text).join("+") }
}

// The order of the symbols doesn't matter, and nor do repeats.
pub fn Chord.new(symbols: [S]) -> Chord<S> {
  claim every symbol: S { result.symbols.has(symbol) == symbols.has(symbol) }
  claim result.symbols.strictly_sorted((a, b) => a.rank() < b.rank())

  var ranked = symbols.sorted_by(symbol => symbol.rank())
  ranked.dedup()

  // With a tie, one set could make two different chords, and its binding would only fire at times.
  for at in 1..ranked.size {
    if not ranked[at - 1].rank() < ranked[at].rank() { panic("two symbols have the same rank") }
  }

  Chord { symbols: ranked }
}
