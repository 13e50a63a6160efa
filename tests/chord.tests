// A chord is a set of symbols in order of rank, and prints by itself with no quotes.
import chords { Chord, Dispatcher, Symbol }
import sim
import tasks

type Button = down | forward | punch

Button is Symbol {
  fn rank(self) -> Int { Int(self) }
}

test "two chords are equal just when they have the same symbols" (
  a: List<Button>,
  b: List<Button>,
) {
  expect (Chord(a) == Chord(b)) == (Set.of(a) == Set.of(b))
  expect Set.of(Chord(a).symbols) == Set.of(a)
}

test "a chord prints its symbols in order of rank" {
  expect "{Chord<Button>([:punch, :down, :punch])}" == "down+punch"
  expect "{Chord<Button>([])}" == "()"
}

test "an open step is a set too, which differs from the exact one and prints with dots" {
  step = Chord<Button>.open([:punch, :down, :punch])
  exact = Chord<Button>([:down, :punch])
  expect step.is_open and not exact.is_open
  expect step.symbols == exact.symbols and step != exact
  expect step == Chord<Button>.open([:down, :punch])
  expect "{step}" == "down+punch+..."
  expect "{Chord<Button>.open([])}" == "..."
}

test "a chord of three dots or a no-break space still prints as that text" {
  expect "{Chord<Text>(["..."])}" == "..."
  expect "{Chord<Text>(["\u{a0}"])}" == "\u{a0}"
}

test "numbers, characters and texts are symbols already" {
  expect Chord<Int>([3, -1, 3]).symbols == [-1, 3]
  expect Chord<u8>([3, 1]).symbols == [1, 3]
  expect Chord<u16>([3, 1]).symbols == [1, 3]
  expect Chord<u32>([3, 1]).symbols == [1, 3]
  expect Chord<Char>(['b', 'a']).symbols == ['a', 'b']
  expect Chord<Text>(["x", "ctrl"]).symbols == ["ctrl", "x"]
}

test "symbols that look alike, or share their low bits, don't tie" {
  expect Chord<Char>(['a', 'A']).symbols == ['A', 'a']
  expect Chord<Text>(["a", "A", ""]).symbols == ["", "A", "a"]
  expect Chord<u32>([0x1_0001, 1]).symbols == [1, 0x1_0001]
}

type Shift = left | right

Shift is Symbol {
  fn rank(self) -> Int { 0 }
}

test "a tie between ranks is caught" {
  sim.allow_panics(1)
  expect tasks.isolated(() => Chord<Shift>([:left, :right])) fails tasks.StopReport { .. }
}

type Tied = a | num

Tied is Symbol {
  fn rank(self) -> Int { 0 }
}

fn handed_back(symbols: [Tied]) -> List<List<Tied>> {
  var keys = Dispatcher<Tied, ()>([], 500ms, 5s, ignored: [:num]), chords = List<List<Tied>>()
  keys.feed(symbols, 0s, (output, edit _) => if output is :unused(chord) {
    chords.push(chord.symbols)
  })

  chords
}

test "a tie panics once both symbols are in a chord, even if one is ignored" {
  expect handed_back([:a]) == [[:a]]
  expect handed_back([:num]) == [[:num]]
  sim.allow_panics(1)
  expect tasks.isolated(() => handed_back([:a, :num])) fails tasks.StopReport { .. }
}

type Stick = neutral | sideways

Stick is Symbol {
  fn rank(self) -> F64 {
    if self is :neutral { 0.0 / 0.0 } else { 0.0 }
  }
}

test "a rank that's a NaN only panics beside another symbol" {
  expect Chord<Stick>([:neutral]).symbols == [:neutral]
  sim.allow_panics(1)
  expect tasks.isolated(() => Chord<Stick>([:neutral, :sideways])) fails tasks.StopReport { .. }
}
