// How the report prints, and which symbols it quotes.
import chords { Chord, Dispatcher, Mode, Symbol, shadows }
import sim
import ./helpers { mode_of, report_lines }

// ## Whole lines

test "a shadow prints as a sentence" {
  found = shadows([mode_of("base", ["ctrl+x s"]), mode_of("cua", ["ctrl+x"])])
  expect "{found[0]}"
    == "ctrl+x s (base(ctrl+x s), in base) is hidden by ctrl+x (cua(ctrl+x), in cua)"
}

// The printed report for a mode named base, below one named top.
fn report_on<S: Symbol + Shown>(base: [List<List<S>>], top: [List<List<S>>]) -> List<Text> {
  var modes = [Mode<S, Text>("base"), Mode<S, Text>("top")]
  for steps in base { modes[0].bind(steps, "old") }
  for steps in top { modes[1].bind(steps, "new") }
  report_lines(modes)
}

test "a hidden space shows in the report, though its chord still prints as a space" {
  expect report_on<Char>([[[' '], ['f']]], [[[' ']]])
    == [`" " f (old, in base) is hidden by " " (new, in top)`]
  expect "{Chord<Char>([' '])}" == " "
}

test "control characters and a plus are quoted in the report, and a backslash isn't" {
  sequences: List<List<List<Char>>> = [[['\n']], [['\u{1b}']], [['\\']], [['+', 'a']]]
  expect report_on(sequences, sequences) == [
    `"\n" (old, in base) is hidden by "\n" (new, in top)`,
    `"\u{1b}" (old, in base) is hidden by "\u{1b}" (new, in top)`,
    `\ (old, in base) is hidden by \ (new, in top)`,
    `"+"+a (old, in base) is hidden by "+"+a (new, in top)`,
  ]
}

test "a text is quoted as a whole, and the empty chord isn't" {
  expect report_on<Text>([[["page up"], [], [`\"`]]], [[["page up"]]])
    == [`"page up" () "\\\"" (old, in base) is hidden by "page up" (new, in top)`]
}

type Key = named(Text) | page_up

Key is Symbol {
  fn rank(self) -> Text { "{self}" }
}

test "a symbol of the user's own type is quoted by its text, and a command or a name never is" {
  var mode = Mode<Key, Text>("my\tmode")
  mode.bind([[:page_up], [:named("a b")]], `say "hi"`)
  entry = `page_up "named(\"a b\")" (say "hi", in my` + "\tmode)"
  expect "{shadows([mode, mode])[0]}" == "{entry} is hidden by {entry}"
}

test "three dots as a symbol can't be mistaken for an open step" {
  var modes = [Mode<Text, Text>("base"), Mode<Text, Text>("top")]
  for step in [Chord<Text>(["..."]), Chord<Text>.open(["a", "+"]), Chord<Text>(["\u{a0}"])] {
    modes[0].bind_steps([step], "old")
    modes[1].bind_steps([step], "new")
  }

  expect report_lines(modes) == [
    `"..." (old, in base) is hidden by "..." (new, in top)`,
    `"+"+a+... (old, in base) is hidden by "+"+a+... (new, in top)`,
    `"\u{a0}" (old, in base) is hidden by "\u{a0}" (new, in top)`,
  ]

  var keys = Dispatcher<Text, Text>([], 500ms), texts = List<Text>()
  keys.feed(["\u{a0}"], 0s, (output, edit _) => if output is :unused(chord) {
    texts.push("{chord}")
  })

  expect texts == ["\u{a0}"]
}

// ## Which symbols are quoted

type Steps = List<Chord<Text>>

// How both halves of a report's line print these steps.
fn printed_steps(steps: Steps) -> Text {
  var mode = Mode<Text, Int>("m")
  mode.bind_steps(steps, 0)
  line = "{shadows([mode, mode])[0]}"
  text = line.first_bytes((line.size - " (0, in m) is hidden by  (0, in m)".size) / 2)
  expect line == "{text} (0, in m) is hidden by {text} (0, in m)"
  text
}

fn printed_symbol(symbol: Str) -> Text { printed_steps([Chord<Text>([symbol])]) }

test printed_symbol {
  ""             => `""`
  " (0, in m)"   => `" (0, in m)"`
  "()"           => `"()"`
  "\r\t\\"       => `"\r\t\\"`
  "\u{0}\u{1f}"  => `"\u{0}\u{1f}"`
  "\u{7f}\u{9f}" => `"\u{7f}\u{9f}"`
  "é \{'"        => `"é {'"`
  "..."          => `"..."`
  "\u{a0}"       => `"\u{a0}"`
  "a\u{2028}"    => `"a\u{2028}"`

  // Nothing else is quoted.
  `\n`           => `\n`
  "("            => "("
  "f()"          => "f()"
  "!~'é"         => "!~'é"
  ".."           => ".."
  "...."         => "...."
  "…"            => "…"
}

test "an open step's symbols are quoted in the report, but not when it prints by itself" {
  step = Chord<Text>.open(["page up", "+"])
  expect "{step}" == "++page up+..."
  expect printed_steps([step]) == `"+"+"page up"+...`
}

test "just the listed blanks are escaped, and their neighbors aren't" {
  blanks: List<(Int, Int)> = [
    (0xa0, 0xa0),
    (0x1680, 0x1680),
    (0x2000, 0x200f),
    (0x2028, 0x202f),
    (0x205f, 0x205f),
    (0x3000, 0x3000),
    (0xfeff, 0xfeff),
  ]

  for (first, last) in blanks {
    for code in first..=last {
      expect printed_symbol(text_of(code)) == "\"\\u\{{code.hex(1)}\}\""
    }

    expect printed_symbol(text_of(last + 1)) == text_of(last + 1)

    // The one before U+00A0 is a control character.
    if first != 0xa0 {
      expect printed_symbol(text_of(first - 1)) == text_of(first - 1)
    }
  }
}

fn text_of(code: Int) -> Text { "{Char.of(u32(code)) else panic("not a character")}" }

// ## Reading the report back
// Whatever the symbols are, a person can tell from the report which keys a binding has. So these
// tests read its text back, with none of the package's code.

// Splits at each separator that isn't inside quotes.
fn split_outside_quotes(text: Str, separator: Char) -> List<Text> {
  var parts: List<Text> = [""], is_quoted = false, is_escaped = false
  for char in text.chars {
    if char == separator and not is_quoted {
      parts.push("")
      continue
    }

    parts[parts.size - 1].push_char(char)
    if char == '"' and not is_escaped { is_quoted = not is_quoted }
    is_escaped = is_quoted and char == '\\' and not is_escaped
  }

  parts
}

fn read_symbol(text: Str) -> Text {
  expect not text.is_empty()
  if not text.contains("\"") { return text }

  var rest = text.strip_prefix("\"") else panic("a quote in the middle of a symbol")
  var symbol = ""
  while rest != "\"" {
    (char, size) = first_quoted_char(rest) else panic("can't read {text}")
    symbol.push_char(char)
    rest = rest[size..]
  }

  symbol
}

// The character that the text inside quotes starts with, and how many bytes spell it.
fn first_quoted_char(text: Str) -> (Char, Int)? {
  match text.char_list() {
    ['\\', 'n', ..] => ('\n', 2)
    ['\\', 'r', ..] => ('\r', 2)
    ['\\', 't', ..] => ('\t', 2)
    ['\\', '"', ..] => ('"', 2)
    ['\\', '\\', ..] => ('\\', 2)
    ['\\', 'u', '{', ..] => {
      digits = text[3..].cut('}').0
      (try Char.of(u32(try digits.parse_digits(16))), digits.size + 4)
    }
    [] | ['\\', ..] | ['"', ..] => none
    [char, ..] => (char, char.utf8_size())
  }
}

// A step's symbols, and whether it's open.
fn read_step(text: Str) -> (List<Text>, Bool) {
  if text == "()" { return ([], false) }
  var parts = split_outside_quotes(text, '+')
  is_open = parts[parts.size - 1] == "..."
  if is_open { _ = parts.pop() }
  (parts.map(read_symbol), is_open)
}

fn expect_readable(steps: Steps) {
  text = printed_steps(steps)
  for char in text.chars { expect 0x20 <= Int(char) < 0x7f or Int(char) > 0x9f }

  expect split_outside_quotes(text, ' ').map(read_step)
    == steps.map(step => (step.symbols, step.is_open))
}

// Pieces that could be mistaken for the report's own marks, or for an escape.
const pieces: List<Text> = [
  " ",
  "+",
  "\"",
  "\\",
  "()",
  "(",
  ")",
  "n",
  `u{1b}`,
  "é",
  "\n",
  "\r",
  "\t",
  "\u{0}",
  "\u{9b}",
  "\u{a0}",
  "\u{feff}",
  ".",
  "...",
]

fn random_symbol() -> Text {
  List.filled_by(Sim.below(4), _ => sim.one_of(pieces)).join("")
}

fn random_step() -> Chord<Text> {
  symbols = List.filled_by(Sim.below(4), _ => random_symbol())
  if Sim.below(2) == 0 { Chord(symbols) } else { Chord.open(symbols) }
}

test "any sequence of awkward symbols reads back from the report" (_seed: Int) {
  expect_readable(List.filled_by(1 + Sim.below(4), _ => random_step()))
}

test "any text reads back from the report" (symbol: Text) {
  expect_readable([Chord([symbol]), Chord.open([symbol])])
}

test "each of the first 256 characters reads back, alone or inside a word" {
  for code in 0..256 {
    char = Char(u8(code))
    expect_readable([Chord<Text>(["{char}"]), Chord<Text>(["a{char}b"])])
  }
}
