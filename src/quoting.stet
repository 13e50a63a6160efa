part of chords

// How the report prints a symbol's own text. It's quoted if it wouldn't show, would act on a
// terminal, or could be mistaken for the report's own marks.
fn quoted_if_needed(take text: Text) -> Text {
  // It never shows as a blank or as a raw control character.
  claim result.size > 0 and result[0] != ' '
  claim is_all_visible(result)

  needs_quotes = text.is_empty()
    or text == "()"
    or text == "..."
    or text.chars.any(char => char is ' ' | '+' | '"' or is_invisible(char))
  if not needs_quotes {
    prove every char in text.char_list() { not is_invisible(char) }
    return text
  }

  var quoted = "\""
  for char in text.chars { quoted.add(escaped(char)) }
  quoted + "\""
}

fn escaped(char: Char) -> Text {
  claim is_all_visible(result)

  match char {
    '"' => `\"`
    '\\' => `\\`
    '\n' => `\n`
    '\r' => `\r`
    '\t' => `\t`
    else => if is_invisible(char) { "\\u\{{Int(char).hex(1)}\}" } else { "{char}" }
  }
}

fn is_invisible(char: Char) -> Bool { is_control(char) or is_blank(char) }

fn is_control(char: Char) -> Bool { char is '\u{0}'..='\u{1f}' | '\u{7f}'..='\u{9f}' }

// The owner's list of Unicode's other spaces, separators and marks with no width.
fn is_blank(char: Char) -> Bool {
  char is '\u{a0}' | '\u{1680}' | '\u{205f}' | '\u{3000}' | '\u{feff}'
    or char is '\u{2000}'..='\u{200f}' | '\u{2028}'..='\u{202f}'
}

spec fn is_all_visible(text: [u8]) -> Bool {
  every code in utf8_chars(text) {
    (0x20 <= code < 0x7f or code > 0xa0)
      and not (0x2000 <= code <= 0x200f or 0x2028 <= code <= 0x202f)
      and code != 0x1680
      and code != 0x205f
      and code != 0x3000
      and code != 0xfeff
  }
}
