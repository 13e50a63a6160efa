part of chords

// How the report prints a symbol's own text. It's quoted if it wouldn't show, would act on a
// terminal, or could be mistaken for the report's own marks.
fn quoted_if_needed(take text: Text) -> Text {
  // It never shows as a blank or as a raw control character.
  claim result.size > 0 and result[0] != ' '
  claim is_free_of_controls(result)

  needs_quotes = text.is_empty()
    or text == "()"
    or text.chars.any(char => char is ' ' | '+' | '"' or is_control(char))
  if not needs_quotes {
    prove every char in text.char_list() { not is_control(char) }
    return text
  }

  var quoted = "\""
  for char in text.chars { quoted.add(escaped(char)) }
  quoted + "\""
}

fn escaped(char: Char) -> Text {
  claim is_free_of_controls(result)

  match char {
    '"' => `\"`
    '\\' => `\\`
    '\n' => `\n`
    '\r' => `\r`
    '\t' => `\t`
    else => if is_control(char) { "\\u\{{Int(char).hex(1)}\}" } else { "{char}" }
  }
}

fn is_control(char: Char) -> Bool { char is '\u{0}'..='\u{1f}' | '\u{7f}'..='\u{9f}' }

spec fn is_free_of_controls(text: [u8]) -> Bool {
  every code in utf8_chars(text) { 0x20 <= code < 0x7f or code > 0x9f }
}
