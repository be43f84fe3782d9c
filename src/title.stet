// The text that a window's title can hold.

// Returns true if nothing in the text can end the sequence that it's sent in, or be obeyed.
pub spec fn is_title(text: [u8]) -> Bool {
  every code in utf8_chars(text) { not is_control(code) }
}

spec fn is_control(code: Int) -> Bool { code < 0x20 or 0x7f <= code <= 0x9f }

// Replaces each control character with U+FFFD, and keeps all the others.
pub fn title_of(text: Str) -> Text {
  claim is_title(result)
  claim if is_title(text) { result == text }

  var title = ""
  for c in text.chars {
    invariant is_title(title), if is_title(text) { title + _rest == text and is_title(_rest) }

    title.push_char(if c is '\0'..='\u{1f}' | '\u{7f}'..='\u{9f}' { '\u{fffd}' } else { c })
  }

  title
}
