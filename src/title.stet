// The text that a window's title can hold.

// Returns true if nothing in the text can end the sequence that it's sent in, or be obeyed.
pub spec fn is_title(text: Str) -> Bool {
  every c in text.char_list() { Int(c) >= 0x20 and not (0x7f <= Int(c) <= 0x9f) }
}

// Replaces each control character with U+FFFD, and keeps all the others.
pub fn title_of(text: Str) -> Text {
  claim is_title(result)
  claim if is_title(text) { result == text }

  var title = ""
  for c in text.chars {
    title.push_char(if c is '\0'..='\u{1f}' | '\u{7f}'..='\u{9f}' { '\u{fffd}' } else { c })
  }

  title
}
