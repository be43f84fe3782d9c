// Says which characters have a width that depends on how old the terminal is.

import unicode
import ./unicode_14

// Returns true if a terminal may give the character no columns, one or two. That's so unless
// Unicode 14.0 had it, at the width that it has now.
pub fn is_unsettled(c: Char) -> Bool {
  if Int(c) < basic_plane.size { basic_plane[Int(c)] } else { look_up(c) }
}

// The answers for the commonest characters, since a search for every cell slows an update down.
const basic_plane =
  List<Bool>.filled_by(0x1_0000, code => Char.of(u32(code)) is some(c) and look_up(c))

fn look_up(c: Char) -> Bool {
  if c is '\u{3248}'..='\u{324f}' { return true }  // These are narrow, but glibc makes them wide.
  edges = match unicode.char_width(c) {
    0 => unicode_14.zero_width
    1 => unicode_14.narrow
    else => unicode_14.wide
  }

  edges.partition_point(edge => edge <= Int(c)) % 2 == 0
}
