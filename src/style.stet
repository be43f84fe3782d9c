// Colors and attributes, and the shortest sequence (SGR) that changes from one style to another.

import ./style_codes { Reader, read_codes, styled }
import ./terminal { spelling }

// `indexed` is one of the terminal's 256 colors, of which the first 16 are its theme's.
pub type Color = default | indexed(u8) | rgb(u8, u8, u8)

// With these attributes a change needs at most `max_codes` codes. With another, it might have to be
// split in two.
pub data Style {
  foreground: Color = :default,
  background: Color = :default,
  bold: Bool = false,
  dim: Bool = false,
  italic: Bool = false,
  underline: Bool = false,
  inverse: Bool = false,
  strikethrough: Bool = false,
}

pub const plain = Style {}

const reset = "\u{1b}[m"

// Returns the number of bytes that `write_change` adds.
pub fn change_size(from: Style, to: Style) -> Int {
  if from == to { return 0 }
  if to == plain { return reset.size }
  "\u{1b}[".size + shortest_codes(from, to).byte_count
}

// Adds a sequence that changes the pen, if one is needed. Returns its codes, for the proofs.
pub fn write_change(edit out: Text, from: Style, to: Style) -> ProofOnly<List<Int>> {
  claim if from != to { out == old out + spelling(:sequence(result, 'm')) }
  claim if from != to { styled(from, result) == to }

  if from == to { return proof_only([]) }
  if to == plain {
    out.add(reset)
    return proof_only([])
  }

  codes = shortest_codes(from, to)
  out.add("\u{1b}[")
  for at in 0..codes.size {
    if at > 0 { out.push(';') }
    out.add_int(codes.items[at])
  }

  out.push('m')
  proof_only(codes.list())
}

// Some terminals read no more than this from one sequence.
const max_codes = 16

// The codes of one sequence. Each is counted in `byte_count` with the `;` or `m` that follows it.
type Codes { items: [u8; 17] = [0; 17], size: Size = 0, byte_count: Size = 0 }
  where size <= 17, byte_count <= 4 * size

spec fn Codes.list(self) -> [Int] { @items[..@size].map(code => Int(code)) }

// Either changes what differs, or resets everything and sets what's needed, whichever is shorter.
fn shortest_codes(from: Style, to: Style) -> Codes {
  claim result.size <= max_codes, read_codes(from, result.list()) == Reader { pen: to }

  var direct = Codes {}, after_reset = Codes {}
  direct.add_change(from, to, proof_only(from))
  if not turns_anything_off(from, to) { return direct }

  after_reset.add(0)
  after_reset.add_change(plain, to, proof_only(from))
  resets = after_reset.byte_count < direct.byte_count and after_reset.size <= max_codes
  if resets { after_reset } else { direct }
}

// If nothing is turned off, the codes after a reset include all those of a direct change.
fn turns_anything_off(from: Style, to: Style) -> Bool {
  kept = Style {
    foreground: if to.foreground is :default { from.foreground } else { to.foreground },
    background: if to.background is :default { from.background } else { to.background },
    bold: from.bold or to.bold,
    dim: from.dim or to.dim,
    italic: from.italic or to.italic,
    underline: from.underline or to.underline,
    inverse: from.inverse or to.inverse,
    strikethrough: from.strikethrough or to.strikethrough,
  }

  kept != to
}

// `start` is the pen before the codes that are already there.
fn Codes.add_change(edit self, from: Style, to: Style, start: ProofOnly<Style>) {
  require @size <= 1
  proved require read_codes(start, @list()) == Reader { pen: from }
  claim @size <= old @size + max_codes, read_codes(start, @list()) == Reader { pen: to }

  // One code turns off both bold and dim, so one that should stay has to be set again.
  clears_weight = (from.bold and not to.bold) or (from.dim and not to.dim)
  if clears_weight { @add(22) }
  if to.bold and (clears_weight or not from.bold) { @add(1) }
  if to.dim and (clears_weight or not from.dim) { @add(2) }
  spec var pen = Style { ..from, bold: to.bold, dim: to.dim }
  prove read_codes(start, @list()) == Reader { pen }, @size <= old @size + 2

  if from.italic != to.italic {
    @add(if to.italic { 3 } else { 23 })
  }

  if from.underline != to.underline {
    @add(if to.underline { 4 } else { 24 })
  }

  spec pen = Style { ..pen, italic: to.italic, underline: to.underline }
  prove read_codes(start, @list()) == Reader { pen }

  if from.inverse != to.inverse {
    @add(if to.inverse { 7 } else { 27 })
  }

  if from.strikethrough != to.strikethrough {
    @add(if to.strikethrough { 9 } else { 29 })
  }

  spec pen = Style { ..pen, inverse: to.inverse, strikethrough: to.strikethrough }
  prove read_codes(start, @list()) == Reader { pen }

  if from.foreground != to.foreground { @add_color(to.foreground, 30, start) }
  if from.background != to.background { @add_color(to.background, 40, start) }
}

// `black` is the first code of the foreground's or the background's range.
fn Codes.add_color(edit self, color: Color, black: u8, start: ProofOnly<Style>) {
  spec pen = read_codes(start, (old self).list()).pen
  require black == 30 or black == 40, @size <= 12
  proved require read_codes(start, @list()) == Reader { pen }
  claim @size <= old @size + 5
  claim read_codes(start, @list()) == Reader {
    pen: if black == 30 {
      Style { ..pen, foreground: color }
    } else {
      Style { ..pen, background: color }
    },
  }

  match color {
    :default => @add(black + 9)
    :indexed(n) if n < 8 => @add(black + n)
    :indexed(n) if n < 16 => @add(black + 60 + (n - 8))
    :indexed(n) => for code in [black + 8, 5, n] { @add(code) }
    :rgb(red, green, blue) => for code in [black + 8, 2, red, green, blue] { @add(code) }
  }
}

fn Codes.add(edit self, code: u8) {
  require @size < 17
  claim @size == old @size + 1
  claim every pen: Style {
    read_codes(pen, @list()) == read_codes(pen, (old self).list()).read(code)
  }

  @items[@size] = code
  @size += 1
  @byte_count += if code < 10 { 2 } else if code < 100 { 3 } else { 4 }
}
