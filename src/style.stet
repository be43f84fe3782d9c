// Colors and attributes, and the shortest sequence (SGR) that changes from one style to another.

// `indexed` is one of the terminal's 256 colors, of which the first 16 are its theme's.
pub type Color = default | indexed(u8) | rgb(u8, u8, u8)

// With these attributes a change needs at most 16 codes, which is all that some terminals read from
// one sequence. With another, a change might have to be split in two.
pub data Style {
  foreground: Color = :default,
  background: Color = :default,
  bold: Bool = false,
  dim: Bool = false,
  italic: Bool = false,
  underline: Bool = false,
  inverse: Bool = false,
  strikethrough: Bool = false,
}

pub const plain = Style {}

const reset = "\u{1b}[m"

// Returns the number of bytes that `write_change` adds.
pub fn change_size(from: Style, to: Style) -> Int {
  if from == to { return 0 }
  if to == plain { return reset.size }
  "\u{1b}[".size + min(codes_size(from, to), codes_size_after_reset(to))
}

// Either changes what differs, or resets everything and sets what's needed, whichever is shorter.
pub fn write_change(edit out: Text, from: Style, to: Style) {
  if from == to { return }
  if to == plain {
    out.add(reset)
    return
  }

  resets = codes_size_after_reset(to) < codes_size(from, to)
  out.add(if resets { "\u{1b}[0;" } else { "\u{1b}[" })
  each_code(if resets { plain } else { from }, to, code => out.add("{code};"))
  _ = out.pop()
  out.push('m')
}

// Each code is counted with the `;` or `m` that follows it.
fn codes_size(from: Style, to: Style) -> Int {
  var size = 0
  each_code(from, to, code => {
    size += if code < 10 { 2 } else if code < 100 { 3 } else { 4 }
  })

  size
}

fn codes_size_after_reset(to: Style) -> Int { "0;".size + codes_size(plain, to) }

fn each_code(from: Style, to: Style, emit: fn(u8)) {
  // One code turns off both bold and dim, so one that should stay has to be set again.
  clears_weight = (from.bold and not to.bold) or (from.dim and not to.dim)
  if clears_weight { emit(22) }
  if to.bold and (clears_weight or not from.bold) { emit(1) }
  if to.dim and (clears_weight or not from.dim) { emit(2) }

  if from.italic != to.italic {
    emit(if to.italic { 3 } else { 23 })
  }

  if from.underline != to.underline {
    emit(if to.underline { 4 } else { 24 })
  }

  if from.inverse != to.inverse {
    emit(if to.inverse { 7 } else { 27 })
  }

  if from.strikethrough != to.strikethrough {
    emit(if to.strikethrough { 9 } else { 29 })
  }

  if from.foreground != to.foreground { each_color_code(to.foreground, 30, emit) }
  if from.background != to.background { each_color_code(to.background, 40, emit) }
}

// `black` is the first code of the foreground's or the background's range.
fn each_color_code(color: Color, black: u8, emit: fn(u8)) {
  require black <= 40

  match color {
    :default => emit(black + 9)
    :indexed(n) if n < 8 => emit(black + n)
    :indexed(n) if n < 16 => emit(black + 60 + (n - 8))
    :indexed(n) => for code in [black + 8, 5, n] { emit(code) }
    :rgb(red, green, blue) => for code in [black + 8, 2, red, green, blue] { emit(code) }
  }
}
