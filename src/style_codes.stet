// What the codes of a style sequence (SGR) mean to the terminal in the proofs. None of it is built.

import ./style { Color, Style, plain }

// Returns the pen after one sequence, or none if a terminal might not understand it. Some only read
// 16 codes.
pub spec fn styled(pen: Style?, codes: [Int]) -> Style? {
  if codes.is_empty() { return plain }
  reader = read_codes(try pen, codes)
  if reader.wants is :code and codes.size <= 16 { reader.pen } else { none }
}

// A color takes up to five codes. `layer` is the 38 or 48 that began the latest one.
pub spec data Reader { pen: Style, wants: Wanted = :code, layer: Int = 38 }

pub spec type Wanted = code | color_kind | index | red | green(u8) | blue(u8, u8) | nothing

pub spec fn read_codes(pen: Style, codes: [Int]) -> Reader {
  last = codes.last() else return Reader { pen }
  read_codes(pen, codes[..codes.size - 1]).read(last)
}

pub spec fn Reader.read(self, code: Int) -> Reader {
  refused = Reader { ..self, wants: :nothing }
  if not (0 <= code <= 255) { return refused }
  match @wants {
    :code if code == 38 or code == 48 => Reader { ..self, wants: :color_kind, layer: code }
    :code => if with_code(@pen, u8(code)) is some(pen) { Reader { pen } } else { refused }
    :color_kind if code == 5 => Reader { ..self, wants: :index }
    :color_kind if code == 2 => Reader { ..self, wants: :red }
    :index => @with_color(:indexed(u8(code)))
    :red => Reader { ..self, wants: :green(u8(code)) }
    :green(red) => Reader { ..self, wants: :blue(red, u8(code)) }
    :blue(red, green) => @with_color(:rgb(red, green, u8(code)))
    else => refused
  }
}

spec fn Reader.with_color(self, color: Color) -> Reader {
  Reader {
    pen: if @layer == 38 {
      Style { ..@pen, foreground: color }
    } else {
      Style { ..@pen, background: color }
    },
  }
}

spec fn with_code(pen: Style, code: u8) -> Style? {
  match code {
    0 => plain
    1 => Style { ..pen, bold: true }
    2 => Style { ..pen, dim: true }
    22 => Style { ..pen, bold: false, dim: false }
    3 | 23 => Style { ..pen, italic: code == 3 }
    4 | 24 => Style { ..pen, underline: code == 4 }
    7 | 27 => Style { ..pen, inverse: code == 7 }
    9 | 29 => Style { ..pen, strikethrough: code == 9 }
    30..=37 => Style { ..pen, foreground: :indexed(u8(code - 30)) }
    39 => Style { ..pen, foreground: :default }
    40..=47 => Style { ..pen, background: :indexed(u8(code - 40)) }
    49 => Style { ..pen, background: :default }
    90..=97 => Style { ..pen, foreground: :indexed(u8(code - 82)) }
    100..=107 => Style { ..pen, background: :indexed(u8(code - 92)) }
    else => none
  }
}
