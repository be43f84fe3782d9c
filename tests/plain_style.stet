// Sets a style in the plainest way, for the tests to compare the package with.

import screendiff { Color, Style }

// Returns the codes that reset the pen and then set each part of the style.
pub fn style_codes(style: Style) -> Text {
  var codes = "0{color_codes(style.foreground, 30)}{color_codes(style.background, 40)}"
  for (is_on, code) in [
    (style.bold, 1),
    (style.dim, 2),
    (style.italic, 3),
    (style.underline, 4),
    (style.inverse, 7),
    (style.strikethrough, 9),
  ] {
    if is_on { codes.add(";{code}") }
  }

  codes
}

fn color_codes(color: Color, black: Int) -> Text {
  match color {
    :default => ""
    :indexed(n) if n < 8 => ";{black + n}"
    :indexed(n) if n < 16 => ";{black + 52 + n}"
    :indexed(n) => ";{black + 8};5;{n}"
    :rgb(red, green, blue) => ";{black + 8};2;{red};{green};{blue}"
  }
}
