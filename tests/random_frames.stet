// Makes frames, and changes to them, for the tests.

import random
import screendiff { Color, Grid, Style }

// Most cells have one of a few styles, so that neighbors often match.
const styles = [
  Style {},
  Style { bold: true },
  Style { background: :indexed(4) },
  Style { background: :indexed(4), foreground: :rgb(250, 200, 0) },
  Style { inverse: true, underline: true },
]

const words: List<Text> = [
  "a",
  "b",
  " ",
  "     ",
  "word",
  "a longer phrase",
  "漢",
  "日本語",
  "e\u{301}",
  "─",
  "🙂",
  "कि",
  "बच्चों",
  "काः",
  "नमस्ते",
  "ক্ষেত্রে",
  "ကား",
  "\u{ad}",
  "\u{6dd}12",
  "❤\u{fe0f}",
  "👍🏽",
  "🏽",
  "🇳🇴",
  "🏴\u{e0067}\u{e0062}\u{e0073}\u{e0063}\u{e0074}\u{e007f}",
  "👨\u{200d}👩\u{200d}👧",
  "❤\u{fe0f}\u{200d}🔥",
  "☺\u{fe0e}",
  "☰",
  "㉈",
  "🩷",
  "🩷\u{fe0f}",
  "🩷\u{200d}🔥",
  "👨\u{200d}🩷",
  "🫷🏽",
  "e\u{301}\u{ece}",
  "\u{1171e}",
  "\u{1faff}",
]

// Those in the words whose width depends on the terminal.
pub const unsettled_chars = "☰㉈🩷🫷\u{ece}\u{1171e}\u{1faff}"

// Those in the words that take one column on some terminals, and none on others.
pub const slight_chars = "\u{ad}\u{6dd}\u{903}\u{93e}\u{93f}\u{94b}\u{102c}\u{1038}\u{e0062}\u{e0063}\u{e0067}\u{e0073}\u{e0074}\u{e007f}"

pub fn random_frame(edit rng: random.Rng, width: Int, height: Int) -> Grid {
  var frame = Grid.new(width, height)
  for y in 0..height { scribble(edit rng, edit frame, rng.below(width) - 1, y) }
  change(edit rng, edit frame)
  frame
}

// There are few, so that a frame often has the same one as the last.
pub fn random_title(edit rng: random.Rng) -> Text? {
  titles: List<Text> = ["", "Mail (3)", "\u{200f}שלום; 👨\u{200d}👩\u{200d}"]
  titles.get(rng.below(titles.size + 1))
}

// Makes a few of the changes that a program might make between two frames.
pub fn change(edit rng: random.Rng, edit frame: Grid) {
  for _ in 0..rng.below(5) {
    x = rng.below(frame.width + 1) - 1
    y = rng.below(frame.height())
    match rng.below(8) {
      0 => frame.show_cursor(x, y)
      1 => frame.hide_cursor()
      2 => frame.fill(x, y, rng.below(frame.width + 2), rng.below(4), random_style(edit rng))
      3 => frame.fill(0, y, frame.width, rng.below(frame.height() + 1))
      4 | 5 => scroll(edit frame, y, y + 1 + rng.below(frame.height() - y), rng.below(7) - 3)
      else => scribble(edit rng, edit frame, x, y)
    }
  }
}

// Moves the rows in top..bottom up by a distance, or down if it's negative.
pub fn scroll(edit frame: Grid, top: Int, bottom: Int, distance: Int) {
  before = copy frame
  frame.fill(0, top, frame.width, bottom - top)
  for y in max(top, top - distance)..min(bottom, bottom - distance) {
    for x, cell in before.cells(y + distance) { frame.write(x, y, cell.text(), cell.style) }
  }
}

// Returns a frame that's full of text, so that moving it pays. Few of its characters are guarded.
pub fn busy_frame(edit rng: random.Rng, width: Int, height: Int) -> Grid {
  var frame = Grid.new(width, height)
  for y in 0..height { write_busily(edit rng, edit frame, 0, width, y) }
  for _ in 0..rng.below(height) {
    frame.write(rng.below(width), rng.below(height), words[rng.below(words.size)])
  }

  frame
}

// Moves some runs and rectangles, and may make other changes too.
pub fn rearrange(edit rng: random.Rng, edit frame: Grid) {
  for _ in 0..=rng.below(3) {
    (left, right) = random_span(edit rng, frame.width)
    (top, bottom) = random_span(edit rng, frame.height())
    is_sideways = rng.below(2) == 0
    reach = if rng.below(3) > 0 { 3 } else if is_sideways { right - left } else { bottom - top }
    distance = (1 + rng.below(reach)) * (2 * rng.below(2) - 1)

    before = copy frame
    for y in top..bottom { write_busily(edit rng, edit frame, left, right, y) }
    (dx, dy) = if is_sideways { (distance, 0) } else { (0, distance) }
    for y in max(top, top - dy)..min(bottom, bottom - dy) {
      for x in max(left, left - dx)..min(right, right - dx) {
        cell = before.cells(y + dy)[x + dx]
        frame.write(x, y, cell.text(), cell.style)
      }
    }
  }

  if rng.below(3) == 0 { change(edit rng, edit frame) }
}

// It often reaches an edge.
fn random_span(edit rng: random.Rng, size: Int) -> (Int, Int) {
  start = if rng.below(3) == 0 { 0 } else { rng.below(size) / 2 }
  (start, if rng.below(3) == 0 { size } else { size - rng.below(size - start) / 2 })
}

fn write_busily(edit rng: random.Rng, edit frame: Grid, left: Int, right: Int, y: Int) {
  for x in left..right by 3 {
    word = match rng.below(8) {
      0 => "{["漢", "字", "🙂"][rng.below(3)]}e\u{301}"
      1 => ["a語", "   ", "─┬─"][rng.below(3)]
      else => rng.below(1000).zero_pad(3)
    }

    frame.write(min(x, right - 3), y, word, random_style(edit rng))
  }
}

fn scribble(edit rng: random.Rng, edit frame: Grid, x: Int, y: Int) {
  var text = ""
  for _ in 0..=rng.below(6) { text.add(words[rng.below(words.size)]) }
  frame.write(x, y, text, random_style(edit rng))
}

fn random_style(edit rng: random.Rng) -> Style {
  match rng.below(8) {
    0..=3 => Style {}
    4..=6 => styles[rng.below(styles.size)]
    else => any_style(edit rng)
  }
}

fn any_style(edit rng: random.Rng) -> Style {
  Style {
    foreground: any_color(edit rng),
    background: any_color(edit rng),
    bold: rng.below(2) == 0,
    dim: rng.below(2) == 0,
    italic: rng.below(2) == 0,
    underline: rng.below(2) == 0,
    inverse: rng.below(2) == 0,
    strikethrough: rng.below(2) == 0,
  }
}

fn any_color(edit rng: random.Rng) -> Color {
  match rng.below(6) {
    0 => :indexed(u8(rng.below(16)))
    1 => :indexed(u8(rng.below(256)))
    2 => :rgb(u8(rng.below(256)), u8(rng.below(256)), u8(rng.below(256)))
    else => :default
  }
}
