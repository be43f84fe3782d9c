// Times updates of large grids, and checks that moves are found whatever their shape.

import clock { Clock }
import random
import screendiff { Grid, Options, Screen, Style, redraw }

// Each row is filled with words and colors that depend only on its line number.
fn page(width: Size, lines: [Int]) -> Grid {
  var frame = Grid.new(width, lines.size)
  for y, line in lines {
    var rng = random.new(u64(line))
    for x in 0..width by 8 {
      word = if rng.below(8) == 0 { "漢字{rng.below(1000)}" } else { "w{rng.below(1_000_000)}" }
      frame.write(x, y, word, Style { foreground: :indexed(u8(rng.below(8))) })
    }
  }

  frame
}

// Returns the size of the update.
fn timed_update(name: Str, before: Grid, after: Grid, options: Options = Options {}) -> Int {
  var screen = Screen.new(options)
  _ = screen.update(before)
  start = Clock.monotonic()
  size = screen.update(after).size
  Console.print("  {name}: {size} bytes in {Clock.monotonic() - start}")
  size
}

fn finds_scroll(width: Size, height: Size) -> Bool {
  var lines = List.filled_by(height, y => y), rng = random.new(1)
  start = Clock.monotonic()
  before = page(width, lines)
  painting = Clock.monotonic() - start
  full_size = redraw(before).size
  Console.print("{width} x {height}: painted in {painting}, and a redraw is {full_size} bytes")

  var typed = copy before
  typed.write(width / 2, height / 2, "!")
  rng.shuffle(edit lines)
  _ = timed_update("unchanged", before, before)
  _ = timed_update("one cell", before, typed)
  _ = timed_update("shuffled", before, page(width, lines))
  _ = timed_update("all new", before, page(width, List.filled_by(height, y => height + y)))
  scroll_size = timed_update("scrolled", before, page(width, List.filled_by(height, y => y + 1)))
  scroll_size < 2 * full_size / height + 20
}

// Scrolls pages that have only a few kinds of line, and leaves the new rows blank.
fn finds_scrolls_of_alike_rows(width: Size, height: Size) -> Bool {
  var rng = random.new(1)
  orders = [
    ("at random", List.filled_by(2 * height, _ => rng.below(2))),
    ("by parity", List.filled_by(2 * height, y => y.to_radix(2, 1).count("1") % 2)),
    ("in a cycle", List.filled_by(2 * height, y => y % 5)),
    ("nearly all one", List.filled_by(2 * height, y => Int(y == height / 2))),
  ]

  orders.all(((order, lines)) => {
    before = page(width, lines[..height])
    _ = timed_update("alike {order}, next page", before, page(width, lines[height..]))
    [1, height / 3].all(distance => {
      var after = page(width, lines[distance..height + distance])
      after.fill(0, height - distance, width, distance)
      timed_update("alike {order}, up {distance}", before, after) <= 20
    })
  })
}

// Every third row is removed, so each pair of the others moves by a distance of its own.
fn finds_scrolls_of_filtered_rows(width: Size, height: Size) -> Bool {
  lines = List.filled_by(height, y => y)
  kept = lines.filter(line => line % 3 != 2)
  var after = page(width, kept + lines[kept.size..])
  after.fill(0, kept.size, width, height)
  timed_update("filtered", page(width, lines), after) <= 7 * (height - kept.size) + 20
}

// The left half of each row starts at a line and a column of its own, and so does the right half.
fn two_panes(width: Size, height: Size, left: (Int, Int), right: (Int, Int)) -> Grid {
  var frame = Grid.new(width, height)
  for pane, (first, indent) in [left, right] {
    text = page(width / 2 + indent, List.filled_by(height, y => first + y))
    for y in 0..height {
      for x, cell in text.cells(y)[indent..] {
        if cell.width > 0 {
          frame.write(pane * width / 2 + x, y, cell.text(), cell.style)
        }
      }
    }
  }

  frame
}

fn finds_slides_and_panes(width: Size, height: Size) -> Bool {
  margins = Options { has_left_right_margins: true }
  far = 4 * height
  before = two_panes(width, height, (height, 0), (far, 0))
  row_size = redraw(before).size / height
  _ = timed_update(
    "all new, with margins",
    before,
    two_panes(width, height, (2 * far, 0), (3 * far, 0)),
    margins,
  )

  // Each row has at most one slide and one new word.
  slid = two_panes(width, height, (height, 0), (far, 2))
  scrolled = two_panes(width, height, (height + 1, 0), (far - 1, 0))
  timed_update("slid", before, slid) <= 40 * height
    and timed_update("slid, with margins", before, slid, margins) <= 40 * height
    and timed_update("two panes", before, scrolled, margins) <= 2 * row_size + 100
}

fn sends_long_title() -> Bool {
  before = page(240, List.filled_by(70, y => y))
  var after = copy before
  title = "東京; a.txt ".repeat(1_000_000)
  start = Clock.monotonic()
  after.set_title(title)
  Console.print("A title of {title.size} bytes: set in {Clock.monotonic() - start}")

  var typed = copy after
  typed.write(0, 0, "!")
  timed_update("new title", before, after) == title.size + 5
    and timed_update("same title", after, typed) <= 20
}

fn main() -> u8 {
  // A terminal reports each of its dimensions in 16 bits.
  for (width, height) in [(80, 24), (240, 70), (1000, 500), (65_535, 8), (16, 65_535)] {
    if not finds_scroll(width, height) {
      Console.print("The scroll took more bytes than two rows would.")
      return 1
    }

    if not finds_scrolls_of_alike_rows(width, height) {
      Console.print("The scroll took more bytes than two shifts would.")
      return 1
    }

    if not finds_scrolls_of_filtered_rows(width, height) {
      Console.print("Filtering took more bytes than a shift for each row would.")
      return 1
    }

    if not finds_slides_and_panes(width, height) {
      Console.print("The text that moved was written again.")
      return 1
    }
  }

  if not sends_long_title() {
    Console.print("The title wasn't sent whole, and just once.")
    return 1
  }

  0
}
