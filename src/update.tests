import random
import ./style { Style }
import ../tests/random_frames { scroll }

data Line { text: Text, style: Style = Style {}, fill: Style = Style {} }

const blue = Style { background: :indexed(4) }

// Some differ only in an attribute, an accent or their last few columns.
const lines = [
  Line { text: "GET /health 200 ok" },
  Line { text: "POST /api/orders 201 created" },
  Line { text: "GET /health 200 ok", style: Style { bold: true } },
  Line { text: "GE\u{301}T /he\u{301}a\u{301}lth 200 o\u{301}k" },
  Line { text: "GET /health 200 ok, but slow" },
  Line { text: "" },
  Line { text: "ok", style: blue, fill: blue },
  Line { text: "GET                        ok", style: blue, fill: blue },
  Line { text: "-" },
  Line { text: "👍🏽 ☰☰☰ 漢字" },
]

fn paint_line(edit frame: Grid, y: Int, line: Line) {
  frame.fill(0, y, frame.width, 1, line.fill)
  frame.write(0, y, line.text, line.style)
}

// Returns a few kinds of line, at random, in a cycle, in long runs, or nearly all the same.
fn alike_lines(edit rng: random.Rng, count: Int) -> List<Line> {
  kinds = List.filled_by(1 + rng.below(4), _ => lines[rng.below(lines.size)])
  order = rng.below(4)
  run = 1 + rng.below(9)
  List.filled_by(count, y => {
    kind = match order {
      0 => rng.below(kinds.size)
      1 => y % kinds.size
      2 => y / run % kinds.size
      else => if rng.below(10) == 0 { rng.below(kinds.size) } else { 0 }
    }

    kinds[kind]
  })
}

// Returns the plainest shifts that move the rows in top..bottom up by a distance, or down.
fn by_hand(top: Size, bottom: Size, distance: Int, height: Size) -> List<Shift> {
  count = distance.abs()
  (leaving, entering) = if distance > 0 { (top, bottom - count) } else { (bottom - count, top) }
  [
    Shift { kind: :delete, at: leaving, count },
    Shift { kind: :insert, at: entering, count },
  ].filter(shift => shift.at + count < height)
}

test "a band that moved is scrolled, however far it went and however alike its rows are" (
  seed: u32,
  has_status: Bool,
  options: Options,
) {
  var rng = random.new(seed)
  height = 4 + rng.below(80)
  log = alike_lines(edit rng, 2 * height)
  var before = Grid.new(30, height)
  for y in 0..height { paint_line(edit before, y, log[y]) }

  // The rows that the band leaves are blank, or have more of the log, or are new.
  top = rng.below(height - 2)
  bottom = top + 2 + rng.below(height - top - 1 - Int(has_status))
  count = 1 + rng.below(if rng.below(2) == 0 { bottom - top - 1 } else { min(bottom - top - 1, 5) })
  distance = if rng.below(2) == 0 { count } else { -count }
  var after = copy before
  scroll(edit after, top, bottom, distance)
  filling = rng.below(3)
  for at in 0..count {
    y = at + if distance > 0 { bottom - count } else { top }
    if filling == 1 { paint_line(edit after, y, log[bottom + at]) }
    if filling == 2 {
      paint_line(edit after, y, Line { text: "new line {rng.below(1000)}" })
    }
  }

  if has_status {
    paint_line(edit after, height - 1, Line { text: "line {distance}" })
  }

  by_scrolling = patch(before, after, by_hand(top, bottom, distance, height), options)

  // A plan is chosen by estimates, which may be out by two shifts and a little for each row
  // written.
  expect diff(before, after, options).size <= by_scrolling.size + 16 + by_scrolling.size / 8
}
