// Makes pairs of colored frames at random, in which text moves while bars change length.

import random
import screendiff { Color, Grid, Options, Style }
import ../src/shift { Shift }
import ./by_hand { Case, KnownMoves, shifts_by_hand, slides_by_hand }
import ./lines { line }
import ./random_text { Area }

const backgrounds = [Color.default, :indexed(4), :indexed(234), :rgb(30, 30, 46)]
const foregrounds = [Color.default, :default, :indexed(2), :rgb(166, 227, 161)]

fn random_colors(edit rng: random.Rng, background: Color) -> Style {
  Style { foreground: foregrounds[rng.below(foregrounds.size)], background }
}

// Fills an area with bars, which all grow or shrink alike or each in its own way. They may have
// labels.
fn paint_bars(edit rng: random.Rng, edit before: Grid, edit after: Grid, area: Area, theme: Style) {
  (block, style) = match rng.below(4) {
    0 => (" ", Style { background: :indexed(2) })
    1 => ("|", random_colors(edit rng, theme.background))
    2 => ("█", random_colors(edit rng, theme.background))
    else => ("█", theme)
  }

  (room, growth, has_labels) = (area.right - area.left - 8, rng.below(7) - 3, rng.below(2) == 0)
  for y in area.top..area.bottom {
    length = rng.below(room)
    change = if growth == 0 { rng.below(9) - 4 } else { growth }
    before.write(area.left, y, block.repeat(length), style)
    after.write(area.left, y, block.repeat((length + change).clamp(0, room)), style)
    if has_labels {
      before.write(area.right - 7, y, "cpu {y}", theme)
      after.write(area.right - 7, y, "cpu {y}", theme)
    }
  }
}

// Bars change length while a pane scrolls or its rows slide. The bars are on any side of the pane.
pub fn dashboard_case(seed: u32, is_sideways: Bool, erases_in_color: Bool) -> Case {
  var rng = random.new(seed)
  (width, height) = (50 + rng.below(120), 8 + rng.below(40))
  theme = random_colors(edit rng, backgrounds[rng.below(backgrounds.size)])
  var before = Grid.new(width, height)
  before.fill(0, 0, width, height, Style { background: theme.background })
  if rng.below(2) == 0 { before.fill(0, 0, width, height, theme) }

  var after = copy before
  var moving = Area.of(before), bars = Area.of(before)
  (column, row) = (20 + rng.below(width - 40), 3 + rng.below(height - 6))
  match rng.below(4) {
    0 => (bars.right, moving.left) = (column, column)
    1 => (moving.right, bars.left) = (column, column)
    2 => (bars.bottom, moving.top) = (row, row)
    else => (moving.bottom, bars.top) = (row, row)
  }

  paint_bars(edit rng, edit before, edit after, bars, theme)

  (columns, rows) = (moving.right - moving.left, moving.bottom - moving.top)
  reach = if rng.below(2) == 0 { 2 } else if is_sideways { columns / 2 } else { rows - 1 }
  distance = (1 + rng.below(reach)) * (2 * rng.below(2) - 1)
  (right, down) = if is_sideways { (distance, 0) } else { (0, distance) }
  longest = 8 + rng.below(2 * columns)
  texts = List.filled_by(3 * rows, y => line(37 * y, 0, columns + longest - rng.below(longest / 2)))
  for y in 0..rows {
    before.write(
      moving.left,
      moving.top + y,
      texts[rows + y][columns / 2..].first_bytes(min(longest, columns)),
      theme,
    )
    after.write(
      moving.left,
      moving.top + y,
      texts[rows + y + down][columns / 2 + right..].first_bytes(
        min(longest - right, columns).clamp(0, columns)
      ),
      theme,
    )
  }

  options = Options {
    erases_in_color,
    has_left_right_margins: (not is_sideways and columns < width) or rng.below(4) == 0,
  }

  moves: KnownMoves = if is_sideways {
    own = slides_by_hand(moving.left, moving.right, distance, width)
    var slides = List<List<Shift>>.filled(height, [])
    for y in moving.top..moving.bottom { slides[y] = own }
    :slides(slides)
  } else if columns == width {
    :rows(shifts_by_hand(moving.top, moving.bottom, distance, height))
  } else {
    :panes([moving.scrolled_by(distance)])
  }

  Case { before, after, moves, options }
}
