// Helpers that make frames and check updates.

import screendiff { Grid, Options, diff, redraw }
import ./emulator { Drawings, Emulator }
import ./titled_frames { titled }

pub fn frame_of(width: Int, lines: [Str]) -> Grid {
  var frame = Grid.new(width, lines.size)
  for y, line in lines { frame.write(0, y, line) }
  frame
}

// Checks an update with erasing in color on and off, and returns its larger size.
pub fn checked_size(before: Grid, after: Grid, has_left_right_margins: Bool = false) -> Int {
  sizes = [false, true].map(erases_in_color => {
    checked_diff(before, after, Options { erases_in_color, has_left_right_margins }).size
  })

  max(sizes[0], sizes[1])
}

// Checks an update against the rules, on a terminal that starts out showing exactly `before`, and
// returns it with ^ for each escape.
pub fn checked_diff(
  before: Grid,
  after: Grid,
  options: Options = Options {},
  drawings: Drawings = Map(),
  joins_emoji: Bool = true,
) -> Text {
  output = diff(before, after, options)
  var terminal = Emulator { ..Emulator.showing(before), options, drawings, joins_emoji }
  terminal.feed(output)
  terminal.expect_frame(after)
  expect output.size <= redraw(after, options).size

  // Removing the title is the one change that sends nothing.
  expect output.is_empty() == (before == after or titled(before, none) == after)
  output.replace("\u{1b}", "^")
}
