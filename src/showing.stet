// What it means for the terminal in the proofs to show a frame. None of this is built.

import ./cell { Cell }
import ./grid { Grid }
import ./options { Options }
import ./style { plain }
import ./terminal {
  Margins, Script, Terminal, all_garblings, no_margins, spelled, spot_of, unknown_rows,
}

// Returns true if the output shows the frame on any terminal of its size.
pub spec fn redraws(output: [u8], frame: Grid, options: Options) -> Bool {
  draws(used_terminal(frame, options), output, frame)
}

// Returns true if the output shows `after` on a terminal that was showing `before`.
pub spec fn turns(before: Grid, output: [u8], after: Grid, options: Options) -> Bool {
  draws(showing(before, options), output, after) or redraws(output, after, options)
}

pub spec fn has_cells(frame: Grid) -> Bool { frame.width > 0 and frame.height() > 0 }

// Returns true if the output leaves the terminal showing the frame. If that has no title, the
// terminal's is left as it was.
pub spec fn draws(start: Terminal, output: [u8], frame: Grid) -> Bool {
  any end: Terminal {
    start.is_turned_into(output, end)
      and shows(end, frame)
      and (frame.title is not none or end.title == start.title)
  }
}

// Every character is whole and in its place, and the terminal is ready for the next update.
pub spec fn shows(terminal: Terminal, frame: Grid) -> Bool {
  if terminal.width != frame.width or terminal.rows != spots_of_frame(frame) { return false }
  if terminal.pen != plain or terminal.wraps != true or not terminal.is_ready() { return false }

  if terminal.garblings != all_garblings(false) { return false }
  if frame.title is not none and terminal.title != frame.title { return false }
  cursor = frame.cursor else return terminal.is_cursor_shown == false
  terminal.is_cursor_shown == true and terminal.x == cursor.x and terminal.y == cursor.y
}

// A terminal of which nothing is known, except that it shows the frame.
pub spec fn showing(frame: Grid, options: Options) -> Terminal {
  claim shows(result, frame)

  Terminal {
    width: frame.width,
    rows: spots_of_frame(frame),
    x: frame.cursor?.x,
    y: frame.cursor?.y,
    pen: plain,
    is_cursor_shown: frame.cursor is not none,
    wraps: true,
    margins: no_margins(),
    garblings: all_garblings(false),
    reading: :between_commands,
    title: frame.title,
    options,
  }
}

// A terminal of which nothing is known, except that it's as large as the frame.
pub spec fn used_terminal(frame: Grid, options: Options) -> Terminal {
  Terminal {
    width: frame.width,
    rows: unknown_rows(frame.width, frame.height()),
    x: none,
    y: none,
    pen: none,
    is_cursor_shown: none,
    wraps: none,
    margins: if options.has_left_right_margins {
      Margins { rows: :unknown, columns: :unknown, is_mode_on: none }
    } else {
      Margins { ..no_margins(), rows: :unknown }
    },
    garblings: all_garblings(true),
    reading: :anywhere,
    title: none,
    options,
  }
}

pub spec fn spots_of_frame(frame: Grid) -> List<List<Cell?>> {
  opaque

  claim result.size == frame.height()
  claim every y in 0..result.size { result[y] == spots_of(frame.cells(y)) }

  range_list(0, frame.height()).map(y => spots_of(frame.cells(y)))
}

pub spec fn spots_of(cells: [Cell]) -> List<Cell?> {
  opaque

  claim result.size == cells.size,
    every x in 0..cells.size { result[x] == spot_of(cells[x], x, cells.size) }

  range_list(0, cells.size).map(x => spot_of(cells[x], x, cells.size))
}

// Sending nothing is right just when the terminal shows the frame already.
pub proof fn nothing_changes_nothing(start: Terminal, frame: Grid) {
  claim draws(start, [], frame) == shows(start, frame)

  nothing = Script { commands: [] }
  prove spelled(nothing.commands) == [] and start.run(nothing.commands) == start

  // Every command takes some bytes, so no other script is spelled by none.
  prove every script: Script {
    if spelled(script.commands) == [] { script.commands.is_empty() }
  }
}
