import ./grid { Grid }
import ./options { Options }
import ./showing { used_terminal }

fn written(from: Cursor, x: Size, y: Size) -> Text {
  var out = Output.new(proof_only(used_terminal(Grid.new(0, 0), Options {})))
  move(edit out, from, Position { x, y })
  out.into_text().replace("\u{1b}", "^")
}

const middle = Cursor.at(Position { x: 50, y: 20 })

test written {
  :unknown, 0, 0      => "^[H"
  :unknown, 0, 4      => "^[5H"
  :unknown, 9, 4      => "^[5;10H"
  middle, 50, 20      => ""
  middle, 51, 20      => "^[C"
  middle, 48, 20      => "\u{8}\u{8}"
  middle, 45, 20      => "^[5D"
  middle, 3, 20       => "^[4G"
  middle, 0, 20       => "\r"
  middle, 0, 22       => "\r\n\n"
  middle, 4, 21       => "\r\n^[5G"
  middle, 50, 21      => "^[B"
  middle, 49, 15      => "\u{8}^[5A"
  middle, 10, 3       => "^[4;11H"
  :in_row(20), 0, 21  => "\r\n"
  :in_row(20), 78, 20 => "^[79G"
}

test "a route is as long as it's said to be" (from: Cursor, to: Position) {
  expect written(from, to.x, to.y).size == route(from, to).size()
}
