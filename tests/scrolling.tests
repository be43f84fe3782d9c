import screendiff { Grid, Options, Style }
import ./frames { checked_diff, frame_of }
import ./random_moves { band_case }

// Each letter stands for a row that's filled with it, and a space for a blank row.
fn rows_of(letters: Str) -> Grid {
  var frame = Grid.new(30, letters.size)
  for y, letter in letters.char_list() { frame.write(0, y, "{letter}".repeat(25)) }
  frame
}

// Shows a row that's written in full as <x>.
fn scrolled(before: Str, after: Str) -> Text {
  var output = checked_diff(rows_of(before), rows_of(after))
  for letter in after.replace(" ", "").chars {
    output = output.replace("{letter}".repeat(25), "<{letter}>")
  }

  output
}

test scrolled {
  "abcdef", "bcdefx"     => "^[6H\n<x>"
  "abcdef", "xyabcd"     => "^[H^[2L<x>\r\n<y>"
  "habcds", "hbcdxs"     => "^[2H^[M\n\n\n^[L<x>"
  "habcds", "hxabcs"     => "^[5H^[M^[2H^[L<x>"
  "abcdef", "abdef "     => "^[3H^[M"
  "abcde ", "ab cde"     => "^[3H^[L"
  "aabbccdd", "abbccdde" => "^[8H\n<e>"
}

test "two regions scroll in opposite directions" {
  output = scrolled("habcd-efgis", "hbcdx-yefgs")
  expect output.count("<") == 2 and output.size < 50
}

test "every arrangement of a few rows is reached" {
  for number in 0..6.pow(4) {
    var letters = ""
    for place in 0..4 { letters.push("abcdx "[number / 6.pow(place) % 6]) }
    _ = checked_diff(rows_of("abcd"), rows_of(letters))
  }
}

// A pane of text between a sidebar and a scroll bar, which shows the lines from `top` on.
fn editor(top: Int) -> Grid {
  var frame = Grid.new(80, 24)
  for y in 0..24 {
    line = top + y
    frame.write(0, y, if y < 3 { "file{y}.txt" } else { "" })
    frame.write(10, y, "│{(line * 7919 % 10007).to_radix(7, 5).repeat(8 + line % 5)}")
    frame.write(79, y, if y == top / 2 { "█" } else { "░" })
  }

  frame
}

test "a pane scrolls beside a sidebar and a scroll bar" {
  after = editor(each(9, 11))
  expect checked_diff(editor(10), after).size < screendiff.redraw(after).size / 8
}

// Returns lines of a log that has only two kinds, in an order that never settles into a cycle.
fn log_lines(first: Int, count: Int) -> List<Str> {
  List.filled_by(count, y => {
    if (first + y).to_radix(2, 1).count("1") % 2 == 0 {
      "GET /health 200 ok from the load balancer"[..]
    } else {
      "POST /api/orders 201 created by the web shop"[..]
    }
  })
}

test "a log of repeating lines is scrolled" {
  (from, to) = each((0, 3), (3, 0))
  before = frame_of(80, log_lines(from, 48))
  expect checked_diff(before, frame_of(80, log_lines(to, 48))).size <= 170
}

fn log_page(first: Int) -> Grid {
  var frame = Grid.new(80, 48)
  frame.write(0, 0, "Requests")
  for y, line in log_lines(first, 46) { frame.write(0, 1 + y, line) }
  frame.write(0, 47, "line {first}")
  frame
}

test "a log of repeating lines is scrolled between a title and a status line that changes" {
  expect checked_diff(log_page(0), log_page(3)).size <= 190
}

test "two panes of repeating lines scroll by different distances" {
  before = frame_of(80, log_lines(0, 30) + ["----"] + log_lines(105, 30))
  after = frame_of(80, log_lines(3, 30) + ["----"] + log_lines(100, 30))

  // Eight rows are new.
  expect checked_diff(before, after).size <= 8 * 46 + 40
}

fn short_lines_on_blue(first: Int) -> Grid {
  blue = Style { background: :indexed(4) }
  var frame = Grid.new(80, 48)
  frame.fill(0, 0, 80, 48, blue)
  for y, line in log_lines(first, 48) { frame.write(0, y, line[..16], blue) }
  frame
}

test "a scroll is worth it when the new rows are filled by erasing in color" {
  options = Options { erases_in_color: true }

  // Seven rows are new.
  expect checked_diff(short_lines_on_blue(0), short_lines_on_blue(7), options).size <= 7 * 21 + 30
}

test "a band that moved is scrolled, however far it went and however alike its rows are" (
  seed: u32,
  has_status: Bool,
  options: Options,
) {
  expect band_case(seed, has_status, options).sizes().are_close()
}
