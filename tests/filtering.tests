// Lists that lose or gain rows, so that the rest move by many different distances.

import screendiff { Options }
import ./frames { checked_size }
import ./lines { files, line, list, without_every_third }
import ./random_moves { list_case }

fn first_lines(count: Int) -> List<Int> { List.filled_by(count, i => i) }

test "removing every third row scrolls the others, and so does putting them back" {
  has_margins = each(false, true)
  (all, some_rows) = (list(80, 48, first_lines(48), 66), list(80, 48, without_every_third(48), 66))
  expect checked_size(all, some_rows, has_margins) <= 160
  expect checked_size(some_rows, all, has_margins) <= 1350
}

test "removing every third row of a large screen scrolls the others" {
  (all, some_rows) =
    (list(240, 70, first_lines(70), 200), list(240, 70, without_every_third(70), 200))
  expect checked_size(all, some_rows, has_left_right_margins: each(false, true)) <= 220
}

test "a list is filtered between a title and a status line" {
  kept = first_lines(46).filter(i => i < 2 or first_lines(i)[2..].any(factor => i % factor == 0))
  expect kept.size == 32
  expect checked_size(files(first_lines(46)), files(kept)) <= 160
}

test "a list is filtered while the rows below it move sideways" {
  frames = [first_lines(48), without_every_third(48)].map(lines => {
    var frame = list(80, 58, lines, 66)
    for y in 48..58 { frame.write(0, y, line(37 * y, lines.size / 16, 80)) }
    frame
  })

  expect checked_size(frames[0], frames[1], each(false, true)) <= 160 + 10 * 12
}

test "rows that keep their order are scrolled, however many distances they move" {
  set_time_limit(120s)
  for seed in 0..1000 {
    options = Options { erases_in_color: seed % 2 == 0, has_left_right_margins: seed % 8 < 2 }
    height = if seed % 100 == 0 { 250 } else { 4 + seed % 90 }
    expect (seed, list_case(u32(seed), height, options).sizes().are_close()) == (seed, true)
  }
}
