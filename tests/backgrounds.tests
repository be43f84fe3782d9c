// Text that moves on a colored background, while bars elsewhere change length.

import screendiff { Style }
import ./frames { checked_size }
import ./lines { bars_above_text, bars_beside_log }
import ./random_dashboards { dashboard_case }

const gray = Style { background: :indexed(234) }
const navy = Style { background: :rgb(30, 30, 46) }

test "a log scrolls beside bars that shrink" {
  (before, after) = (bars_beside_log(10, 0, gray), bars_beside_log(8, 1, gray))
  expect checked_size(before, after, has_left_right_margins: true) <= 590
}

test "a log scrolls beside bars that grow" {
  (before, after) = (bars_beside_log(10, 0, navy), bars_beside_log(12, 1, navy))
  expect checked_size(before, after, has_left_right_margins: true) <= 820
}

test "text moves sideways below bars that shrink" {
  expect checked_size(bars_above_text(10, 0, gray), bars_above_text(8, 1, gray)) <= 370
}

test "panes and runs are moved on any background, whatever bars change beside them" {
  set_time_limit(120s)
  is_sideways = each(false, true)
  for seed in 0..400 {
    case = dashboard_case(u32(seed), is_sideways, seed % 2 == 0)
    expect (seed, case.sizes().are_close()) == (seed, true)
  }
}
