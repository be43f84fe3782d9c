import random
import ./options { Options }
import ./shift { Offset, ShiftKind }
import ../tests/by_hand { Case }
import ../tests/emulator { Emulator }
import ../tests/frames { frame_of }
import ../tests/random_frames { busy_frame }

// Checks that the moves leave the frame exact, and returns the update with ^ for each escape.
fn checked(case: Case) -> Text {
  output = case.by_hand()
  var terminal = Emulator { ..Emulator.showing(case.before), options: case.options }
  terminal.feed(output)
  terminal.expect_frame(case.after)
  output.replace("\u{1b}", "^")
}

// Returns the update of a row of ten columns that's given one slide.
fn slid(old_line: Str, kind: ShiftKind, at: Size, count: Size, new_line: Str) -> Text {
  (before, after) = (frame_of(10, [old_line]), frame_of(10, [new_line]))
  checked(Case {
    before,
    after,
    moves: :slides([[Shift { kind, at, count }]]),
    options: Options {},
  })
}

test slid {
  "abcdefghij", :delete, 1, 2, "adefghijkl" => "^[1;2H^[2P^[9Gkl"
  "abcdefghij", :insert, 1, 1, "aXbcdefghi" => "^[1;2H^[@X"
  "abcdefgh漢", :insert, 0, 1, "Xabcdefgh"  => "^[1;9H  \r^[@X"
  "漢cdefghij", :delete, 0, 1, " cdefghij"  => "^[H  \r^[P"
  "abcdefghij", :insert, 0, 6, "      abcd" => "^[H      abcd"
  "ab👍🏽", :delete, 0, 1, "b"                => "^[Hb^[K"
}

test "any slide in any row leaves the frame exact" {
  line = each("abcdefghij", "一二三四五", "a一二b三cd", "👍🏽a\u{102c}漢bc☰", "☰a\u{102c}漢bcde")
  _ = slid(line, each(ShiftKind.all), each(0..10), each(1..=10), "a一二b三cd")
}

fn with_pane(before: Grid, after: Grid, pane: Pane, erases_in_color: Bool = false) -> Text {
  options = Options { erases_in_color, has_left_right_margins: true }
  checked(Case { before, after, moves: :panes([pane]), options })
}

// Returns the update of a screen of four columns and three rows, in which a pane is scrolled.
fn scrolled(old_rows: Str, left: Size, bottom: Size, offset: Offset, new_rows: Str) -> Text {
  require old_rows.count("/") == 2, new_rows.count("/") == 2

  (before, after) =
    (frame_of(4, old_rows.split('/').list()), frame_of(4, new_rows.split('/').list()))
  with_pane(before, after, Pane { left, right: 4, top: 0, bottom, offset })
}

test scrolled {
  "abcd/efgh/ijkl", 2, 2, 1, "abgh/ef/ijkl"               => "^[?69h^[3;4s^[1;2r^[S^[r^[?69l"
  "abcd/efgh/ijkl", 2, 3, -2, "ab/ef/ijcd"                => "^[?69h^[3;4s^[2T^[?69l"
  "abcd/efgh/ijkl", 0, 2, -1, "/abcd/ijkl"                => "^[1;2r^[T^[r"
  "a漢d/efgh/ijkl", 2, 3, 1, "a gh/efkl/ij"               => "^[Ha  ^[?69h^[3;4s^[S^[?69l"
  "abcd/efgh/ijk\u{102c}", 2, 3, 1, "abgh/efk\u{102c}/ij" => "^[?69h^[3;4s^[S^[?69l"
}

test "scrolling any pane leaves the frame exact" (seed: u32, erases_in_color: Bool) {
  var rng = random.new(seed)
  (before, after) = (busy_frame(edit rng, 12, 8), busy_frame(edit rng, 12, 8))
  (left, top) = (rng.below(11), rng.below(7))
  (right, bottom) = (left + 2 + rng.below(11 - left), top + 2 + rng.below(7 - top))
  offset = (1 + rng.below(bottom - top - 1)) * (2 * rng.below(2) - 1)
  _ = with_pane(before, after, Pane { left, right, top, bottom, offset }, erases_in_color)
}
