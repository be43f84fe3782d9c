import ./style { Style }
import ../tests/lines { editor, labeled_rows, two_charts, typing, wide_row }

// `diff` is proved to be no longer than this update, which says little unless this one is short.
test "an update by whole rows writes again just what slid or was in a pane" {
  blue_pane = Style { background: :indexed(4) }
  sizes = [
    (typing("", false), typing("X", false)),
    (typing("X", false), typing("", false)),
    (labeled_rows(0), labeled_rows(4)),
    (two_charts(0), two_charts(1)),
    (wide_row(""), wide_row("a")),
    (editor(0, 100), editor(0, 101)),
    (editor(0, 100, blue_pane), editor(2, 99, blue_pane)),
  ].list().map(((before, after)) => diff_by_whole_rows(before, after, Options {}).size)

  expect sizes == [66, 67, 1943, 1641, 62, 3756, 3784]
}
