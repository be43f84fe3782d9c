import random

// Shows each run that's found as its text and its offset.
fn found(before: Str, after: Str) -> Text {
  runs = moved_runs(before.bytes.map(byte => u64(byte)), after.bytes.map(byte => u64(byte)), 2)
  runs.map(run => "{after[run.start..run.end]} {run.offset}").join(", ")
}

test found {
  "", ""                         => ""
  "abcdef", "abcdef"             => ""
  "abcdef", "aXbcde"             => "bcde -1"
  "abcdef", "cdefgh"             => "cdef 2"
  "abc--def", "-abcdef-"         => "abc -1, def 1"
  "abcd.ab.....", "........abcd" => "abcd -8, ..... 5, ..... 7"
  "abababab", "babababa"         => "abababa -1, bababab 1"
}

test "a run is found however far it moved, among items of only two kinds" (seed: u32) {
  var rng = random.new(seed)
  size = 100 + rng.below(2000)
  before = List.filled_by(size, _ => u64(rng.below(2)))
  var after = List.filled_by(size, _ => u64(rng.below(2)))
  (from, to) = (rng.below(size - 80), rng.below(size - 80))
  after[to..to + 80].copy_from(before[from..from + 80])

  runs = moved_runs(before, after, shortest_run(size))
  expect from == to or runs.any(run => run.offset == from - to and run.end - run.start >= 40)
  for run in runs {
    expect after[run.start..run.end] == before[run.start + run.offset..run.end + run.offset]
  }
}
