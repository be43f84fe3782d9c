// Finds places where a pane may have scrolled, however far it went and whatever its shape.

import ./changes { Column }
import ./costs { Cost }
import ./hashing { mix }
import ./runs { Run, moved_runs, shortest_run }

// Columns are also searched this many at a time, which finds a pane that kept just one of its rows.
const strip_width = 4

// Moving fewer than this can't pay for the margins.
const fewest_characters = 4

// A run of rows that moved in column x, and how many characters moved with it on either side.
pub data Seed { x: Size, run: Run, size: Cost }

// Returns the largest first.
pub fn find_seeds(columns: [Column], height: Size) -> List<Seed> {
  require every column in columns { column.after.size == height }
  claim never panics
  claim every seed in result { seed.x < columns.size and seed.run.fits(height) }

  // The column that each run has been followed up to, since it's found again in most of them.
  var seeds = List<Seed>(), reached = Map<Run, Size>()
  for x in 0..columns.size {
    for run in runs_from(columns[x..], height, x % strip_width == 0) {
      if reached.get(run) is some(end) and x < end { continue }

      var left = x, right = x
      while left > 0 and has_run(columns[left - 1], run) { left -= 1 }
      while right < columns.size and has_run(columns[right], run) { right += 1 }
      if right > x + 1 { reached[run] = right }

      var seed = Seed { x, run, size: 0 }, most = 0
      for at in left..right {
        count = moved_characters(columns[at], run)
        seed.size = seed.size.saturating_add(count)
        if count > most { (seed.x, most) = (at, count) }
      }

      if seed.size >= fewest_characters { seeds.push(seed) }
    }
  }

  seeds.sort_by(seed => (-seed.size, seed.run.offset.abs()))
  seeds
}

// Returns the runs that moved in the first column, and in the strip that starts there if asked.
fn runs_from(columns: [Column], height: Size, has_strip: Bool) -> List<Run> {
  require not columns.is_empty(), every column in columns { column.after.size == height }
  claim never panics
  claim every run in result { run.fits(height) }

  runs = moved_runs(columns[0].before, columns[0].after, shortest_in_column(height))
  if not has_strip { return runs }

  var before = List<u64>.filled(height, 0), after = List<u64>.filled(height, 0)
  for column in columns.first_items(strip_width) {
    for y in 0..height {
      before[y] = mix(before[y], column.before[y])
      after[y] = mix(after[y], column.after[y])
    }
  }

  runs + moved_runs(before, after, shortest_in_strip(height))
}

// Every run that's found is followed across the screen, so a column's has to be longer than a
// row's, to leave out more of those that match by chance.
fn shortest_in_column(height: Size) -> Size { shortest_run(height) + 1 }

// Each row of a strip has several cells, so fewer rows will do. On most screens, one is enough.
fn shortest_in_strip(height: Size) -> Size { shortest_run(height) - 2 }

fn has_run(column: Column, run: Run) -> Bool {
  proved require run.fits(column.after.size)

  column.after[run.start..run.end] == column.before[run.start + run.offset..run.end + run.offset]
}

fn moved_characters(column: Column, run: Run) -> Size {
  proved require run.fits(column.after.size)

  var count = 0
  for y in run.start..run.end {
    count += Int(column.after[y] != column.before[y] and not column.needs[y].is_erasable)
  }

  count
}
