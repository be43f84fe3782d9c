import random

// Returns what's saved by painting each row over its source, or none if they aren't in order.
fn saving_of(sources: [Size?], rows: [List<Link>]) -> Int? {
  var total = 0, last = -1
  for y, source in sources {
    row = source else continue
    if row <= last { return none }
    total += (try rows[y].first_where(link => link.source == row)).saving
    last = row
  }

  total - chained_shift_cost * shifts_to(sources).size
}

test "the chain saves as much as any, and its shifts bring each row from its source" (seed: u32) {
  var rng = random.new(seed)
  height = 1 + rng.below(6)
  rows = List.filled_by(height, _ => {
    List
      .filled_by(height, source => Link { source, saving: rng.below(30) - 5 })
      .filter(_ => rng.below(3) == 0)
  })

  var chains = Chains.new(height), choices: List<List<Size?>> = [[]]
  for y, links in rows {
    chains.add_row(y, links)
    options: List<Size?> = links.map(link => some(link.source)) + [none]
    choices = choices.flat_map(above => options.map(option => above + [option]))
  }

  sources = chains.sources()
  expect saving_of(sources, rows) == choices.filter_map(choice => saving_of(choice, rows)).max()

  var shown = List<Size?>.filled_by(height, y => y)
  for Shift { kind, at, count } in shifts_to(sources) {
    (removed, added) = if kind is :delete { (at, height - count) } else { (height - count, at) }
    shown.remove_range(removed, removed + count)
    for _ in 0..count { shown.insert(added, none) }
  }

  expect shown == sources
}
