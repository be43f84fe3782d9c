// Finds a short way to move the terminal's cursor.

import ./grid { Position }

// What's known about the cursor. It's `in_row` where terminals disagree about its column, as they
// do after a write to the last one.
pub type Cursor = unknown | in_row(Size) | at(Position)

type Step =
  | stay
  | place(Position)
  | to_column(Size)
  | left(Size)
  | right(Size)
  | up(Size)
  | down(Size)
  | line_feeds(Size)

pub type Route { first: Step, second: Step, third: Step }

pub fn route(from: Cursor, to: Position) -> Route {
  claim ends_at(result, from, to)
  claim result.size() <= Step.place(to).size()

  absolute = Route { first: :place(to), second: :stay, third: :stay }
  (row, sideways) = match from {
    :unknown => return absolute
    :in_row(y) => (y, Step.to_column(to.x))
    :at(position) => (position.y, along_row(position.x, to.x))
  }

  relative = Route { first: sideways, second: along_column(row, to.y), third: :stay }
  best = shorter(absolute, relative)
  if to.y <= row { return best }

  // A terminal's driver may add a carriage return to a line feed, so they're only sent in column 0.
  to_start = if from is :at(position) and position.x == 0 { Step.stay } else { :to_column(0) }
  shorter(best, Route {
    first: to_start,
    second: :line_feeds(to.y - row),
    third: along_row(0, to.x),
  })
}

fn shorter(preferred: Route, other: Route) -> Route {
  if other.size() < preferred.size() { other } else { preferred }
}

fn along_row(from: Size, to: Size) -> Step {
  if from == to { return :stay }
  relative: Step = if to > from { :right(to - from) } else { :left(from - to) }
  if relative.size() < Step.to_column(to).size() { relative } else { :to_column(to) }
}

fn along_column(from: Size, to: Size) -> Step {
  if from == to { :stay } else if to > from { :down(to - from) } else { :up(from - to) }
}

// Returns the number of bytes that `write` adds.
pub fn Route.size(self) -> Int { @first.size() + @second.size() + @third.size() }

pub fn Route.write(self, edit out: Text) {
  for step in [@first, @second, @third] { step.write(edit out) }
}

// Beyond this many, a sequence is shorter.
const max_backspaces = 3

fn Step.size(self) -> Int {
  match self {
    :stay => 0
    :place(Position { x: 0, y }) => command_size(y + 1)
    :place(Position { x, y }) => "\u{1b}[;H".size + digit_count(y + 1) + digit_count(x + 1)
    :to_column(0) => 1
    :to_column(x) => command_size(x + 1)
    :left(n) if n <= max_backspaces => n
    :left(n) | :right(n) | :up(n) | :down(n) => command_size(n)
    :line_feeds(n) => n
  }
}

fn Step.write(self, edit out: Text) {
  match self {
    :stay => {}
    :place(Position { x: 0, y }) => write_command(edit out, y + 1, 'H')
    :place(Position { x, y }) => out.add("\u{1b}[{y + 1};{x + 1}H")
    :to_column(0) => out.push('\r')
    :to_column(x) => write_command(edit out, x + 1, 'G')
    :left(n) if n <= max_backspaces => for _ in 0..n { out.push('\u{8}') }
    :left(n) => write_command(edit out, n, 'D')
    :right(n) => write_command(edit out, n, 'C')
    :up(n) => write_command(edit out, n, 'A')
    :down(n) => write_command(edit out, n, 'B')
    :line_feeds(n) => for _ in 0..n { out.push('\n') }
  }
}

// Writes a sequence that takes one number, which can be left out if it's 1.
pub fn write_command(edit out: Text, number: Int, name: Ascii) {
  require number >= 1  // A terminal reads 0 as 1.

  out.add("\u{1b}[")
  if number != 1 { out.add_int(number) }
  out.push(name)
}

pub fn command_size(number: Int) -> Int {
  if number == 1 { 3 } else { 3 + digit_count(number) }
}

fn digit_count(number: Int) -> Int {
  var count = 1, rest = number
  while rest >= 10 {
    count += 1
    rest /= 10
  }

  count
}

// Where any terminal's cursor is. A coordinate is none where terminals may differ.
spec data Place { x: Int?, y: Int? }

spec fn ends_at(route: Route, from: Cursor, to: Position) -> Bool {
  start = match from {
    :unknown => Place { x: none, y: none }
    :in_row(y) => Place { x: none, y }
    :at(position) => Place { x: position.x, y: position.y }
  }

  end = after(after(after(start, route.first), route.second), route.third)
  end.x == some(to.x) and end.y == some(to.y)
}

spec fn after(place: Place, step: Step) -> Place {
  match step {
    :stay => place
    :place(to) => Place { x: to.x, y: to.y }
    :to_column(x) => Place { x, y: place.y }
    :left(n) => Place { x: plus(place.x, -n), y: place.y }
    :right(n) => Place { x: plus(place.x, n), y: place.y }
    :up(n) => Place { x: place.x, y: plus(place.y, -n) }
    :down(n) => Place { x: place.x, y: plus(place.y, n) }
    :line_feeds(n) => Place { x: if place.x == 0 { 0 } else { none }, y: plus(place.y, n) }
  }
}

spec fn plus(coordinate: Int?, distance: Int) -> Int? {
  if coordinate is some(n) { n + distance } else { none }
}
