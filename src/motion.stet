// Finds a short way to move the terminal's cursor.

import ./grid { Position }
import ./output { Output }
import ./terminal { Terminal }

// What's known about the cursor. It's `in_row` where terminals disagree about its column, as they
// do after a write to the last one.
pub type Cursor = unknown | in_row(Size) | at(Position)

type Step =
  | stay
  | place(Position)
  | to_column(Size)
  | left(Size)
  | right(Size)
  | up(Size)
  | down(Size)
  | line_feeds(Size)

pub type Route { first: Step, second: Step, third: Step }

pub fn route(from: Cursor, to: Position) -> Route {
  claim ends_at(result, from, to), is_safe(result, from, to)
  claim result.size() <= Step.place(to).size()

  absolute = Route { first: :place(to), second: :stay, third: :stay }
  (row, sideways) = match from {
    :unknown => return absolute
    :in_row(y) => (y, Step.to_column(to.x))
    :at(position) => (position.y, along_row(position.x, to.x))
  }

  relative = Route { first: sideways, second: along_column(row, to.y), third: :stay }
  best = shorter(absolute, relative)
  if to.y <= row { return best }

  // A terminal's driver may add a carriage return to a line feed, so they're only sent in column 0.
  to_start = if from is :at(position) and position.x == 0 { Step.stay } else { :to_column(0) }
  shorter(best, Route {
    first: to_start,
    second: :line_feeds(to.y - row),
    third: along_row(0, to.x),
  })
}

fn shorter(preferred: Route, other: Route) -> Route {
  if other.size() < preferred.size() { other } else { preferred }
}

fn along_row(from: Size, to: Size) -> Step {
  if from == to { return :stay }
  relative: Step = if to > from { :right(to - from) } else { :left(from - to) }
  if relative.size() < Step.to_column(to).size() { relative } else { :to_column(to) }
}

fn along_column(from: Size, to: Size) -> Step {
  if from == to { :stay } else if to > from { :down(to - from) } else { :up(from - to) }
}

// Returns the number of bytes that `move` adds for this route.
pub fn Route.size(self) -> Int {
  claim 0 <= result <= 3 * (Size.largest() + 64)

  @first.size() + @second.size() + @third.size()
}

// Moves the terminal's cursor, and changes nothing else.
pub fn move(edit out: Output, from: Cursor, to: Position) {
  proved require from.is_true_of(out.terminal), out.terminal.is_ready()
  proved require to.x < out.terminal.width, to.y < out.terminal.rows.size
  claim out.start == old out.start,
    out.terminal == Terminal { ..old out.terminal, x: to.x, y: to.y }

  Route { first, second, third } = route(from, to)
  first.write(edit out)
  second.write(edit out)
  third.write(edit out)
}

pub spec fn Cursor.is_true_of(self, terminal: Terminal) -> Bool {
  match self {
    :unknown => true
    :in_row(y) => terminal.y == y
    :at(position) => terminal.x == position.x and terminal.y == position.y
  }
}

// Beyond this many, a sequence is shorter.
const max_backspaces = 3

fn Step.size(self) -> Int {
  claim 0 <= result <= Size.largest() + 64

  match self {
    :stay => 0
    :place(Position { x: 0, y }) => command_size(y + 1)
    :place(Position { x, y }) => "\u{1b}[;H".size + digit_count(y + 1) + digit_count(x + 1)
    :to_column(0) => 1
    :to_column(x) => command_size(x + 1)
    :left(n) if n <= max_backspaces => n
    :left(n) | :right(n) | :up(n) | :down(n) => command_size(n)
    :line_feeds(n) => n
  }
}

fn Step.write(self, edit out: Output) {
  spec was = old out.terminal
  spec start = Place { x: was.x, y: was.y }
  proved require was.is_ready(), can_take(start, self, was.width, was.rows.size)
  claim out.start == old out.start
  claim out.terminal == Terminal { ..was, x: after(start, self).x, y: after(start, self).y }

  match self {
    :stay => {}
    :place(Position { x: 0, y }) => out.counted(y + 1, 'H')
    :place(Position { x, y }) => out.place_cursor(x, y)
    :to_column(0) => out.control('\r')
    :to_column(x) => out.counted(x + 1, 'G')
    :left(n) if n <= max_backspaces => for done in 0..n {
      invariant out.start == old out.start,
        out.terminal == Terminal { ..was, x: plus(was.x, -done) }

      out.control('\u{8}')
    }
    :left(n) => out.counted(n, 'D')
    :right(n) => out.counted(n, 'C')
    :up(n) => out.counted(n, 'A')
    :down(n) => out.counted(n, 'B')
    :line_feeds(n) => for done in 0..n {
      invariant out.start == old out.start, out.terminal == Terminal { ..was, y: plus(was.y, done) }

      out.control('\n')
    }
  }
}

// Returns the number of bytes that `Output.counted` adds.
pub fn command_size(number: Int) -> Int {
  claim 3 <= result <= 22

  if number == 1 { 3 } else { 3 + digit_count(number) }
}

fn digit_count(number: Int) -> Int {
  claim 1 <= result <= 19

  var count = 1, rest = number
  while rest >= 10 {
    count += 1
    rest /= 10
  }

  count
}

// Where any terminal's cursor is. A coordinate is none where terminals may differ.
spec data Place { x: Int?, y: Int? }

spec fn place_of(cursor: Cursor) -> Place {
  match cursor {
    :unknown => Place { x: none, y: none }
    :in_row(y) => Place { x: none, y }
    :at(position) => Place { x: position.x, y: position.y }
  }
}

spec fn ends_at(route: Route, from: Cursor, to: Position) -> Bool {
  end = after(after(after(place_of(from), route.first), route.second), route.third)
  end.x == some(to.x) and end.y == some(to.y)
}

// Returns true if the route can be taken on the smallest screen that has both of its ends.
spec fn is_safe(route: Route, from: Cursor, to: Position) -> Bool {
  start = place_of(from)
  (width, height) = (max(start.x else 0, to.x) + 1, max(start.y else 0, to.y) + 1)
  can_take(start, route.first, width, height)
    and can_take(after(start, route.first), route.second, width, height)
    and can_take(after(after(start, route.first), route.second), route.third, width, height)
}

spec fn can_take(place: Place, step: Step, width: Int, height: Int) -> Bool {
  end = after(place, step)
  is_inside = end.x is some(x) and end.y is some(y) and 0 <= x < width and 0 <= y < height
  match step {
    :stay => true
    :place(_) | :to_column(_) => is_inside
    :left(n) | :right(n) | :up(n) | :down(n) | :line_feeds(n) => n >= 1 and is_inside
  }
}

spec fn after(place: Place, step: Step) -> Place {
  match step {
    :stay => place
    :place(to) => Place { x: to.x, y: to.y }
    :to_column(x) => Place { x, y: place.y }
    :left(n) => Place { x: plus(place.x, -n), y: place.y }
    :right(n) => Place { x: plus(place.x, n), y: place.y }
    :up(n) => Place { x: place.x, y: plus(place.y, -n) }
    :down(n) => Place { x: place.x, y: plus(place.y, n) }
    :line_feeds(n) => Place { x: if place.x == 0 { 0 } else { none }, y: plus(place.y, n) }
  }
}

spec fn plus(coordinate: Int?, distance: Int) -> Int? {
  if coordinate is some(n) { n + distance } else { none }
}
