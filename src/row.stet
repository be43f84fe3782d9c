// A row of cells, which never holds half of a wide character.

import ./cell { Cell, blank, is_guarded, second_half }
import ./shift { Shift }
import ./style { Style }

pub type Row { pub readonly cells: List<Cell> }
  claim has_whole_characters(@cells)

pub Row is Equal

// Each wide cell is followed by a second half in its style, and no second half is anywhere else.
pub spec fn has_whole_characters(cells: [Cell]) -> Bool {
  every x in 0..cells.size {
    (if cells[x].width == 2 { x + 1 < cells.size and cells[x + 1].width == 0 })
      and (if cells[x].width == 0 {
        x > 0 and cells[x - 1].width == 2 and cells[x - 1].style == cells[x].style
      })
  }
}

pub fn Row.new(width: Size) -> Row {
  claim result.cells.size == width, every cell in result.cells { cell == blank(Style {}) }

  Row { cells: List.filled(width, blank(Style {})) }
}

pub fn Row.of(cells: [Cell]) -> Row {
  proved require has_whole_characters(cells)
  claim result.cells == cells

  Row { cells: copy cells }
}

// If the cell covers half of a wide character, the other half becomes a space in the old style.
pub fn Row.put(edit self, x: Size, take cell: Cell) {
  require cell.width > 0, x + cell.width <= @cells.size
  claim @cells.size == old @cells.size and @cells[x] == old cell

  // Nothing else changes, apart from those halves.
  claim every other in 0..@cells.size {
    spec was = (old @cells)[other]
    if other < x or other >= x + (old cell).width {
      spec is_cut =
        (other == x - 1 and was.width == 2) or (other == x + (old cell).width and was.width == 0)
      @cells[other] == if is_cut { blank(was.style) } else { was }
    }
  }

  end = x + cell.width
  if @cells[x].width == 0 { @cells[x - 1] = blank(@cells[x - 1].style) }
  if @cells[end - 1].width == 2 { @cells[end] = blank(@cells[end].style) }
  if cell.width == 2 { @cells[x + 1] = second_half(cell.style) }
  @cells[x] = cell
}

pub fn Row.fill(edit self, start: Size, end: Size, style: Style) {
  require end <= @cells.size
  claim is_filled(@cells, old @cells, start, end, style)

  for x in start..end { @put(x, blank(style)) }
}

// The span is all spaces, and nothing else has changed but the rest of a wide character that it
// cut.
pub spec fn is_filled(cells: [Cell], was: [Cell], start: Int, end: Int, style: Style) -> Bool {
  cells.size == was.size and every x in 0..was.size {
    is_cut =
      start < end and ((x == start - 1 and was[x].width == 2) or (x == end and was[x].width == 0))
    cells[x]
      == if start <= x < end { blank(style) } else if is_cut { blank(was[x].style) } else { was[x] }
  }
}

// Deletes or inserts cells, as a terminal does.
pub fn Row.shift(edit self, shift: Shift) {
  proved require shift.fits(@cells.size), starts_character(@cells, shift.at)
  proved require starts_character(@cells, shift.cut(@cells.size))
  claim is_shifted(@cells, old @cells, shift)

  shift_cells(edit @cells, shift)
}

pub fn shift_cells(edit cells: List<Cell>, shift: Shift) {
  proved require shift.fits(cells.size)
  claim is_shifted(cells, old cells, shift)

  Shift { kind, at, count } = shift
  if kind is :delete {
    cells.remove_range(at, at + count)
    cells.grow_by(count, blank(Style {}))
  } else {
    cells.truncate(cells.size - count)
    cells.replace_range(at, at, List.filled(count, blank(Style {})))
  }
}

// Returns a row of the cells, with those in left..right taken from the source.
pub fn Row.spliced(cells: [Cell], source: [Cell], left: Size, right: Size) -> Row {
  proved require has_whole_characters(cells), has_whole_characters(source)
  proved require source.size == cells.size, left <= right
  proved require starts_character(cells, left), starts_character(cells, right)
  proved require starts_character(source, left), starts_character(source, right)
  claim result.cells.size == cells.size
  claim every x in 0..cells.size {
    result.cells[x] == if left <= x < right { source[x] } else { cells[x] }
  }

  Row {
    cells: List.filled_by(cells.size, x => if left <= x < right { source[x] } else { cells[x] }),
  }
}

pub spec fn is_shifted(cells: [Cell], was: [Cell], shift: Shift) -> Bool {
  cells.size == was.size and every x in 0..was.size {
    cells[x]
      == if shift.source(x, was.size) is some(source) { was[source] } else { blank(Style {}) }
  }
}

pub spec fn starts_character(row: [Cell], x: Int) -> Bool {
  x == row.size or (0 <= x < row.size and row[x].width > 0)
}

// Returns true if nothing can lie across the left edge of column x, however a terminal draws it.
pub fn is_parted(row: [Cell], x: Size) -> Bool {
  x == 0 or x >= row.size or (row[x].width > 0 and not is_guarded(row[x]))
}

// Returns the column of the character that ends just before column x.
pub fn left_of(x: Size, row: [Cell]) -> Size? {
  require x <= row.size

  if x == 0 { none } else if x > 1 and row[x - 1].width == 0 { x - 2 } else { x - 1 }
}
