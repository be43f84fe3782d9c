// A shift deletes or inserts items, which are the rows of a screen or the cells of a row.

// A number of rows or columns, in either direction.
pub type Offset = Int where -Size.largest() <= it <= Size.largest()

pub type ShiftKind = delete | insert

// Deleting items pulls blank ones in at the end, and inserting them pushes items off the end.
pub data Shift { kind: ShiftKind, at: Size, count: Size }

pub spec fn Shift.fits(self, size: Int) -> Bool { @count >= 1 and @at + @count <= size }

pub spec fn all_fit(shifts: [Shift], size: Int) -> Bool {
  every shift in shifts { shift.fits(size) }
}

// Returns where the items that are deleted, or pushed off the end, meet those that move.
pub fn Shift.cut(self, size: Size) -> Size {
  proved require @fits(size)

  if @kind is :delete { @at + @count } else { size - @count }
}

// Returns the item that the shift brings to a place, or none if that's a new, blank one.
pub spec fn Shift.source(self, at: Int, size: Int) -> Int? {
  source = if at < @at { at } else if @kind is :delete { at + @count } else { at - @count }
  if at < @at or @at <= source < size { source } else { none }
}
