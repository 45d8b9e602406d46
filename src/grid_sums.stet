// A sparse grid of counts that can be added to, and summed from its corner, in log² time.
import ./fenwick { RunsWith, is_in_run, run_start, slot_of }
import ./prefix_tree { PrefixTree }

pub data Cell { row: Int, column: Int }

// This is a Fenwick tree of the rows. Each band is a run of rows, and has their sums by column.
pub type GridSums { rows: List<Int>, bands: List<PrefixTree> }
  claim @rows.is_sorted() and @bands.size == @rows.size
  claim every band in @bands { band.measure == :sum }

// Only these cells can be added to.
pub fn GridSums.new(cells: [Cell]) -> GridSums {
  claim every corner: Cell { result.within(corner) == 0 } by {
    empty_bands_add_nothing(
      result.bands,
      result.rows.partition_point(row => row <= corner.row),
      corner.column,
    )
  }

  by_row = cells.group_by(cell => cell.row)
  rows = by_row.keys().sorted()
  bands = List.filled_by(rows.size, last => {
    run = rows[run_start(last)..last + 1]
    PrefixTree(:sum, run.flat_map(row => by_row[row].map(cell => cell.column)))
  })

  GridSums { rows, bands }
}

// The sum of the cells whose row and column are at most the corner's.
pub spec fn GridSums.within(self, corner: Cell) -> Int {
  opaque
  sum_of_rows(@bands, @rows.partition_point(row => row <= corner.row), corner.column)
}

pub fn GridSums.sum_to(self, corner: Cell) -> Int {
  claim result == @within(corner)

  var total = 0, left = @rows.partition_point(row => row <= corner.row)
  while left > 0 {
    invariant total + sum_of_rows(@bands, left, corner.column) == @within(corner)

    total += @bands[left - 1].up_to(corner.column)
    left = run_start(left - 1)
  }

  total
}

pub fn GridSums.add(edit self, cell: Cell, amount: Int) {
  claim every corner: Cell {
    @within(corner)
      == (old self).within(corner)
        + if cell.row <= corner.row and cell.column <= corner.column { amount } else { 0 }
  } by {
    count = @rows.partition_point(row => row <= corner.row)
    change = if cell.column <= corner.column { amount } else { 0 }
    one_band_has_the_row(old @bands, @bands, slot_of(@rows, cell.row), change, count, corner.column)
  }

  slot = slot_of(@rows, cell.row)
  for last in RunsWith(slot, @bands.size) {
    invariant every at, band in @bands {
      is_done = is_in_run(slot, at) and at < _rest.coming
      band.measure == :sum and every column: Int {
        band.within(column)
          == (old @bands)[at].within(column)
            + if is_done and cell.column <= column { amount } else { 0 }
      }
    }

    edit band = @bands[last]
    band.add(slot_of(band.keys, cell.column), amount)
  }
}

spec fn sum_of_rows(bands: [PrefixTree], count: Int, column: Int) -> Int {
  decreases count

  if not (0 < count <= bands.size) { return 0 }
  bands[count - 1].within(column) + sum_of_rows(bands, run_start(count - 1), column)
}

proof fn empty_bands_add_nothing(bands: [PrefixTree], count: Int, column: Int) {
  require every band in bands { band.within(column) == 0 }

  decreases count

  claim sum_of_rows(bands, count, column) == 0

  if 0 < count <= bands.size { empty_bands_add_nothing(bands, run_start(count - 1), column) }
}

proof fn one_band_has_the_row(
  a: [PrefixTree],
  b: [PrefixTree],
  slot: Size,
  change: Int,
  count: Int,
  column: Int,
) {
  require 0 <= count <= a.size, a.size == b.size
  require every at, band in b {
    band.within(column) == a[at].within(column) + if is_in_run(slot, at) { change } else { 0 }
  }

  decreases count

  claim sum_of_rows(b, count, column)
    == sum_of_rows(a, count, column) + if slot < count { change } else { 0 }

  if count > 0 {
    one_band_has_the_row(a, b, slot, change, run_start(count - 1), column)
  }
}
