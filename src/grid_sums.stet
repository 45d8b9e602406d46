// A sparse grid of counts that can be added to, and summed from its corner, in log² time.
import ./prefix_sums { PrefixSums, run_start }

pub data Cell { row: Int, column: Int }

// This is a Fenwick tree of the rows. Each band has the rows from its `run_start` to its own.
pub type GridSums { rows: List<Int>, bands: List<Band> }
  claim @rows.is_sorted() and @bands.size == @rows.size

type Band { columns: List<Int>, sums: PrefixSums }
  claim @columns.is_sorted() and @sums.runs.size == @columns.size

// Only these cells can be added to.
pub fn GridSums.new(cells: [Cell]) -> GridSums {
  claim every corner: Cell { result.within(corner) == 0 } by {
    empty_bands_add_nothing(
      result.bands,
      result.rows.partition_point(row => row <= corner.row),
      corner.column,
    )
  }

  by_row = cells.group_by(cell => cell.row)
  rows = by_row.keys().sorted()
  bands = List.filled_by(rows.size, last => {
    Band(rows[run_start(last)..last + 1].flat_map(row => by_row[row].map(cell => cell.column)))
  })

  GridSums { rows, bands }
}

// The sum of the cells whose row and column are at most the corner's.
pub spec fn GridSums.within(self, corner: Cell) -> Int {
  opaque
  sum_of_rows(@bands, @rows.partition_point(row => row <= corner.row), corner.column)
}

pub fn GridSums.sum_to(self, corner: Cell) -> Int {
  claim result == @within(corner)

  var total = 0, left = @rows.partition_point(row => row <= corner.row)
  while left > 0 {
    invariant total + sum_of_rows(@bands, left, corner.column) == @within(corner)

    total += @bands[left - 1].sum_to(corner.column)
    left = run_start(left - 1)
  }

  total
}

pub fn GridSums.add(edit self, cell: Cell, amount: Int) {
  claim every corner: Cell {
    @within(corner)
      == (old self).within(corner)
        + if cell.row <= corner.row and cell.column <= corner.column { amount } else { 0 }
  } by {
    count = @rows.partition_point(row => row <= corner.row)
    change = if cell.column <= corner.column { amount } else { 0 }
    one_band_has_the_row(old @bands, @bands, slot_of(@rows, cell.row), change, count, corner.column)
  }

  slot = slot_of(@rows, cell.row)
  var last = slot
  while last < @bands.size {
    invariant run_start(last) <= slot <= last and @bands.size == (old @bands).size
    invariant every at, band in @bands {
      every column: Int {
        band.within(column)
          == (old @bands)[at].within(column)
            + if run_start(at) <= slot <= at < last and cell.column <= column { amount } else { 0 }
      }
    }

    // The bands that are skipped all start after the row.
    prove every at in last + 1..min(last | (last + 1), @bands.size) { run_start(at) > last }

    @bands[last].add(cell.column, amount)
    last |= last + 1
  }
}

fn Band.new(take columns: List<Int>) -> Band {
  claim every column: Int { result.within(column) == 0 }

  columns.sort()
  Band { sums: PrefixSums(columns.size), columns }
}

spec fn Band.within(self, last: Int) -> Int {
  opaque
  @sums.before(@columns.partition_point(column => column <= last))
}

fn Band.sum_to(self, last: Int) -> Int {
  claim result == @within(last)

  @sums.sum_of_first(@columns.partition_point(column => column <= last))
}

fn Band.add(edit self, column: Int, amount: Int) {
  claim every last: Int {
    @within(last) == (old self).within(last) + if column <= last { amount } else { 0 }
  }

  @sums.add(slot_of(@columns, column), amount)
}

fn slot_of(keys: [Int], key: Int) -> Size {
  proved require keys.is_sorted()

  claim result < keys.size and keys[result] == key

  slot = keys.partition_point(other => other < key)
  if keys[slot] != key { panic("the grid was made with every cell that's added to") }
  slot
}

spec fn sum_of_rows(bands: [Band], count: Int, column: Int) -> Int {
  decreases count

  if not (0 < count <= bands.size) { return 0 }
  bands[count - 1].within(column) + sum_of_rows(bands, run_start(count - 1), column)
}

proof fn empty_bands_add_nothing(bands: [Band], count: Int, column: Int) {
  require every band in bands { band.within(column) == 0 }

  decreases count

  claim sum_of_rows(bands, count, column) == 0

  if 0 < count <= bands.size { empty_bands_add_nothing(bands, run_start(count - 1), column) }
}

proof fn one_band_has_the_row(
  a: [Band],
  b: [Band],
  slot: Size,
  change: Int,
  count: Int,
  column: Int,
) {
  require 0 <= count <= a.size, a.size == b.size
  require every at, band in b {
    band.within(column)
      == a[at].within(column) + if run_start(at) <= slot <= at { change } else { 0 }
  }

  decreases count

  claim sum_of_rows(b, count, column)
    == sum_of_rows(a, count, column) + if slot < count { change } else { 0 }

  if count > 0 {
    one_band_has_the_row(a, b, slot, change, run_start(count - 1), column)
  }
}
