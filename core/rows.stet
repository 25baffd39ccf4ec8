// Sets of the rows in a batch, as bits, so that a vector instruction can test several at once.

// This many matches are applied together. Changing it would change what fits in a budget.
internal const batch_size = 32

// How many 32-bit numbers a vector holds.
internal const run_size = 8

internal type Row = Int where 0 <= it < batch_size
internal type RowCount = Int where 0 <= it <= batch_size
internal type Rows = u32

internal inline fn first_rows(count: RowCount) -> Rows {
  claim result == (1 << count) - 1

  Rows((1 << count) - 1)
}

internal inline fn rows_where(test: fn(Row) -> Bool) -> Rows {
  var rows: Rows = 0
  for row in 0..batch_size {
    rows |= if test(row) { Rows(1) << row } else { 0 }
  }

  rows
}

// Removes the first row of a set that isn't empty, and returns it.
internal inline fn pop_row(edit rows: Rows) -> Row {
  claim if old rows != 0 { rows < old rows and 1 << result <= old rows }

  row = rows.trailing_zeros() % batch_size
  rows &= rows -% 1
  row
}

// Visits the first rows. Most batches are full, and a constant count lets that loop be unrolled.
internal inline fn each_row(count: RowCount, visit: fn(Int)) {
  if count == batch_size {
    for run in 0..batch_size / run_size {
      for lane in 0..run_size { visit(run * run_size + lane) }
    }
  } else {
    for row in 0..count { visit(row) }
  }
}
