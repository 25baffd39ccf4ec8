// Matches of one rule that are waiting to be applied. Each is a row, and each register a column.

import ./graph { ClassNumber, no_class }

// This many matches are applied together. Changing it would change what fits in a budget.
internal const batch_size = 32

// The most rows that are added at once.
internal const run_size = 8

internal type Column = [ClassNumber; batch_size + run_size]

// A set of the first `batch_size` rows, with a bit for each.
internal type Rows = u32

internal type Batch {
  internal columns: List<Column>,
  internal size: Int where 0 <= it < batch_size + run_size,
}

internal fn Batch.new(column_count: Size) -> Batch {
  Batch { columns: List.filled(column_count, [no_class; batch_size + run_size]), size: 0 }
}

internal inline fn Batch.rows(self) -> Rows { Rows((1 << min(@size, batch_size)) - 1) }

// These two write one register of the next `run_size` rows, which don't count until the size is
// raised.
internal inline fn Batch.repeat(edit self, register: Int, class: ClassNumber) {
  require @size < batch_size

  edit column = @columns[register]
  for row in 0..run_size { column[@size + row] = class }
}

internal inline fn Batch.copy_run(edit self, register: Int, classes: [ClassNumber], start: Size) {
  require @size < batch_size

  @columns[register][@size..@size + run_size].copy_from(classes[start..start + run_size])
}

// Drops the first `batch_size` rows. The others only have the registers that are listed.
internal inline fn Batch.advance(edit self, registers: [Int]) {
  if @size > batch_size {
    for register in registers {
      edit column = @columns[register]
      for row in 0..run_size { column[row] = column[batch_size + row] }
    }
  }

  @size = max(@size - batch_size, 0)
}

internal inline fn rows_where(test: fn(Int) -> Bool) -> Rows {
  var rows: Rows = 0
  for row in 0..batch_size {
    rows |= if test(row) { Rows(1) << row } else { 0 }
  }

  rows
}

// Removes the first row of a set that isn't empty, and returns it.
internal inline fn pop_row(edit rows: Rows) -> Int {
  row = rows.trailing_zeros() % batch_size
  rows &= rows -% 1
  row
}
