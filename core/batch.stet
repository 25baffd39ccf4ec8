// Matches of one rule that are waiting to be applied. Each is a row, and each register a column.

import ./graph { ClassIndex, no_class }
import ./rows { RowCount, batch_size, run_size }

internal type Column = [ClassIndex; batch_size + run_size]

internal type Batch {
  internal columns: List<Column>,
  internal size: Int where 0 <= it < batch_size + run_size,
}

internal fn Batch.new(column_count: Size) -> Batch {
  Batch { columns: List.filled(column_count, [no_class; batch_size + run_size]), size: 0 }
}

// How many rows the next flush applies.
internal inline fn Batch.row_count(self) -> RowCount { min(@size, batch_size) }

// These two write one register of the next `run_size` rows, which don't count until the size is
// raised.
internal inline fn Batch.repeat(edit self, register: Int, class: ClassIndex) {
  require @size < batch_size

  edit column = @columns[register]
  for row in 0..run_size { column[@size + row] = class }
}

internal inline fn Batch.copy_run(edit self, register: Int, classes: [ClassIndex], start: Size) {
  require @size < batch_size

  @columns[register][@size..@size + run_size].copy_from(classes[start..start + run_size])
}

// Drops the first `batch_size` rows. The others only have the registers that are listed.
internal inline fn Batch.advance(edit self, registers: [Int]) {
  if @size > batch_size {
    for register in registers {
      edit column = @columns[register]
      for row in 0..run_size { column[row] = column[batch_size + row] }
    }
  }

  @size = max(@size - batch_size, 0)
}

// Puts the winner of a merge in place of the loser, in the first `batch_size` rows.
internal inline fn Batch.rename(
  edit self,
  register_count: Size,
  loser: ClassIndex,
  winner: ClassIndex,
) {
  claim @columns.size == old @columns.size
  claim every register in 0..@columns.size {
    every row in 0..batch_size {
      before = (old @columns)[register][row]
      @columns[register][row]
        == if register < register_count and before == loser { winner } else { before }
    }
  }

  for edit column in @columns[..register_count] {
    for row in 0..batch_size {
      column[row] = if column[row] == loser { winner } else { column[row] }
    }
  }
}
