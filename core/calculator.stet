// Works out a rule's formulas for each match in a batch.

import ./batch { Batch }
import ./formulas { Formulas }
import ./round_numbers { RoundNumbers }
import ./rows { Row, Rows, batch_size }

internal type Calculator {
  inputs: List<Int> = [],
  // For each row, the value of each instruction.
  values: List<List<Int>> = [],
}

internal fn Calculator.new() -> Calculator { Calculator {} }

// Returns the rows whose matches apply. Their classes still have to be those of the snapshot.
internal fn Calculator.work_out(
  edit self,
  formulas: Formulas,
  batch: Batch,
  numbers: RoundNumbers,
) -> Rows {
  @values.grow_to(batch_size, [])
  var rows: Rows = 0
  for row in 0..batch.row_count() {
    if not @read_inputs(formulas, batch, row, numbers) { continue }
    if formulas.work_out(@inputs, edit @values[row]) { rows |= Rows(1) << row }
  }

  rows
}

// Returns false if a variable has no value.
inline fn Calculator.read_inputs(
  edit self,
  formulas: Formulas,
  batch: Batch,
  row: Row,
  numbers: RoundNumbers,
) -> Bool {
  @inputs.clear()
  for register in formulas.variables {
    @inputs.push(numbers.of(batch.columns[register][row]) else return false)
  }

  true
}

// Returns what an instruction gave for a row that applies.
internal inline fn Calculator.value(self, row: Row, instruction: Int) -> Int {
  @values[row][instruction]
}
