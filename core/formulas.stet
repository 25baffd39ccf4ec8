// A rule's conditions and calculations, compiled into one list of instructions on numbers.
//
// A match only applies if all of them have a value, and an operation has none if an operand has
// none. So they're worked out together, and the first instruction that has no value rules the match
// out.

must only panic explicitly

import ./arithmetic { Operation, number_named }
import ./expr { Expr, Term, are_in_order }

// Why a rule is refused.
internal data Mistake { message: Text }

// An input is a position in Formulas.variables, and an operand is that of an earlier instruction.
type Instruction = number(Int) | input(Int) | operation(Operation, Int, Int)

internal type Formulas {
  // The register of each variable that's read, as often as it's mentioned.
  internal readonly variables: List<Size> = [],
  instructions: List<Instruction> = [],
  // The instructions that mustn't give 0.
  conditions: List<Int> = [],
}
  claim every at, instruction in @instructions { instruction.is_in_range(at, @variables.size) }
  claim every condition in @conditions { 0 <= condition < @instructions.size }

spec fn Instruction.is_in_range(self, at: Int, input_count: Int) -> Bool {
  match self {
    :number(_) => true
    :input(position) => 0 <= position < input_count
    :operation(_, first, second) => 0 <= first < at and 0 <= second < at
  }
}

internal fn Formulas.new() -> Formulas { Formulas {} }

internal inline fn Formulas.is_empty(self) -> Bool { @instructions.is_empty() }

// Here and below, `variables` has the register of each of the left side's.
internal fn Formulas.add_condition(edit self, condition: Expr, variables: Map<Text, Size>)
    fails Mistake {
  terms = condition.terms
  positions = @add_instructions(terms, List.filled(terms.size, true), variables)
  @conditions.push(positions[terms.size - 1])
}

// Adds each `(#calc E)` of a right side. Returns the instruction that gives each one's number, by
// the position of its term.
internal fn Formulas.add_calculations(
  edit self,
  side: Expr,
  variables: Map<Text, Size>,
) -> Map<Int, Int> fails Mistake {
  positions = @add_instructions(side.terms, terms_in_calculations(side.terms), variables)
  var results = Map<Int, Int>()
  for at, term in side.terms {
    if term.operator != "#calc" { continue }
    [formula] = term.operands
      else fail Mistake { message: "#calc takes 1 operand, not {term.operands.size}" }

    results[at] = positions[formula]
  }

  results
}

fn terms_in_calculations(terms: [Term]) -> List<Bool> {
  proved require are_in_order(terms)
  claim result.size == terms.size and has_marked_operands(terms, result)

  var is_inside = List.filled(terms.size, false)
  for at, term in reverse terms {
    if not is_inside[at] and term.operator != "#calc" { continue }
    for operand in term.operands { is_inside[operand] = true }
  }

  is_inside
}

// Whether the operands of each marked term are marked too.
spec fn has_marked_operands(terms: [Term], is_marked: [Bool]) -> Bool {
  every at, term in terms {
    if is_marked.get(at) == true {
      every operand in term.operands { is_marked.get(operand) == true }
    }
  }
}

// Adds an instruction for each chosen term, and returns where each term's is.
fn Formulas.add_instructions(
  edit self,
  terms: [Term],
  is_chosen: [Bool],
  variables: Map<Text, Size>,
) -> List<Int> fails Mistake {
  proved require are_in_order(terms)
    and is_chosen.size == terms.size
    and has_marked_operands(terms, is_chosen)
  claim if succeeds {
    result.size == terms.size
      and every at, position in result { not is_chosen[at] or 0 <= position < @instructions.size }
  }

  var positions = List<Int>()
  for at, term in terms {
    invariant positions.size == at and every done, position in positions {
      not is_chosen[done] or 0 <= position < @instructions.size
    }

    positions.push(@instructions.size)
    if not is_chosen[at] { continue }
    @add_instruction(term.operator, term.operands.map(operand => positions[operand]), variables)
  }

  positions
}

fn Formulas.add_instruction(edit self, name: Str, operands: [Int], variables: Map<Text, Size>)
    fails Mistake {
  proved require every operand in operands { 0 <= operand < @instructions.size }
  claim if succeeds { @instructions.size == old @instructions.size + 1 }

  if not operands.is_empty() {
    operation = operation_named(name, operands.size)
    @instructions.push(:operation(operation, operands[0], operands[operands.size - 1]))
  } else if variables.get(name) is some(register) {
    @variables.push(register)
    @instructions.push(:input(@variables.size - 1))
  } else if number_named(name) is some(number) {
    @instructions.push(:number(number))
  } else {
    fail Mistake { message: "{name} isn't a number or a variable of the left side" }
  }
}

fn operation_named(name: Str, arity: Size) -> Operation fails Mistake {
  operation = Operation.all.first_where(known => known.symbol == name)
    else fail Mistake { message: "{name} isn't an operation on numbers" }

  if arity != operation.arity {
    fail Mistake { message: "{name} takes {operation.arity.with_noun("operand")}, not {arity}" }
  }

  operation
}

// Returns whether a match applies, given each variable's value. If so, `values` has each
// instruction's.
internal inline fn Formulas.work_out(self, inputs: [Int], edit values: List<Int>) -> Bool {
  proved require inputs.size == @variables.size
  claim result
    == ((every at in 0..@instructions.size { value_of(@instructions, at, inputs) is not none })
      and every condition in @conditions { value_of(@instructions, condition, inputs) != 0 })
  claim if result {
    values.size == @instructions.size
      and every at, value in values { value_of(@instructions, at, inputs) == value }
  }

  values.clear()
  for at, instruction in @instructions {
    invariant values.size == at
      and every done, value in values { value_of(@instructions, done, inputs) == value }

    value: Int? = match instruction {
      :number(number) => number
      :input(position) => inputs[position]
      :operation(operation, first, second) => operation.apply(values[first], values[second])
    }

    values.push(value else return false)
  }

  @conditions.all(condition => values[condition] != 0)
}

// What an instruction means, given each variable's value.
spec fn value_of(instructions: [Instruction], at: Int, inputs: [Int]) -> Int? {
  decreases max(at, 0)

  match try instructions.get(at) {
    :number(number) => number
    :input(position) => inputs.get(position)
    :operation(operation, first, second) => {
      if first >= at or second >= at or at == 0 { return none }
      a = try value_of(instructions, first, inputs)
      b = try value_of(instructions, second, inputs)
      if min(a, b) < Int.min_value() or max(a, b) > Int.max_value() { return none }
      operation.apply(a, b)
    }
  }
}
