// Compiles a rewrite rule, such as `(* ?x 2) => (<< ?x 1)`, into registers and steps.
//
// Each distinct subexpression of a rule has a register, which holds a class while the rule runs.
// One that appears twice, on either side, is therefore only matched or built once.

must only panic explicitly

import ./expr { Expr, Term }
import ./formulas { Formulas, Mistake }
import ./graph { Operator }

// Says that a register's class has a node with this operator and these operands.
internal data Step {
  register: Int,
  operator: Operator,
  operands: List<Operand>,
  // The registers of the first two operands, or the blank one for each that's lacking.
  first: Int,
  second: Int,
  // One of those two that an earlier step has set, unless the step is wide.
  known: Int?,
  // A new node joins this register's class, or a new one if it's the blank.
  into: Int,
  // For a calculation, the instruction that gives its number. The operator is then `unnamed_leaf`.
  calculated: Int? = none,
}

// A calculation's leaf only gets its name when a match is applied. No node has this operator, since
// a name can't be empty.
const unnamed_leaf = Operator { name: "", arity: 0 }

// What a register stands for while its rule is compiled.
type Content =
  // Its operands are registers too.
  | term(Term)
  // The number that this instruction of the rule's formulas gives.
  | calculation(Int)

// A match sets a register where it's first mentioned, and compares with it after that.
internal data Operand { register: Int, is_first_mention: Bool }

// The forms of left side that are matched in different ways.
internal type Shape =
  | variable
  // One operator, on at most two different variables.
  | single
  // The same, with another such operator or a constant in place of one variable.
  | nested
  | other

table fewest_searches(shape: Shape) -> Size {
  :variable         => 0
  :single or :other => 1
  :nested           => 2
}

pub type Rule {
  // The last register, which always holds `no_class`.
  internal readonly blank: Size,
  // The left side, with each term before its operands. It's empty if that side is a variable.
  internal readonly searches: List<Step>,
  // The terms that only the right side has, each after its operands.
  internal readonly builds: List<Step>,
  // The registers that a match sets and that are needed to apply it.
  internal readonly inputs: List<Int>,
  // The registers of the two sides.
  internal readonly left: Int,
  internal readonly right: Int,
  // How far below its root the left side has an operator.
  internal readonly reach: Size,
  internal readonly shape: Shape,
  internal readonly formulas: Formulas,
} where searches.size >= fewest_searches(shape)
  claim @is_well_formed()

// Whether applying a match only reads the registers that a batch has, and builds whole nodes.
internal spec fn Rule.is_well_formed(self) -> Bool {
  opaque

  first_build = @blank - @builds.size
  0 <= @left < first_build
    and @is_in_batch(@left)
    and @is_in_batch(@right)
    and (every input in @inputs { 0 <= input < first_build })
    and every at, build in @builds {
      build.register == first_build + at
        and build.is_whole(@blank)
        and (build.into == @left or build.into == @blank)
        and every operand in build.operands { @is_in_batch(operand.register) }
    }
}

// Whether a register is an input, the result of a build, or the blank.
internal spec fn Rule.is_in_batch(self, register: Int) -> Bool {
  @inputs.has(register) or @blank - @builds.size <= register <= @blank
}

internal spec fn Step.is_whole(self, blank: Int) -> Bool {
  @operator.arity == @operands.size
    and @first == (if @operands.size > 0 { @operands[0].register } else { blank })
    and @second == (if @operands.size > 1 { @operands[1].register } else { blank })
}

internal fn Rule.step_count(self) -> Size { @searches.size + @builds.size }

// Whether the rule has a calculation or a condition.
internal inline fn Rule.calculates(self) -> Bool { not @formulas.is_empty() }

pub fn any_calculates(rules: [Rule]) -> Bool { rules.any(rule => rule.calculates()) }

// A `?` by itself is an ordinary name, as in `(? condition a b)`.
internal fn is_variable(term: Term) -> Bool {
  term.operator.size > 1 and term.operator.starts_with("?")
}

// rule_text.stet has checked the names and variables, so only a formula can have a mistake.
internal fn compile(left_side: Expr, right_side: Expr, conditions: [Expr]) -> Rule fails Mistake {
  var registers = Map<Content, Int>(), formulas = Formulas.new()
  left = assign_registers(edit registers, left_side, Map())
  (left_count, variables) = (registers.size, variables_in(registers))
  for condition in conditions { formulas.add_condition(condition, variables) }
  calculations = formulas.add_calculations(right_side, variables)
  right = assign_registers(edit registers, right_side, calculations)
  contents = registers.keys()
  (searches, builds) = (searches_of(contents, left), builds_of(contents, left, left_count))
  inputs = inputs_of(builds, left, right, formulas.variables, left_count)
  (reach, shape) = (reach_of(left_side), shape_of(searches))
  Rule { blank: contents.size, searches, builds, inputs, left, right, reach, shape, formulas }
}

fn variables_in(registers: Map<Content, Int>) -> Map<Text, Size> {
  proved require are_assigned(registers)

  var variables = Map<Text, Size>()
  for content, register in registers {
    if content is :term(term) and is_variable(term) { variables[term.operator] = register }
  }

  variables
}

spec fn Content.is_within(self, register_count: Int) -> Bool {
  if self is :term(term) {
    every operand in term.operands { 0 <= operand < register_count }
  }
}

spec fn are_registers(contents: [Content]) -> Bool {
  every content in contents { content.is_within(contents.size) }
}

fn searches_of(contents: [Content], left: Int) -> List<Step> {
  proved require are_registers(contents) and 0 <= left < contents.size

  var is_set = List.filled(contents.size, false), searches = List<Step>()
  var to_search = Deque<Int>()
  to_search.push_back(left)
  while to_search.pop_front() is some(register) {
    invariant every waiting in to_search { 0 <= waiting < contents.size }
    decreases is_set.count(set => not set) + to_search.size

    if contents[register] is :term(term) and is_variable(term) { continue }
    step = step_for(register, contents[register], edit is_set)
    spec waiting = to_search.size
    for at, operand in step.operands {
      invariant every other in to_search { 0 <= other < contents.size }
      invariant to_search.size == waiting + step.operands[..at].count(done => done.is_first_mention)

      if not operand.is_first_mention { continue }

      // A constant goes first, since it rules out most candidates and never multiplies them.
      if contents[operand.register] is :term(below) and below.operands.is_empty() {
        to_search.push_front(operand.register)
      } else {
        to_search.push_back(operand.register)
      }
    }

    searches.push(step)
  }

  searches
}

// The first `left_count` registers are the left side's.
fn builds_of(contents: [Content], left: Int, left_count: Size) -> List<Step> {
  proved require are_registers(contents) and left_count <= contents.size
  claim result.size == contents.size - left_count
  claim every at, build in result {
    build.register == left_count + at
      and (build.into == left or build.into == contents.size)
      and build.is_whole(contents.size)
      and every operand in build.operands { 0 <= operand.register < contents.size }
  }

  var is_set = List.filled(contents.size, true), builds = List<Step>()
  for register in left_count..contents.size {
    invariant builds.size == register - left_count

    builds.push(step_for(register, contents[register], edit is_set))
  }

  // The right side's root goes straight into the left's class, which saves a merge.
  if edit builds.last() is some(root) { root.into = left }
  builds
}

fn inputs_of(
  builds: [Step],
  left: Int,
  right: Int,
  variables: [Size],
  left_count: Size,
) -> List<Int> {
  proved require 0 <= left < left_count and right >= 0
  proved require every build in builds {
    every operand in build.operands { operand.register >= 0 }
  }

  claim every input in result { 0 <= input < left_count }
  claim result.has(left) and (result.has(right) or right >= left_count)
  claim every build in builds {
    every operand in build.operands {
      result.has(operand.register) or operand.register >= left_count
    }
  }

  var inputs = Set.of([left, right])
  inputs.extend(variables)
  for at, build in builds {
    invariant inputs.has(left) and inputs.has(right) and every input in inputs { input >= 0 }
    invariant every done in 0..at {
      every operand in builds[done].operands { inputs.has(operand.register) }
    }

    inputs.extend(build.operands.map(operand => operand.register))
  }

  inputs.retain(register => register < left_count)
  inputs.keys()
}

spec fn are_assigned(registers: Map<Content, Int>) -> Bool {
  every content, register in registers {
    0 <= register < registers.size and content.is_within(registers.size)
  }
}

// Gives a register to each term that has none yet, and returns the root's. `calculations` has the
// instruction for each term that's a `#calc`, by its position.
fn assign_registers(
  edit registers: Map<Content, Int>,
  side: Expr,
  calculations: Map<Int, Int>,
) -> Int {
  proved require are_assigned(registers)
  claim are_assigned(registers)
    and 0 <= result < registers.size
    and registers.size >= old registers.size

  // What's inside a calculation isn't built, and mustn't affect the order of what is.
  var terms = copy side.terms
  for at, edit term in terms {
    if calculations.has(at) { term.operands.clear() }
  }

  var assigned = List.filled(terms.size, -1)
  order = expr.reading_order(terms)
  for turn, at in order {
    invariant are_assigned(registers) and registers.size >= old registers.size
    invariant assigned.size == terms.size
      and every done in 0..turn { 0 <= assigned[order[done]] < registers.size }

    content: Content = if calculations.get(at) is some(instruction) {
      :calculation(instruction)
    } else {
      :term(Term { ..terms[at], operands: terms[at].operands.map(operand => assigned[operand]) })
    }

    assigned[at] = registers.get_or_insert(content, registers.size)
  }

  assigned[assigned.size - 1]
}

fn step_for(register: Int, content: Content, edit is_set: [Bool]) -> Step {
  proved require content.is_within(is_set.size)
  claim result.register == register and result.into == is_set.size and result.is_whole(is_set.size)
  claim is_set.count(set => not set) + result.operands.count(operand => operand.is_first_mention)
    == (old is_set).count(set => not set)
  claim every operand in result.operands { 0 <= operand.register < is_set.size }

  blank = is_set.size
  term = match content {
    :term(term) => term
    :calculation(instruction) => return Step {
      register,
      operator: unnamed_leaf,
      operands: [],
      first: blank,
      second: blank,
      known: none,
      into: blank,
      calculated: instruction,
    }
  }

  known = if term.operands.size <= 2 {
    term.operands.filter(at => is_set[at]).first()
  } else {
    none
  }

  var operands = List<Operand>()
  for operand in term.operands {
    is_first_mention = not replace(edit is_set[operand], true)
    operands.push(Operand { register: operand, is_first_mention })
  }

  (first, second) = (term.operands.get(0) else blank, term.operands.get(1) else blank)
  operator = Operator { name: term.operator, arity: operands.size }
  Step { register, operator, operands, first, second, known, into: blank }
}

fn shape_of(searches: [Step]) -> Shape {
  claim searches.size >= fewest_searches(result)

  is_simple = searches.all(search => {
    search.operands.size <= 2 and search.operands.all(operand => operand.is_first_mention)
  })

  match searches.size {
    0 => :variable
    1 if is_simple => :single
    2 if is_simple => :nested
    else => :other
  }
}

fn reach_of(side: Expr) -> Size {
  var heights = List<Int>()
  for done, term in side.terms {
    invariant heights.size == done and every height in heights { 0 <= height <= done }

    below = term.operands.map(at => heights[at]).max() else 0
    heights.push(if is_variable(term) { 0 } else { below + 1 })
  }

  max(heights[heights.size - 1] - 1, 0)
}
