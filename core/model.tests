// A slow and obvious e-graph for the tests to compare with. It shares no code with the real one.

import random { Rng }

pub data Tree { name: Text, children: List<Tree> = [] }

pub fn Tree.written(self) -> Text {
  if @children.is_empty() { return @name }
  "({@name} {@children.map(child => child.written()).join(" ")})"
}

// There are few operators, so that trees overlap. `f` has two arities, and `h` has too many
// operands to be stored inline.
pub const tree_operators: List<(Text, Int)> = [("f", 1), ("g", 1), ("f", 2), ("+", 2), ("h", 3)]

pub fn random_tree(edit rng: Rng, depth: Int, leaves: [Str] = ["a", "b", "c"]) -> Tree {
  if depth == 0 or rng.chance(0.25) { return Tree { name: leaves[rng.below(leaves.size)] } }
  (name, arity) = tree_operators[rng.below(tree_operators.size)]
  Tree { name, children: List.filled_by(arity, _ => random_tree(edit rng, depth - 1, leaves)) }
}

// Operands are positions in Model.entries. Entries with the same label are equal.
data Entry { name: Text, operands: List<Int>, label: Int }

pub data Model { entries: List<Entry> = [] }

// Returns the position of an entry for the tree.
pub fn Model.add(edit self, tree: Tree) -> Int {
  operands = tree.children.map(child => @add(child))
  @add_entry(tree.name, operands)
}

fn Model.add_entry(edit self, name: Str, operands: [Int]) -> Int {
  entry = Entry { name, operands, label: @entries.size }
  key = @key(entry)
  if @entries.find_where(other => other.name == name and @key(other) == key) is some(at) {
    return at
  }

  @entries.push(entry)
  entry.label
}

fn Model.key(self, entry: Entry) -> (Text, List<Int>) {
  (entry.name, entry.operands.map(operand => @label(operand)))
}

pub fn Model.label(self, at: Int) -> Int { @entries[at].label }

// Makes two entries equal, along with everything that follows from that.
pub fn Model.merge(edit self, a: Int, b: Int) {
  (kept, dropped) = (@label(a), @label(b))
  if kept == dropped { return }
  for edit entry in @entries {
    if entry.label == dropped { entry.label = kept }
  }

  var first_with = Map<(Text, List<Int>), Int>()
  for at in 0..@entries.size {
    twin = first_with.get_or_insert(@key(@entries[at]), at)
    if @label(twin) != @label(at) { return @merge(twin, at) }
  }
}

pub fn Model.node_count(self) -> Int { Set.of(@entries.map(entry => @key(entry))).size }

pub fn Model.class_count(self) -> Int { Set.of(@entries.map(entry => entry.label)).size }

// Returns the lowest cost of any tree that equals an entry, by improving all costs until none
// moves.
pub fn Model.lowest_cost(self, at: Int, prices: Map<Text, u32>) -> Int {
  var lowest = Map<Int, Int>(), has_improved = true
  while has_improved {
    has_improved = false
    for entry in @entries {
      if not entry.operands.all(operand => lowest.has(@label(operand))) { continue }
      cost = Int(prices[entry.name]) + entry.operands.sum(operand => lowest[@label(operand)])
      if lowest.get(entry.label) is some(known) and known <= cost { continue }
      lowest[entry.label] = cost
      has_improved = true
    }
  }

  lowest[@label(at)]
}

pub data Rewrite { left: Tree, right: Tree, conditions: List<Tree> = [] }

pub fn written_rules(rewrites: [Rewrite]) -> Text {
  lines = rewrites.map(rewrite => {
    conditions = rewrite.conditions.map(condition => " #if {condition.written()}")
    "{rewrite.left.written()} => {rewrite.right.written()}{conditions.join("")}"
  })

  lines.join("\n")
}

pub fn random_rewrite(edit rng: Rng) -> Rewrite {
  left = random_tree(edit rng, rng.between(1, 3), ["?x", "?y", "?x", "?z", "a"])
  candidates: List<Str> = ["?x", "?y", "?z"]
  leaves = candidates.filter(name => left.written().contains(name)) + ["b"]
  Rewrite { left, right: random_tree(edit rng, rng.below(3), leaves) }
}

// Returns a pattern's shape with random leaves, so that it may match once some leaves are merged.
pub fn near_match(edit rng: Rng, pattern: Tree) -> Tree {
  if pattern.children.is_empty() { return random_tree(edit rng, 0) }
  Tree { name: pattern.name, children: pattern.children.map(child => near_match(edit rng, child)) }
}

// Finds every match of every rewrite, and then applies them all.
pub fn Model.run_round(edit self, rewrites: [Rewrite]) {
  var found = List<(Tree, Int, Map<Text, Int>)>()
  for rewrite in rewrites {
    for label in Set.of(@entries.map(entry => entry.label)) {
      for bound in @matches(rewrite.left, label, Map()) {
        if not rewrite.conditions.all(test => (@value(test, bound) else 0) != 0) { continue }
        right = @calculated(rewrite.right, bound) else continue
        found.push((right, label, bound))
      }
    }
  }

  for (right, label, bound) in found { @merge(label, @instantiate(right, bound)) }
}

// Returns each way to extend the bindings so that the pattern is equal to the label's entries.
fn Model.matches(
  self,
  pattern: Tree,
  label: Int,
  take bound: Map<Text, Int>,
) -> List<Map<Text, Int>> {
  if pattern.name.starts_with("?") {
    known = bound.get_or_insert(pattern.name, label)
    return if known == label { [bound] } else { [] }
  }

  var found = List<Map<Text, Int>>()
  for (name, operands) in Set.of(@entries.filter(e => e.label == label).map(e => @key(e))) {
    if name != pattern.name or operands.size != pattern.children.size { continue }
    var ways: List<Map<Text, Int>> = [bound]
    for at, child in pattern.children {
      ways = ways.flat_map(way => @matches(child, operands[at], way))
    }

    found.append(ways)
  }

  found
}

fn Model.instantiate(edit self, pattern: Tree, bound: Map<Text, Int>) -> Int {
  if bound.get(pattern.name) is some(label) { return label }
  operands = pattern.children.map(child => @instantiate(child, bound))
  @add_entry(pattern.name, operands)
}

pub fn as_number(name: Str) -> Int? {
  digits = name.trim_prefix("-")
  if name != "0" and digits.get(0) is not some('1'..='9') { return none }
  name.to_int()
}

// Returns the numbers that have a label, lowest first.
fn Model.numbers(self, label: Int) -> List<Int> {
  leaves = @entries.filter(entry => entry.label == label and entry.operands.is_empty())
  leaves.filter_map(entry => as_number(entry.name)).sorted()
}

// Returns the lowest two numbers that are equal.
pub fn Model.contradiction(self) -> (Int, Int)? {
  pairs = @entries.filter_map(entry => {
    [smaller, larger, ..] = @numbers(entry.label) else return none
    some((smaller, larger))
  })

  pairs.min()
}

// Returns a right side with its calculations done, or none if one has no value.
fn Model.calculated(self, pattern: Tree, bound: Map<Text, Int>) -> Tree? {
  if pattern.name == "#calc" {
    return Tree { name: "{try @value(pattern.children[0], bound)}" }
  }

  var children = List<Tree>()
  for child in pattern.children { children.push(try @calculated(child, bound)) }
  Tree { name: pattern.name, children }
}

fn Model.value(self, formula: Tree, bound: Map<Text, Int>) -> Int? {
  if bound.get(formula.name) is some(label) { return @numbers(label).first() }
  if formula.children.is_empty() { return as_number(formula.name) }
  var operands = List<Int>()
  for child in formula.children { operands.push(try @value(child, bound)) }
  operate(formula.name, operands)
}

fn two_to(power: Int) -> i128 {
  if power == 0 { 1 } else { 2 * two_to(power - 1) }
}

fn low_bits(count: Int, number: i128) -> Int {
  var low = number % two_to(count)
  if low < 0 { low += two_to(count) }
  Int(if low >= two_to(count - 1) { low - two_to(count) } else { low })
}

// Works in 128 bits, where nothing overflows.
pub fn operate(name: Str, operands: [Int]) -> Int? {
  (first, last) = (operands[0], operands[operands.size - 1])
  (a, b) = (i128(first), i128(last))
  match name {
    "/" | "%" if b == 0 or (a == -two_to(63) and b == -1) => none
    "<<" | ">>" if b < 0 or b > 63 => none
    "wrap" if a < 1 or a > 64 => none
    "+" => low_bits(64, a + b)
    "-" => low_bits(64, a - b)
    "*" => low_bits(64, a * b)
    "/" => Int(a / b)
    "%" => Int(a - a / b * b)
    "&" => first & last
    "|" => first | last
    "^" => first ^ last
    "<<" => low_bits(64, a * two_to(last))
    ">>" => Int(if a >= 0 { a / two_to(last) } else { (a + 1) / two_to(last) - 1 })
    "==" => Int(a == b)
    "!=" => Int(a != b)
    "<" => Int(a < b)
    "<=" => Int(a <= b)
    ">" => Int(a > b)
    ">=" => Int(a >= b)
    "log2" => List.filled_by(63, power => two_to(power)).find(a)
    "wrap" => low_bits(first, b)
    else => panic("rules have no other operation")
  }
}

const operations: List<Str> = [
  "+", "-", "*", "/", "%", "&", "|", "^", "<<", ">>", "==", "!=", "<", "<=", ">", ">=", "log2",
  "wrap",
]

pub const numerals: List<Str> = ["0", "1", "2", "-1", "64", "-9223372036854775808"]

pub fn random_formula(edit rng: Rng, depth: Int, variables: [Str]) -> Tree {
  if depth == 0 {
    leaves = if variables.is_empty() or rng.chance(0.3) { numerals[..] } else { variables }
    return Tree { name: leaves[rng.below(leaves.size)] }
  }

  name = operations[rng.below(operations.size)]
  arity = if name == "log2" { 1 } else { 2 }
  Tree {
    name,
    children: List.filled_by(arity, _ => random_formula(edit rng, rng.below(depth), variables)),
  }
}

// Puts a calculation in place of each `b`.
fn with_calculations(edit rng: Rng, tree: Tree, variables: [Str]) -> Tree {
  if tree.name == "b" {
    return Tree { name: "#calc", children: [random_formula(edit rng, rng.below(3), variables)] }
  }

  Tree {
    ..tree,
    children: tree.children.map(child => with_calculations(edit rng, child, variables)),
  }
}

// Returns a rewrite that has a calculation, a condition or both.
pub fn random_calculating_rewrite(edit rng: Rng) -> Rewrite {
  var rewrite = random_rewrite(edit rng)
  candidates: List<Str> = ["?x", "?y", "?z"]
  variables = candidates.filter(name => rewrite.left.written().contains(name))
  rewrite.right = with_calculations(edit rng, rewrite.right, variables)
  count = rng.below(2) + Int(not rewrite.right.written().contains("#calc"))
  rewrite.conditions = List.filled_by(count, _ => random_formula(edit rng, rng.below(2), variables))
  rewrite
}
