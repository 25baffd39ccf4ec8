// A slow and obvious e-graph for the tests to compare with. It shares no code with the real one.

import random { Rng }

pub data Tree { name: Text, children: List<Tree> = [] }

pub fn Tree.written(self) -> Text {
  if @children.is_empty() { return @name }
  "({@name} {@children.map(child => child.written()).join(" ")})"
}

// There are few operators, so that trees overlap. `f` has two arities, and `h` has too many
// operands to be stored inline.
const operators: List<(Text, Int)> = [("f", 1), ("g", 1), ("f", 2), ("+", 2), ("h", 3)]

pub fn random_tree(edit rng: Rng, depth: Int, leaves: [Str] = ["a", "b", "c"]) -> Tree {
  if depth == 0 or rng.chance(0.25) { return Tree { name: leaves[rng.below(leaves.size)] } }
  (name, arity) = operators[rng.below(operators.size)]
  Tree { name, children: List.filled_by(arity, _ => random_tree(edit rng, depth - 1, leaves)) }
}

// Operands are positions in Model.entries. Entries with the same label are equal.
data Entry { name: Text, operands: List<Int>, label: Int }

pub data Model { entries: List<Entry> = [] }

// Returns the position of an entry for the tree.
pub fn Model.add(edit self, tree: Tree) -> Int {
  operands = tree.children.map(child => @add(child))
  @add_entry(tree.name, operands)
}

fn Model.add_entry(edit self, name: Str, operands: [Int]) -> Int {
  entry = Entry { name, operands, label: @entries.size }
  key = @key(entry)
  if @entries.find_where(other => other.name == name and @key(other) == key) is some(at) {
    return at
  }

  @entries.push(entry)
  entry.label
}

fn Model.key(self, entry: Entry) -> (Text, List<Int>) {
  (entry.name, entry.operands.map(operand => @label(operand)))
}

pub fn Model.label(self, at: Int) -> Int { @entries[at].label }

// Makes two entries equal, along with everything that follows from that.
pub fn Model.merge(edit self, a: Int, b: Int) {
  (kept, dropped) = (@label(a), @label(b))
  if kept == dropped { return }
  for edit entry in @entries {
    if entry.label == dropped { entry.label = kept }
  }

  var first_with = Map<(Text, List<Int>), Int>()
  for at in 0..@entries.size {
    twin = first_with.get_or_insert(@key(@entries[at]), at)
    if @label(twin) != @label(at) { return @merge(twin, at) }
  }
}

pub fn Model.node_count(self) -> Int { Set.of(@entries.map(entry => @key(entry))).size }

pub fn Model.class_count(self) -> Int { Set.of(@entries.map(entry => entry.label)).size }

// Returns the lowest cost of any tree that equals an entry, by improving all costs until none
// moves.
pub fn Model.lowest_cost(self, at: Int, prices: Map<Text, u32>) -> Int {
  var lowest = Map<Int, Int>(), has_improved = true
  while has_improved {
    has_improved = false
    for entry in @entries {
      if not entry.operands.all(operand => lowest.has(@label(operand))) { continue }
      cost = Int(prices[entry.name]) + entry.operands.sum(operand => lowest[@label(operand)])
      if lowest.get(entry.label) is some(known) and known <= cost { continue }
      lowest[entry.label] = cost
      has_improved = true
    }
  }

  lowest[@label(at)]
}

// Gives a price to every name that `random_tree` uses. Many are free, and many are tied.
pub fn random_prices(edit rng: Rng) -> Map<Text, u32> {
  var prices = Map<Text, u32>()
  for name in ["a", "b", "c", "f", "g", "+", "h"] { prices[name] = u32(rng.below(4).pow(2)) }
  prices
}

pub data Rewrite { left: Tree, right: Tree }

pub fn written_rules(rewrites: [Rewrite]) -> Text {
  rewrites.map(rewrite => "{rewrite.left.written()} => {rewrite.right.written()}").join("\n")
}

pub fn random_rewrite(edit rng: Rng) -> Rewrite {
  left = random_tree(edit rng, rng.between(1, 3), ["?x", "?y", "?x", "?z", "a"])
  candidates: List<Str> = ["?x", "?y", "?z"]
  leaves = candidates.filter(name => left.written().contains(name)) + ["b"]
  Rewrite { left, right: random_tree(edit rng, rng.below(3), leaves) }
}

// Returns a pattern's shape with random leaves, so that it may match once some leaves are merged.
pub fn near_match(edit rng: Rng, pattern: Tree) -> Tree {
  if pattern.children.is_empty() { return random_tree(edit rng, 0) }
  Tree { name: pattern.name, children: pattern.children.map(child => near_match(edit rng, child)) }
}

// Finds every match of every rewrite, and then applies them all.
pub fn Model.run_round(edit self, rewrites: [Rewrite]) {
  var found = List<(Tree, Int, Map<Text, Int>)>()
  for rewrite in rewrites {
    for label in Set.of(@entries.map(entry => entry.label)) {
      for bound in @matches(rewrite.left, label, Map()) {
        found.push((rewrite.right, label, bound))
      }
    }
  }

  for (right, label, bound) in found { @merge(label, @instantiate(right, bound)) }
}

// Returns each way to extend the bindings so that the pattern is equal to the label's entries.
fn Model.matches(
  self,
  pattern: Tree,
  label: Int,
  take bound: Map<Text, Int>,
) -> List<Map<Text, Int>> {
  if pattern.name.starts_with("?") {
    known = bound.get_or_insert(pattern.name, label)
    return if known == label { [bound] } else { [] }
  }

  var found = List<Map<Text, Int>>()
  for (name, operands) in Set.of(@entries.filter(e => e.label == label).map(e => @key(e))) {
    if name != pattern.name or operands.size != pattern.children.size { continue }
    var ways: List<Map<Text, Int>> = [bound]
    for at, child in pattern.children {
      ways = ways.flat_map(way => @matches(child, operands[at], way))
    }

    found.append(ways)
  }

  found
}

fn Model.instantiate(edit self, pattern: Tree, bound: Map<Text, Int>) -> Int {
  if bound.get(pattern.name) is some(label) { return label }
  operands = pattern.children.map(child => @instantiate(child, bound))
  @add_entry(pattern.name, operands)
}
