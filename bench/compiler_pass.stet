// Times a compiler's pass over drawn integer formulas, each optimized by its own call.
// Pass the names of some loads to run just those.
//
// Each line ends with a digest of the answers, so that two builds can be compared.

import egraph { Costs, Expr, Term }
import random { Rng }

const algebra = """
  (+ ?a ?b) => (+ ?b ?a)
  (* ?a ?b) => (* ?b ?a)
  (& ?a ?b) => (& ?b ?a)
  (| ?a ?b) => (| ?b ?a)
  (^ ?a ?b) => (^ ?b ?a)
  (+ ?a (+ ?b ?c)) <=> (+ (+ ?a ?b) ?c)
  (* ?a (* ?b ?c)) <=> (* (* ?a ?b) ?c)
  (& ?a (& ?b ?c)) <=> (& (& ?a ?b) ?c)
  (| ?a (| ?b ?c)) <=> (| (| ?a ?b) ?c)
  (^ ?a (^ ?b ?c)) <=> (^ (^ ?a ?b) ?c)
  (* ?a (+ ?b ?c)) <=> (+ (* ?a ?b) (* ?a ?c))
  (* ?a (- ?b ?c)) <=> (- (* ?a ?b) (* ?a ?c))
  (& ?a (| ?b ?c)) <=> (| (& ?a ?b) (& ?a ?c))
  (- ?a ?b) <=> (+ ?a (neg ?b))
  (neg (neg ?a)) => ?a
  (* (neg ?a) ?b) <=> (neg (* ?a ?b))
  (* ?a 2) => (<< ?a 1)
  (* ?a 4) => (<< ?a 2)
  (* ?a 8) => (<< ?a 3)
  (+ (* ?a ?b) ?c) => (fma ?a ?b ?c)
  (+ ?a ?a) => (* ?a 2)
  (+ ?a 0) => ?a
  (- ?a 0) => ?a
  (* ?a 1) => ?a
  (* ?a 0) => 0
  (- ?a ?a) => 0
  (^ ?a ?a) => 0
  (^ ?a 0) => ?a
  (& ?a ?a) => ?a
  (& ?a 0) => 0
  (| ?a ?a) => ?a
  (| ?a 0) => ?a
  """

table Load | formulas: Int | fewest_operators: Int | most_operators: Int | node_budget: Size {
  small    | 2_000         | 5                     | 30                  | 10_000
  medium   | 100           | 5                     | 30                  | 100_000
  large    | 3             | 250                   | 250                 | 1_000_000
  tiny     | 50_000        | 1                     | 2                   | 100
}

const variables: List<Text> = ["a", "b", "c", "d", "e", "f", "g", "h"]
const constants: List<Text> = ["0", "1", "2", "3", "4", "8"]

// The more often an operator is listed, the more often it's drawn.
const operators: List<Text> = [
  "+", "+", "+", "+", "+", "+", "+", "*", "*", "*", "*", "*", "*", "-", "-", "-", "-", "&", "|",
  "^",
]

// Adds the terms of a formula with this many operators, and returns its root's position.
// allow(deep-input): no load has more than 250 operators
fn draw(edit rng: Rng, edit terms: List<Term>, operator_count: Size) -> Int {
  decreases operator_count

  if operator_count == 0 {
    leaves = if rng.chance(0.3) { constants } else { variables }
    terms.push(Term { operator: leaves[rng.below(leaves.size)] })
  } else {
    on_left = rng.below(operator_count)
    left = draw(edit rng, edit terms, on_left)
    right = draw(edit rng, edit terms, operator_count - 1 - on_left)
    terms.push(Term { operator: operators[rng.below(operators.size)], operands: [left, right] })
  }

  terms.size - 1
}

fn run(load: Load) {
  rules = egraph.parse_rules(algebra)
  costs = Costs.of([("*", 4)])
  var rng = random.new(Int(load) + 1), before = 0, after = 0, saturated = 0, digest: u32 = 0
  start = Clock.monotonic()
  for _ in 0..load.formulas {
    var terms = List<Term>()
    operator_count = rng.between(load.fewest_operators, load.most_operators)
    _ = draw(edit rng, edit terms, operator_count)
    formula = Expr.of(terms)
    best = egraph.optimize(formula, rules, costs, load.node_budget)
    before += costs.total(formula)
    after += best.cost
    saturated += Int(best.stop == :saturated)
    for byte in "{best.expr} {best.stop}".bytes { digest = (digest ^ byte) *% 0x0100_0193 }
  }

  Log.line("{load} took {(Clock.monotonic() - start).ms()} ms")
  Console.print("{load}: cost {before} -> {after}, {saturated} saturated, digest {digest.hex(8)}")
}

fn main() -> u8 {
  names = Env.args().map(name => name.utf8_lossy())
  if not names.all(name => Load.from_name(name) is not none) {
    Log.line("the loads are {Load.all}")
    return 2
  }

  for load in Load.all {
    if names.is_empty() or names.has(load.name) { run(load) }
  }

  0
}
