// Compares the package with its plain version, down to how ties are broken.

import egraph { ClassId, Costs, EGraph, Expr }
import random { Rng }
import ./helpers { Operators, random_costs, usual_costs }
import ./plain { Plain, Written }

// The two versions, after the same calls.
data Pair { fast: EGraph = EGraph.new(), plain: Plain = Plain {}, added: List<(ClassId, Int)> = [] }

fn Pair.add(edit self, text: Str) {
  expr = Expr.parse(text)
  (fast, plain) = (@fast.add(expr), @plain.add(expr))
  expect Int(fast) == plain
  @added.push((fast, plain))
}

// Takes two positions in `added`.
fn Pair.merge(edit self, a: Int, b: Int) {
  @fast.merge(@added[a].0, @added[b].0)
  @plain.merge(@added[a].1, @added[b].1)
}

fn Pair.saturate(edit self, rules: [Text], node_budget: Size, max_rounds: Size? = none) {
  written = rules.map(rule => {
    parts = rule.replace("=>", "#if").split_text("#if").map(part => Expr.parse(part))
    Written { left: parts[0], right: parts[1], conditions: parts[2..] }
  })

  stop = @fast.saturate(egraph.parse_rules(rules.join("\n")), node_budget, max_rounds)
  expect stop == @plain.saturate(written, node_budget, max_rounds)
  expect @fast.counts() == @plain.counts()
}

fn Pair.extract_all(edit self, costs: Costs) {
  for (fast, plain) in @added {
    expect @fast.extract(fast, costs) == @plain.extract(plain, costs)
  }
}

fn draw(edit rng: Rng, depth: Int, operators: Operators, leaves: [Text]) -> Text {
  if depth == 0 or rng.chance(0.15) { return leaves[rng.below(leaves.size)] }
  (name, arity) = operators[rng.below(operators.size)]
  "({name} {List.filled_by(arity, _ => draw(edit rng, depth - 1, operators, leaves)).join(" ")})"
}

const algebra: List<Text> = [
  "(+ ?a ?b) => (+ ?b ?a)",
  "(* ?a ?b) => (* ?b ?a)",
  "(+ ?a (+ ?b ?c)) => (+ (+ ?a ?b) ?c)",
  "(+ (+ ?a ?b) ?c) => (+ ?a (+ ?b ?c))",
  "(* ?a (* ?b ?c)) => (* (* ?a ?b) ?c)",
  "(* ?a (+ ?b ?c)) => (+ (* ?a ?b) (* ?a ?c))",
  "(+ (* ?a ?b) (* ?a ?c)) => (* ?a (+ ?b ?c))",
  "(- ?a ?b) => (+ ?a (neg ?b))",
  "(+ ?a (neg ?b)) => (- ?a ?b)",
  "(neg (neg ?a)) => ?a",
  "(* (neg ?a) ?b) => (neg (* ?a ?b))",
  "(* ?a 2) => (<< ?a 1)",
  "(+ (* ?a ?b) ?c) => (fma ?a ?b ?c)",
  "(fma ?a 1 ?c) => (+ ?a ?c)",
  "(+ ?a ?a) => (* ?a 2)",
  "(+ ?a 0) => ?a",
  "(* ?a 1) => ?a",
  "(* ?a 0) => 0",
  "(- ?a ?a) => 0",
]

const folding: List<Text> = [
  "(+ ?a ?b) => (#calc (+ ?a ?b))",
  "(- ?a ?b) => (#calc (- ?a ?b))",
  "(* ?a ?b) => (#calc (* ?a ?b))",
  "(neg ?a) => (#calc (- 0 ?a))",
  "(+ (+ ?x ?a) ?b) => (+ ?x (#calc (+ ?a ?b)))",
  "(fma ?a ?b ?x) => (+ (#calc (* ?a ?b)) ?x)",
  "(* ?x ?n) => (<< ?x (#calc (log2 ?n))) #if (> ?n 1)",
  "(* (neg ?x) ?n) => (fma ?x (#calc (- 0 ?n)) (#calc 0))",
  "?n => (neg (#calc (- 0 ?n))) #if (< ?n 0)",
]

fn compare_on_algebra(seed: u32, more_rules: [Text] = []) {
  operators: Operators = [("+", 2), ("+", 2), ("*", 2), ("*", 2), ("-", 2)]
  leaves: List<Text> = ["x", "y", "z", "w", "0", "1", "2"]
  var rng = random.new(seed), pair = Pair {}, rules = algebra + more_rules
  if rng.chance(0.5) { rng.shuffle(edit rules) }
  pair.add(draw(edit rng, 4, operators, leaves))
  pair.saturate(rules, rng.below(600))
  pair.extract_all(usual_costs())
  pair.extract_all(random_costs(edit rng, operators, leaves, price_count: 3))
}

test "algebra gives the plain version's answers, at any budget" (seed: u32) {
  set_time_limit(120s)
  compare_on_algebra(seed)
}

test "algebra with folding gives the plain version's answers, at any budget" (seed: u32) {
  set_time_limit(120s)
  compare_on_algebra(seed, folding)
}

test "a tie goes to the same node when one of the nodes uses a class twice" {
  compare_on_algebra(1_376_512)
}

test "a rebuild in the middle of a round doesn't change what the round matches" {
  compare_on_algebra(3_308_615_221)
}

test "a node that was above a small change is found again above the next" {
  compare_on_algebra(262_744)
}

fn draw_rule(edit rng: Rng, operators: Operators, constants: [Text]) -> Text {
  variables: List<Text> = ["?x", "?y", "?z", "?w"]
  var left = ""

  // A left side with k operators can have n^k matches, which would take either version hours.
  while left.is_empty() or left.count("(") > 4 {
    depth = rng.between(1, 4)
    left = draw(edit rng, depth, operators, variables + variables + constants.first_items(2))
  }

  leaves = variables.filter(name => left.contains(name)) + [constants[rng.below(constants.size)]]
  "{left} => {draw(edit rng, rng.below(3), operators, leaves)}"
}

fn compare_on_any_calls(seed: u32) {
  var rng = random.new(seed), pair = Pair {}
  operators =
    List.filled_by(rng.between(1, 5), n => ("f{n / 2}", [1, 1, 2, 2, 2, 3, 4, 5][rng.below(8)]))
  leaves = List.filled_by(rng.between(2, 6), n => "c{n}")
  for _ in 0..3 {
    for _ in 0..3 { pair.add(draw(edit rng, rng.below(4), operators, leaves)) }
    for _ in 0..rng.below(3) {
      pair.merge(rng.below(pair.added.size), rng.below(pair.added.size))

      // This is added while some nodes may be stale.
      pair.add(draw(edit rng, 2, operators, leaves))
    }

    rules = List.filled_by(rng.between(1, 6), _ => draw_rule(edit rng, operators, leaves))
    budget = max(0, pair.plain.nodes.size + rng.between(-5, 40))
    pair.saturate(rules, budget, if rng.chance(0.3) { some(rng.below(4)) } else { none })
  }

  pair.extract_all(random_costs(edit rng, operators, leaves, price_count: 3))
}

test "any calls with any rules give the plain version's answers" (seed: u32) {
  set_time_limit(120s)
  compare_on_any_calls(seed)
}

test "many calls with the same rules give the plain version's answers" (seed: u32) {
  set_time_limit(120s)
  var rng = random.new(seed), pair = Pair {}
  operators: Operators = [("+", 2), ("*", 2), ("-", 2), ("neg", 1), ("fma", 3)]
  leaves: List<Text> = ["x", "y", "z", "0", "1", "2"]
  rules = (algebra + folding).filter(_ => rng.chance(0.3))
  for _ in 0..20 {
    pair.add(draw(edit rng, rng.below(3), operators, leaves))
    if rng.chance(0.2) {
      pair.merge(rng.below(pair.added.size), rng.below(pair.added.size))
    }

    pair.saturate(rules, rng.between(150, 200), rng.below(3))
  }

  pair.extract_all(Costs {})
}

test "a batch doesn't look up a build after an earlier one has missed" { compare_on_any_calls(482) }

// The graph idles for about 64 rounds, and then gets a new formula or a merge in each.
test "a long run gives the plain version's answers" (seed: u32) {
  set_time_limit(120s)
  var rng = random.new(seed), pair = Pair {}
  operators =
    List.filled_by(rng.between(2, 5), n => ("f{n / 2}", [1, 1, 2, 2, 2, 3, 4, 5][rng.below(8)]))
  leaves = List.filled_by(rng.between(2, 6), n => "c{n}")
  var rules = List.filled_by(rng.between(1, 6), _ => draw_rule(edit rng, operators, leaves))

  idle = rng.between(58, 65)
  for n in 0..idle { rules.push("t{n} => t{n + 1}") }
  for n in idle..idle + 30 {
    formula = draw(edit rng, 2, operators, leaves)
    rules.push("t{n} => (next t{n + 1} {formula})")
    if rng.chance(0.3) { rules.push("{formula} => {leaves[rng.below(leaves.size)]}") }
  }

  rng.shuffle(edit rules)
  pair.add("t0")
  pair.saturate(rules, idle + rng.below(400))
  pair.extract_all(random_costs(edit rng, operators, leaves, price_count: 3))
}

// Numbers reach classes in many rounds, both before and after small rounds begin to work outward.
test "a long run that calculates gives the plain version's answers" (seed: u32) {
  set_time_limit(120s)
  var rng = random.new(seed), pair = Pair {}
  operators: Operators = [("+", 2), ("*", 2), ("-", 2), ("neg", 1), ("fma", 3)]
  var rules = (algebra + folding).filter(_ => rng.chance(0.4))
  rules.push("(tick ?n) => (tick (#calc (+ ?n 1))) #if (< ?n 90)")
  idle = rng.between(55, 70)
  names = List.filled_by(6, n => "v{n}")
  for name in names {
    formula = draw(edit rng, 3, operators, names + ["x", "1", "2"])
    rules.push("(tick {idle + rng.below(10)}) => (keep {name} {formula})")
    rules.push("(after{name} (tick ?n)) => (#calc (% ?n 5)) #if (== ?n {idle + rng.below(20)})")
    rules.push("{name} => (after{name} (tick 0))")
  }

  rng.shuffle(edit rules)
  pair.add("(tick 0)")
  for _ in 0..2 { pair.saturate(rules, 150 + rng.below(400)) }
  pair.extract_all(Costs {})
}

// The sum has a match for each pair of a class's members, so its matches are few until that's
// large.
test "a long run gives the same answers when a rule comes to have many matches" {
  set_time_limit(120s)
  var pair = Pair {}, rules = List.filled_by(60, n => "t{n} => t{n + 1}")
  rules.append([
    "t60 => (list (+ (f a) (f a)) (neg (f a)))",
    "(f ?x) => (f (g ?x))",
    "(+ (f ?x) (f ?y)) => (sum ?x ?y)",
    "(neg (f ?x)) => (f ?x)",
  ])

  pair.add("t0")
  pair.saturate(rules, each(100, 400, 450, 500, 550, 600, 900))
  pair.extract_all(Costs {})
}

test "rules with more operators than a signature has bits give the same answers" (seed: u32) {
  set_time_limit(120s)
  var rng = random.new(seed), pair = Pair {}
  operators = List.filled_by(rng.between(10, 50), n => ("f{n}", 1 + n % 3))
  leaves = List.filled_by(rng.between(2, 12), n => "c{n}")
  var rules = leaves.map(leaf => "(g {leaf} ?y) => (g ?y ?y)")
  for (name, arity) in operators {
    rules.push(
      "(g ({name}{" ?x".repeat(arity)}) ?y) => (g ?y {draw(edit rng, 1, operators, ["?x"])})"
    )
  }

  // Each class below a `g` gets several operators.
  for _ in 0..6 {
    inner = List.filled_by(4, _ => draw(edit rng, 1, operators, leaves.first_items(2)))
    for text in inner { pair.add(text) }
    last = pair.added.size - 1
    for other in last - 3..last { pair.merge(other, last) }
    pair.add("(g {inner[0]} {leaves[rng.below(leaves.size)]})")
  }

  rng.shuffle(edit rules)
  pair.saturate(rules, rng.between(30, 120))
  pair.extract_all(Costs {})
}

// Each link is stored before the one that makes it cheap, so a pass over the nodes only lowers one.
test "a cost that falls against the order of the nodes gives the same answer" {
  var pair = Pair {}
  length = each(5, 22, 23, 24, 25, 60)
  for n in 0..length { pair.add("dear{n}") }
  for n in 0..length {
    pair.add(if n + 1 < length { "(f dear{n + 1})" } else { "cheap" })
    pair.merge(n, length + n)
  }

  costs = Costs.of([("f", 1), ("cheap", 1)], others: 1000)
  pair.extract_all(costs)
  expect costs.total(pair.fast.extract(pair.added[0].0, costs)) == length
}
