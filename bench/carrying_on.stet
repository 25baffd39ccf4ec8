// Times many calls of `saturate` on a kept graph, each of which has little to do. They would take
// minutes if each call looked at the whole graph.

import egraph { Costs, Counts, EGraph, Expr }
import random

fn step_to_end(formula: Str, rules: Str) -> Text {
  var graph = EGraph.new(), stop = egraph.Stop.out_of_rounds
  (root, parsed) = (graph.add(Expr.parse(formula)), egraph.parse_rules(rules))
  while stop == :out_of_rounds { stop = graph.saturate(parsed, 100_000, max_rounds: 1) }
  "{graph.extract(root, Costs.of([("*", 4)]))} {stop} {graph.counts().nodes_stored}"
}

fn run_growth() -> Bool {
  rules = "(* ?a (- ?b ?c)) => (- (* ?a ?b) (* ?a ?c))  (- ?a ?a) => 0"
  step_to_end("(+ (* x 0) (- y y))", rules) == "(+ 0 0) out_of_nodes 100000"
}

fn run_folding() -> Bool {
  sum = "(+ ".repeat(19_999) + "1" + " 1)".repeat(19_999)
  step_to_end(sum, "(+ ?a ?b) => (#calc (+ ?a ?b))") == "20000 saturated 39999"
}

fn run_adding() -> Bool {
  var graph = EGraph.new()
  rules = egraph.parse_rules("(* ?a 2) => (<< ?a 1)")
  for n in 0..20_000 {
    _ = graph.add(Expr.parse("(+ (* x{n} 2) y)"))
    if graph.saturate(rules, 1_000_000) != :saturated { return false }
  }

  graph.counts() is Counts { classes: 60_003, nodes: 80_003, .. }
}

// These have each shape of left side, and none has many matches for one new node.
const pool: List<Text> = [
  "(* ?a 2) => (<< ?a 1)",
  "(+ ?a ?b) => (+ ?b ?a)",
  "(+ ?a ?b) => (#calc (+ ?a ?b))",
  "(+ (* ?a ?b) ?c) => (fma ?a ?b ?c)",
  "(fma ?a ?n ?c) => (+ ?a ?c) #if (== ?n 1)",
  "(g (f (rare ?a)) ?b) => ?b",
  "(g (f ?a) (rare ?a)) => ?a",
  "?n => (neg (#calc (- 0 ?n))) #if (> ?n 9)",
]

// The class of `z` gets a member and a user, and `2` gets a user. A first call tries each `f` in
// that class under each `g` above it, so most of the users are an `h`.
fn grow(edit graph: EGraph, n: Int) {
  graph.merge(graph.add(Expr.parse("z")), graph.add(Expr.parse("(f x{n})")))
  _ = graph.add(Expr.parse("({if n % 20 == 0 { "g" } else { "h" }} z (+ (* x{n} 2) {n}))"))
}

// Times drawn calls, with small changes between them, on a graph that starts out saturated.
fn time_session(seed: Int, size: Size) -> Duration {
  var rng = random.new(seed), graph = EGraph.new()
  text = pool.filter(_ => rng.chance(0.6)).join("\n")
  for n in 0..size { grow(edit graph, n) }
  _ = graph.saturate(egraph.parse_rules(text), 10_000_000)
  if rng.chance(0.2) {
    graph.merge(graph.add(Expr.parse("-1")), graph.add(Expr.parse("-2")))
  }

  // These are the same rules, though they were read again.
  (rules, start) = (egraph.parse_rules(text), Clock.monotonic())
  for n in size..size + 20_000 {
    match rng.below(4) {
      0 => grow(edit graph, n)
      1 => graph.merge(graph.add(Expr.parse("z")), graph.add(Expr.parse("(* y{n} 2)")))
      2 => graph.merge(graph.add(Expr.parse("x{n - size}")), graph.add(Expr.parse("y{n}")))
      else => {}
    }

    rounds: Size? = if rng.chance(0.5) { some(rng.below(3)) } else { none }
    _ = graph.saturate(rules, 10_000_000 + rng.below(100), rounds)
    if Clock.monotonic() - start > 10s { break }
  }

  Clock.monotonic() - start
}

// Whatever the rules and the calls, they shouldn't take much longer on a graph that's large.
fn run_drawn_sessions() -> Bool {
  for seed in 0..12 {
    (small, large) = (time_session(seed, 0), time_session(seed, 50_000))
    Console.print("session {seed}: {small.ms()} ms from nothing, {large.ms()} ms on a large graph")
    if large > min(small * 10 + 3s, 10s) { return false }
  }

  true
}

type Case = growth | folding | adding

fn main() -> u8 {
  if not run_drawn_sessions() {
    Log.line("later calls took time for the whole graph")
    return 1
  }

  for case in Case.all {
    start = Clock.monotonic()
    is_right = match case {
      :growth => run_growth()
      :folding => run_folding()
      :adding => run_adding()
    }

    time = Clock.monotonic() - start
    Console.print("{case}: {time.ms()} ms")
    if not is_right or time > 5s {
      Log.line("{case} gave a wrong answer or took over 5 s")
      return 1
    }
  }

  0
}
