// Times many calls of `saturate` on a kept graph, each of which has little to do. They would take
// minutes if each call looked at the whole graph.

import egraph { Costs, Counts, EGraph, Expr }

fn step_to_end(formula: Str, rules: Str) -> Text {
  var graph = EGraph.new(), stop = egraph.Stop.out_of_rounds
  (root, parsed) = (graph.add(Expr.parse(formula)), egraph.parse_rules(rules))
  while stop == :out_of_rounds { stop = graph.saturate(parsed, 100_000, max_rounds: 1) }
  "{graph.extract(root, Costs.of([("*", 4)]))} {stop} {graph.counts().nodes_stored}"
}

fn run_growth() -> Bool {
  rules = "(* ?a (- ?b ?c)) => (- (* ?a ?b) (* ?a ?c))  (- ?a ?a) => 0"
  step_to_end("(+ (* x 0) (- y y))", rules) == "(+ 0 0) out_of_nodes 100000"
}

fn run_folding() -> Bool {
  sum = "(+ ".repeat(19_999) + "1" + " 1)".repeat(19_999)
  step_to_end(sum, "(+ ?a ?b) => (#calc (+ ?a ?b))") == "20000 saturated 39999"
}

fn run_adding() -> Bool {
  var graph = EGraph.new()
  rules = egraph.parse_rules("(* ?a 2) => (<< ?a 1)")
  for n in 0..20_000 {
    _ = graph.add(Expr.parse("(+ (* x{n} 2) y)"))
    if graph.saturate(rules, 1_000_000) != :saturated { return false }
  }

  graph.counts() is Counts { classes: 60_003, nodes: 80_003, .. }
}

type Case = growth | folding | adding

fn main() -> u8 {
  for case in Case.all {
    start = Clock.monotonic()
    is_right = match case {
      :growth => run_growth()
      :folding => run_folding()
      :adding => run_adding()
    }

    time = Clock.monotonic() - start
    Console.print("{case}: {time.ms()} ms")
    if not is_right or time > 5s {
      Log.line("{case} gave a wrong answer or took over 5 s")
      return 1
    }
  }

  0
}
