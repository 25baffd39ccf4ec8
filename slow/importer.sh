#!/bin/sh
# Adds the package to a new program, as a user would. Run it from the project's top.
#
# That program proves the claims again, in its own context and without the longer search. So a
# proof that only just passes here can stop a user's release. It can take a minute with no cache.
set -e
package=$PWD
folder=$(mktemp -d)
trap 'rm -rf "$folder"' EXIT
stet new "$folder/user" tool empty > /dev/null
cd "$folder/user"
stet add "$package" compiler/egraph > added.txt 2>&1 || { cat added.txt; exit 1; }

# README.md gives these numbers.
expected='has 2 calls of `panic`, 153 unproved guards that could panic and 19 loops'
grep -qF "$expected" added.txt || { cat added.txt; exit 1; }

cat > src/main.stet <<'END'
import compiler/egraph { Costs, EGraph, Expr }

fn main() {
  Console.print(report())
}

fn report() -> Text {
  claim terminates

  (original, rules) = (Expr.parse("(* x 1)"), egraph.parse_rules("(* ?a 1) => ?a"))
  best = egraph.optimize(original, rules, Costs {}, 100)

  var graph = EGraph.new()
  (a, b) = (graph.add(original), graph.add(Expr.parse("y")))
  graph.merge(a, b)
  stop = graph.saturate(rules, 100)
  "{best.expr} {stop} {graph.are_equal(a, b)} {graph.extract(a, Costs {})} {graph.counts()}"
}
END
stet prove
