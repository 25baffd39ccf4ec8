# Reviews

## 2027-01-09, at 9df2b6e
I found one bug, in memory use, and no wrong answer or panic.

### Bug 1: the node budget doesn't bound memory
**Input.** Each of 40,000 products uses the one before, and the root lists them all. That's 80,002 terms, and the rules add no node.

```stet
var terms: List<Term> = [Term { operator: "0" }], products = List<Int>()
for at in 0..40_000 {
  terms.push(Term { operator: "v{at}" })
  terms.push(Term { operator: "*", operands: [terms.size - 1, terms.size - 2] })
  products.push(terms.size - 1)
}

terms.push(Term { operator: "block", operands: products })
rules = egraph.parse_rules("(* ?a 0) => 0  (* ?a (neg ?b)) => (neg (* ?a ?b))")
best = egraph.optimize(Expr.of(terms), rules, Costs {}, node_budget: 100_000)
```

**Right answer.** It should take tens of megabytes. README.md says that "the budget bounds memory", and shows a million nodes in under 200 MB. It warns that such a wide node takes time, 6 s at this size, but not that it takes memory. Without the second rule, which never matches, the same graph takes 25 MB and 12 s.

**What it did.** It gave the right result, at cost 40,001 and `saturated`, but took **4,570 MB** and 50 s. Both grow with the square of the input: 10,000 products take 290 MB, and 20,000 take 1,150 MB. At that rate, 100,000 would need 28 GB.

Folding a table of constants does it too. Take `(array s1 … s16384)`, where `s0` is 0 and each later one is `(& (+ PREVIOUS k) 255)` for some number k from 0 to 256. Rules that fold `+` and `&` store 33,270 nodes in 20 MB. Add `(+ ?a (neg ?b)) => (- ?a ?b)`, which never matches, and the same nodes take 616 MB.

### Gaps for the owner to decide
README.md or NOTES.md allows each of these, but it could hurt a user. `*` costs 4 and all else 1, unless I say otherwise.

1. **A long block gets no optimization under the shared cost, and nothing says so.** Start from `(* x 1)`, and double it n times as `(+ T T)`, under `(* ?a 1) => ?a`. With n = 62, the shared cost falls from 68 to 63. From n = 63 on, the original comes back as `saturated`, just as if it were already the cheapest.
2. **One more rule can make the shared cost worse.** `(* ?a 1) => ?a` takes `(f (+ (* a b) c) (+ (* a b) d) (+ (* a b) e) (* z 1))` from 19 to 14. Add `(+ (* ?a ?b) ?c) => (fma ?a ?b ?c)`, with `fma` at 4, and the original comes back at 19, with its `(* z 1)`.
3. **Rules without `#calc` or `#if` can make 0 equal 1 silently.** Under `(/ ?a ?a) => 1` and `(/ 0 ?a) => 0`, `(f (/ 0 0) 1 0)` gives `(f 0 0 0)`, `saturated`. An earlier ticket asked for this.
4. **A `ClassId` from another graph gives an unrelated answer.** The id of `(+ x 1)` extracted `(f p q)` from a second graph. An earlier ticket accepted this.
5. **An invisible character becomes part of a name.** With a no-break space after it, as text pasted from a web page may have, `(* ?a 0) => 0` turns `(+ y (* x 0))` into what looks like `(+ y 0)`. That leaf isn't the number 0, and there's no error.
6. **Matches that come to nothing can take quadratic time.** Take `(& (& … (& 0 v1) …) v40000)` under `(& 0 ?a) => 0` and `(& (& ?x ?a) ?b) => (& ?x (#calc (& ?a ?b)))`. It takes 38 s, though the second rule never applies. An earlier ticket ruled out a limit on time or matches.
7. **Extracting many roots takes quadratic time,** and README.md advises adding them one by one. With 32,000 roots of five terms each, it takes 36 s to extract them all.
8. **A result can be too long to print.** With `+` and `x` free, `(* ?a 2) => (+ ?a ?a)` turns 40 nested doublings of `x` into 41 terms, whose text has 2^40 leaves.

### What I tried
- About 3,800 drawn sessions agreed with a separate model that I wrote from README.md, on stop reasons, counts, cheapest forms and both costs. They had merges, nodes of up to five operands, calculations, conditions, free and very dear operators, and budgets raised in steps. Half were built to run past 64 rounds.
- I timed about 2,600 drawn unrolled loops of up to 30,000 iterations, under folding and simplifying rules, with budgets below, at and above their size. Only those with a rule that regroups constants were slow, as in gap 6.
- I tried odd text in expressions and rules, the lowest and highest budgets, a million levels of nesting, a calculation 200,000 deep, 50,000 rules, and half a million similar terms under the shared cost.
- README.md's first example and its folding example print what it says. `stet release` and slow/importer.sh pass, and `stet prove` caught endless loops that I planted in a copy.

## 2027-01-09, second review, at 2bb6bfb
I looked where the review above didn't. I found one more bug, in time, and no wrong answer or panic. The code hasn't changed, so bug 1 is still open. Times on this machine varied by up to three times.

### Bug 2: carrying on with `saturate` takes quadratic time
**Input.** There's no time limit, so a caller who wants to watch the clock, or to stop once `are_equal` holds, runs one round at a time. The formula and rules are the first case of bench/long_runs.stet.

```stet
rules = egraph.parse_rules("(* ?a (- ?b ?c)) => (- (* ?a ?b) (* ?a ?c))  (- ?a ?a) => 0")
var graph = EGraph.new()
root = graph.add(Expr.parse("(+ (* x 0) (- y y))"))
while graph.saturate(rules, 100_000, max_rounds: 1) == :out_of_rounds {}
```

**Right answer.** It should take a few seconds at most. One call runs the same rounds in 0.07 s, and ends with the same counts and the same cheapest form. README.md says to "call it again to carry on", and that "each round only searches near the nodes that the last one changed". It warns that each `extract` looks at the whole graph, but says no such thing of `saturate`.

**What it did.** It gave the right result, but took **90 s**. Each doubling of the budget takes about four times as long, so the benchmark's budget of 1,000,000 would take hours.

Other uses of a kept graph do it too:
- Folding a nested sum of 20,000 ones takes 38 s a round at a time, and 0.02 s in one call.
- Add `(+ (* xN 2) y)` for 20,000 values of N, under `(* ?a 2) => (<< ?a 1)`. Saturating after each takes 17 s, and once at the end 0.03 s.

### More gaps for the owner to decide
README.md and NOTES.md rule out none of these, but each could hurt a user. `*` costs 4 and all else 1.

9. **`(* 0 3)` can take minutes under two ordinary folding rules.** They're `(* ?a ?b) => (#calc (* ?a ?b))` and `(* (* ?x ?a) ?b) => (* ?x (#calc (* ?a ?b)))`. It gives `0`, `out_of_nodes`, after 38 to 125 s at a budget of 100,000, and 290 s at 200,000. `(* 0 2)` and `(* 1 3)` take no time. An earlier ticket ruled out a limit on time or matches, but README.md's example of slow rules is only 2 s at 200,000. Of about 1,100 drawn runs that reached a budget of 100,000, each on at most eight operators, about 100 took over 2.5 s. Nearly all that I shrank had a rule that combines constants, as this one does.
10. **`==` says that two copies of one expression differ.** Under `(* ?a 2) => (<< ?a 1)`, `(+ (* x 2) y)` gives `(+ (<< x 1) y)`, yet `best.expr == Expr.parse("(+ (<< x 1) y)")` is false. Add `(+ (neg x) y)` to a new graph and extract it, and that isn't `==` to what was added. `==` compares the layout of `terms`, so a caller's "did it change?" gets the wrong answer. README.md doesn't mention `==`.
11. **A higher budget can give a dearer form.** `(+ (+ -1 (- 1 (* (* 1 0) (+ z z)))) 3)` gives `3` at a budget of 13, and `(+ (+ -1 1) 3)` at 14. The rules, in order, are `(* ?a ?b) => (* ?b ?a)`, `(+ ?a (+ ?b ?c)) <=> (+ (+ ?a ?b) ?c)`, `(* ?a 0) => 0`, and folding for `+` and then `-`. It's rare: one of 1,500 drawn formulas did it, at budgets from 5 to 149.
12. **Rules that can't match slow down a long run.** Folding a nested sum of 100,000 ones takes 0.2 s. With 1,000 more rules, on operators that it doesn't have, it takes 4 s, and with 3,000 it takes 18 s.
13. **Two slips in a file of rules are silent.** With a comma after it, `(* ?a 0) => 0,` rewrites to a leaf named `0,`. And if lines end in a lone CR, the first comment swallows all the rules after it. CR LF works.

### What I tried
- About 13,500 drawn runs agreed with a separate model on stop reasons and counts, in both an optimized and a development build. They had up to 90 operators and constants, operators that share a name, and some left sides of over 64 operators. About 4,000 ran past round 64.
- About 3,500 larger graphs, with up to 50 rules, some of which calculate, gave the same stop reason, classes, nodes and cheapest cost in one call as a round at a time. I left out about 800 more that reached the budget or took over 3 s.
- Under the shared cost, I ran about 3 million calls at budgets that only just fit. None said `saturated` where a higher budget found a cheaper form.
- From a program that adds the package, I ran README.md's shared-cost example, copied a graph, and shared one list of rules among 64 tasks. I also tried rules with a byte order mark, form feeds, arrows as operators and text cut short.
- The tests in tests/ pass as JavaScript and as Wasm, which skips one.
