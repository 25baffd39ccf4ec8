# Reviews

## 2027-01-09, at 9df2b6e
I found one bug, in memory use, and no wrong answer or panic.

### Bug 1: the node budget doesn't bound memory
**Input.** Each of 40,000 products uses the one before, and the root lists them all. That's 80,002 terms, and the rules add no node.

```stet
var terms: List<Term> = [Term { operator: "0" }], products = List<Int>()
for at in 0..40_000 {
  terms.push(Term { operator: "v{at}" })
  terms.push(Term { operator: "*", operands: [terms.size - 1, terms.size - 2] })
  products.push(terms.size - 1)
}

terms.push(Term { operator: "block", operands: products })
rules = egraph.parse_rules("(* ?a 0) => 0  (* ?a (neg ?b)) => (neg (* ?a ?b))")
best = egraph.optimize(Expr.of(terms), rules, Costs {}, node_budget: 100_000)
```

**Right answer.** It should take tens of megabytes. README.md says that "the budget bounds memory", and shows a million nodes in under 200 MB. It warns that such a wide node takes time, 6 s at this size, but not that it takes memory. Without the second rule, which never matches, the same graph takes 25 MB and 12 s.

**What it did.** It gave the right result, at cost 40,001 and `saturated`, but took **4,570 MB** and 50 s. Both grow with the square of the input: 10,000 products take 290 MB, and 20,000 take 1,150 MB. At that rate, 100,000 would need 28 GB.

Folding a table of constants does it too. Take `(array s1 … s16384)`, where `s0` is 0 and each later one is `(& (+ PREVIOUS k) 255)` for some number k from 0 to 256. Rules that fold `+` and `&` store 33,270 nodes in 20 MB. Add `(+ ?a (neg ?b)) => (- ?a ?b)`, which never matches, and the same nodes take 616 MB.

### Gaps for the owner to decide
README.md or NOTES.md allows each of these, but it could hurt a user. `*` costs 4 and all else 1, unless I say otherwise.

1. **A long block gets no optimization under the shared cost, and nothing says so.** Start from `(* x 1)`, and double it n times as `(+ T T)`, under `(* ?a 1) => ?a`. With n = 62, the shared cost falls from 68 to 63. From n = 63 on, the original comes back as `saturated`, just as if it were already the cheapest.
2. **One more rule can make the shared cost worse.** `(* ?a 1) => ?a` takes `(f (+ (* a b) c) (+ (* a b) d) (+ (* a b) e) (* z 1))` from 19 to 14. Add `(+ (* ?a ?b) ?c) => (fma ?a ?b ?c)`, with `fma` at 4, and the original comes back at 19, with its `(* z 1)`.
3. **Rules without `#calc` or `#if` can make 0 equal 1 silently.** Under `(/ ?a ?a) => 1` and `(/ 0 ?a) => 0`, `(f (/ 0 0) 1 0)` gives `(f 0 0 0)`, `saturated`. An earlier ticket asked for this.
4. **A `ClassId` from another graph gives an unrelated answer.** The id of `(+ x 1)` extracted `(f p q)` from a second graph. An earlier ticket accepted this.
5. **An invisible character becomes part of a name.** With a no-break space after it, as text pasted from a web page may have, `(* ?a 0) => 0` turns `(+ y (* x 0))` into what looks like `(+ y 0)`. That leaf isn't the number 0, and there's no error.
6. **Matches that come to nothing can take quadratic time.** Take `(& (& … (& 0 v1) …) v40000)` under `(& 0 ?a) => 0` and `(& (& ?x ?a) ?b) => (& ?x (#calc (& ?a ?b)))`. It takes 38 s, though the second rule never applies. An earlier ticket ruled out a limit on time or matches.
7. **Extracting many roots takes quadratic time,** and README.md advises adding them one by one. With 32,000 roots of five terms each, it takes 36 s to extract them all.
8. **A result can be too long to print.** With `+` and `x` free, `(* ?a 2) => (+ ?a ?a)` turns 40 nested doublings of `x` into 41 terms, whose text has 2^40 leaves.

### What I tried
- About 3,800 drawn sessions agreed with a separate model that I wrote from README.md, on stop reasons, counts, cheapest forms and both costs. They had merges, nodes of up to five operands, calculations, conditions, free and very dear operators, and budgets raised in steps. Half were built to run past 64 rounds.
- I timed about 2,600 drawn unrolled loops of up to 30,000 iterations, under folding and simplifying rules, with budgets below, at and above their size. Only those with a rule that regroups constants were slow, as in gap 6.
- I tried odd text in expressions and rules, the lowest and highest budgets, a million levels of nesting, a calculation 200,000 deep, 50,000 rules, and half a million similar terms under the shared cost.
- README.md's first example and its folding example print what it says. `stet release` and slow/importer.sh pass, and `stet prove` caught endless loops that I planted in a copy.
