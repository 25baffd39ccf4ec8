# egraph
This Stet package finds a cheaper way to write a formula. It's for compiler writers who want to try algebraic rewrites without committing to one too early. You give it an expression, some rewrite rules and what each operator costs. It applies all the rules without discarding any form, and returns the cheapest form that it found.

## Optimizing an expression
In your Stet project, run `stet add PATH_TO_THIS_FOLDER compiler/egraph`. That takes about a minute the first time, since it checks the package's proofs. Then put this in src/main.stet, and run it with `stet run src/main.stet`:

```stet
import compiler/egraph { Costs, Expr }

fn main() {
  rules = egraph.parse_rules("""
    (* ?a ?b) => (* ?b ?a)
    (* ?a 2) => (<< ?a 1)
    (+ (* ?a ?b) (* ?a ?c)) <=> (* ?a (+ ?b ?c))  ; This one works in both directions.
    """)

  costs = Costs.of([("*", 4)])  // Everything else costs 1.
  best = egraph.optimize(Expr.parse("(+ (* x 2) (* 2 y))"), rules, costs, node_budget: 10_000)
  Console.print("{best.expr} costs {best.cost}, {best.stop}")  // (<< (+ x y) 1) costs 5, saturated
}
```

An expression has its operator first, so `(* x 2)` is x times 2. In a rule, `?a` stands for any expression. `node_budget` limits how much the search may store, and `saturated` means that the rules had nothing more to add.

demo/main.stet has more examples, such as finding Horner's rule. In this folder, run it with `stet build demo/main.stet -o tmp/demo && tmp/demo`.

## How it works
The package keeps every form that it finds in an *e-graph*, or just *graph*, which stores the parts that they share only once.
- A *class* is a group of expressions that are known to be equal.
- A *node* is one operator, with a class for each operand. Each node belongs to a class, and a class *holds* every expression that you can make by choosing one of its nodes, and then doing the same for each operand.
- A *match* is a place where a rule's left side fits. Applying it adds the right side's nodes, and *merges* the classes of the two sides into one.
- A *round* applies every match that exists when it starts. It ends with a *rebuild*, which finds the nodes that those merges have made alike, and merges their classes too.

`optimize` runs rounds until the rules stop, and then *extracts* the cheapest expression that your original's class holds. Rules only add a node while the graph has stored fewer than `node_budget`. That count includes your own expressions, and nodes that later turn out to be duplicates. The result says why the rules stopped:

| `Stop` | Meaning |
|-|-|
| `saturated` | No rule has anything to add, so a higher budget would find nothing cheaper. |
| `out_of_nodes` | A rule needed a node that didn't fit. That rule stopped, and the others ran on. Earlier rules get the last nodes first. |
| `out_of_rounds` | You passed `max_rounds`, and they're used up. |
| `contradiction(smaller, larger)` | Rules that [calculate](#numbers) found these two numbers in one class. This outranks the other reasons. |

## What's proved, and what's only tested
These are **proved** for any expressions, rules and costs, unless the call [panics](#checks-at-run-time):
- `optimize` returns your original or a strictly cheaper form, with its exact cost. It fails exactly when the original's cost doesn't fit in an Int.
- The result is in your original's class, and that class holds no cheaper form. The exceptions are that a contradiction gives you your original, and that the [shared cost](#shared-cost) promises less.
- Every expression is finite, and every call ends.
- Rules never take the graph past the node budget, or add to one that's already past it. `out_of_nodes` is only reported once the budget is reached.
- Whatever stops the rules, the graph is left valid and rebuilt. After a rebuild, no two nodes in its table have the same operator and operand classes.

The proofs don't say that the right classes are merged, so code that merged too much, or applied no rule, would satisfy them. Nor do they say how much memory or time a call takes. These are **only tested,** mostly on random inputs:
- The form that you get back means the same as yours, provided that your rules are true. Expressions share a class exactly when your merges and rules make them equal.
- Each round applies every match, `saturated` means that nothing is left to add, and `max_rounds` is kept to.
- Text is read and printed correctly.
- For given rules, memory stays in proportion to the stored nodes and their operands, however many rounds and calls you run.

The [last section](#more-on-the-proofs-and-tests) does the same for the other features.

## Limits
The node budget bounds memory and makes every run end, but it isn't a time limit.
- **Some ordinary rules are slow.** A left side with k operators can have up to n^k matches among n nodes. Some sets of algebra rules take 2 s at a budget of 200,000, and 20 s at 800,000. Even `(* 0 3)` takes about a minute at a budget of 100,000, under `(* ?a ?b) => (#calc (* ?a ?b))` and `(* (* ?x ?a) ?b) => (* ?x (#calc (* ?a ?b)))`.
- **Matches that come to nothing can take quadratic time.** That happens to `(& (& … (& 0 v1) …) v40000)` under `(& 0 ?a) => 0` and `(& (& ?x ?a) ?b) => (& ?x (#calc (& ?a ?b)))`, though the second rule never applies.
- **Rules that never match still take time** in every round of a long run.
- **A node with very many operands can take quadratic time,** since a rebuild reads all of them whenever one has moved. Merging the 40,000 operands of one node, with a rebuild after each, takes 6 s.
- **Extracting every one of many roots takes quadratic time.** If you [keep a graph](#keeping-the-graph) and add 32,000 expressions to it, extracting them all takes about 45 s.

The result is the cheapest form that was found, and there may be a cheaper one.
- **A higher budget can give a dearer form.** Under five rules of arithmetic in tests/api.tests, `(+ (+ -1 (- 1 (* (* 1 0) (+ z z)))) 3)` becomes `3` at a budget of 13, but `(+ (+ -1 1) 3)` at 14.
- **Under the [shared cost](#shared-cost), a long block that reuses its values often comes back unchanged.** The reason for stopping doesn't show it, and may be `saturated`.

The sections below have the details, for when you need them.

## Expressions, rules and costs
- **An expression** is a name, or `(operator operand …)` with any number of operands. Names mean nothing to the package, except that rules can calculate with [numbers](#numbers). To convert your compiler's own trees without text, use `Expr.of(terms)` and `expr.terms`. A `Term` is an operator and the positions of earlier terms, and the last one is the root.
- **Two expressions are `==`,** and the same key in a set or a map, exactly when they would print the same. However you make one, its `terms` has each distinct subexpression once, in the order that they first end in the text. So `Expr.of` may move your terms, and comparing only takes time for the terms, however long the text.
- **A rule** is `left => right`, in which a name such as `?a` is a variable, and matches any expression. It declares the two sides equal, and the package trusts it. A `;` after a space starts a comment, which runs to the end of its line. A line ends in an LF, a CR or both.
- **A name in a rule** can't end in a comma, unless it's just `,`. Nor can it have a `;`, or a character that Unicode classes as white space, a control or default-ignorable, such as a no-break space. `parse_rules` refuses those, and gives the line and the name, or an invisible character's code point. Comments may hold anything, and a name in an expression may be any text that isn't empty and has no ASCII whitespace or parentheses.
- **An expression's cost** is the sum of its operators' costs, leaves included. A repeated subexpression is paid for each time, unless you ask for the [shared cost](#shared-cost). An operator may be free, and then a cheapest form's text can be exponentially longer than its `terms`.

## Shared cost
If your compiler computes a repeated subexpression once, ask for the *shared cost*, which pays once for each distinct subexpression, leaves included. Two are the same when they would print the same, however you built them. Rules and merges play no part, so `(* a b)` and `(* b a)` are distinct. This example and the next can each be the body of the first one's `main`.

```stet
rules = egraph.parse_rules("(* ?a 2) => (<< ?a 1)")
costs = Costs.of([("*", 4)])
original = Expr.parse("(+ (* x 2) (* x 2))")
Console.print("{costs.total(original)}, or {costs.shared_total(original)} shared")  // 13, or 7 shared

best = egraph.optimize(original, rules, costs, node_budget: 1_000, use_shared_cost: true)
Console.print("{best.expr} costs {best.cost}")  // (+ (<< x 1) (<< x 1)) costs 4
```

With `use_shared_cost`, the rules run just as they do without it, and `optimize` reports the shared cost.
- **The form may not be the very cheapest by shared cost,** since it's still found by the ordinary count. You get it if its shared cost is lower than your original's, and otherwise you get your original.
- It doesn't fail when the ordinary count overflows. If that count overflows for every form, you get your original.

`extract` always goes by the ordinary count.

## Numbers
Rules can fold constants with `#calc`, and say when they're safe with `#if`:

```stet
rules = egraph.parse_rules("""
  (+ ?a ?b) => (#calc (+ ?a ?b))
  (* ?x ?n) => (<< ?x (#calc (log2 ?n)))  ; Only a power of two has a log2.
  (<< (<< ?x ?a) ?b) => (<< ?x (#calc (+ ?a ?b))) #if (< (+ ?a ?b) 32)
  """)

costs = Costs.of([("*", 4)])
best = egraph.optimize(Expr.parse("(* (* y 2) (+ 60 4))"), rules, costs, node_budget: 1_000)
Console.print("{best.expr}")  // (<< y 7)
```

- **A number** is a leaf whose name is a signed 64-bit integer in plain decimal, such as `0` or `-7`, but not `007`, `+7` or `-0`. It's stored, matched and priced like any leaf.
- **`(#calc E)`,** anywhere in a right side, stands for the number that E works out to. E is a number, a variable from the left side, or an operation on such things. A variable's value is the number that its class holds when the round starts, and otherwise it has none.
- **`#if E`** holds when E has a value other than 0. A rule may end with any number of them. On a two-way rule, they govern both directions.

| Operation | What it gives | When it has no value |
|-|-|-|
| `+` `-` `*` `&` `\|` `^` | The result, wrapped in 64-bit two's complement | |
| `<<` `>>` | The same. `>>` keeps the sign | For a count outside 0 to 63 |
| `/` `%` | `/` rounds toward zero, and `%` has the dividend's sign | By zero, or of the lowest number by -1 |
| `==` `!=` `<` `<=` `>` `>=` | 1 or 0, comparing as signed | |
| `(log2 a)` | The exponent | Unless a is a positive power of two |
| `(wrap n a)` | The low n bits of a, read as signed | Unless n is from 1 to 64 |

All but `log2` take two operands, and none has a value if an operand has none. A match applies only if every condition holds and every calculation has a value. Otherwise it stores nothing, and doesn't count as running out of nodes. A calculation stores only its final number.

`parse_rules` refuses a calculation on a side that gets matched, an unknown operation, a wrong number of operands, any other leaf in E, and any other use of `#calc` or `#if`. In expressions, both are ordinary names.

**Contradictions.** Careless rules, such as `(/ ?a ?a) => 1` and `(/ 0 ?a) => 0`, can make 0 equal 1. If any rule has a calculation or a condition, the run looks for a class with two different numbers, before its first round and after each one. It then stops with `contradiction`, and `optimize` returns your original and its cost. A graph that you keep stays usable, with those numbers equal. Other runs never look.

## Keeping the graph
`optimize` is a few calls on an `EGraph`, which you can make yourself, starting from `EGraph.new()`. If you have many expressions, `add` them one by one, and not as the operands of one huge node.

| Call | What it does |
|-|-|
| `add(expr)` | Adds an expression, and returns its class. Use that only with this graph, since another may take it for one of its own. |
| `merge(a, b)` | Declares two classes equal. |
| `rebuild()` | Rehashes the nodes that merges have affected, in batches, and merges what that shows to be equal. The calls below do this first. |
| `saturate(rules, node_budget)` | Applies rules. Call it again to carry on, after more additions and merges, or with a higher budget or other rules. |
| `are_equal(a, b)` | Says whether two classes are known to be equal. |
| `extract(class, costs)` | Returns a cheapest expression of a class. Each call looks at the whole graph. |
| `counts()` | Returns the numbers of classes and nodes, and how much of the budget is used. |

The graph remembers its last call of `saturate`. Another with the same rules only takes time for what has changed since, including your own additions and merges, and for the size of the rules. So you can watch the clock by passing `max_rounds: 1` in a loop. But some calls look at the whole graph:
- The first call does.
- So does one whose rules differ from the last call's, even just in their order. Rules that you've read again from the same text are the same.
- So does one that follows a call in which a rule ran out of nodes. That call may have said `out_of_rounds`, if other rules were still running.

Later calls index the graph as they need it, so the first few may still take time for all of it. And a left side of over 64 operators reads the whole of each class near a change.

## Speed
Nodes are stored flat, and found through an open-addressed table. Each round only searches near the nodes that the last one changed, and looks up 32 matches at a time. After 64 rounds, or in a call that carries on from another, a round that changes little works outward from those nodes, so that it seldom has to read a large class. These times are from one core of a shared x86-64 machine with AVX2.

bench/compiler_pass.stet optimizes drawn integer formulas under 42 algebra rules, each by its own call:

| Formulas | Operators in each | Budget | Time for all | Memory |
|-:|-:|-:|-:|-:|
| 50,000 | 1 or 2 | 100 | 0.35 s | under 1 MB |
| 2,000 | 5 to 30 | 10,000 | 1.2 s | 2 MB |
| 100 | 5 to 30 | 100,000 | 0.75 s | 13 MB |
| 3 | 250 | 1,000,000 | 0.35 s | 90 MB |

bench/main.stet has large inputs of other shapes:

| Input | Nodes stored | Time | Memory |
|-|-:|-:|-:|
| Every ordering of a sum of 11 terms | 351,000 | 0.2 s | 33 MB |
| A formula of 511 terms, under algebra rules, up to the budget | 1,000,000 | 0.2 s | 90 MB |
| One merge that spreads up 500,000 levels | 1,000,000 | 0.4 s | 220 MB |
| 500,000 rounds that each add two nodes | 1,000,000 | 0.2 s | 73 MB |
| 500,000 rounds that each calculate a new number | 1,000,000 | 0.4 s | 150 MB |
| `Expr.of` on 1,000,000 terms, half of them repeats, and then `optimize` by shared cost with no rules | 500,000 | 0.3 s | 180 MB |
| 40,000 products that fold one by one, under a node that lists them all | 80,000 | 9 s | 25 MB |

bench/long_runs.stet has algebra rules that add a few forms of zero in each round. They reach 1,000,000 nodes in 0.35 to 0.6 s and 90 MB. Folding a nested sum of 100,000 ones takes 0.1 s.

bench/carrying_on.stet calls `saturate` on a kept graph. Going a round at a time to 100,000 nodes takes 0.1 s, and so does saturating after each of 20,000 additions.

## More on the proofs and tests
The main claims are in egraph.stet, and `stet prove --list-claims` lists them all. Besides what's [listed above](#whats-proved-and-whats-only-tested), these are **proved,** unless the call panics:
- What's proved above of the budget and of rebuilding also holds for a graph that you keep, after any calls in any order.
- The class that `add` returns holds your expression, and `merge` makes its two classes equal. No later call undoes either.
- `extract` returns an expression that the class holds, and the class holds no cheaper one. It only fails if all of them cost more than an Int holds.
- `Costs.shared_total` pays once for each distinct subexpression among an expression's `terms`, where two are the same if they have the same name and the same operands in order. It fails, with `CostOverflow`, exactly when that sum overflows, which takes more than 2^31 terms.
- With `use_shared_cost`, `optimize` compares, reports and fails by the shared cost. Unless there's a contradiction, its result is in the original's class, and has a shared cost of at most that of the one form that `extract` picks. Another form may have a lower shared cost, even one that ties by the ordinary count. If that count overflows for every form, you get your original.
- A run reports a contradiction exactly when some rule calculates or has a condition, and the run ends with two different numbers in one class. The two that it gives share a class, and the smaller is first.
- Each operation gives what the table under [Numbers](#numbers) says, and has no value just where it says. Given its variables' values, a rule's compiled calculations and conditions are worked out by those operations, and no values make that panic.
- No two of an expression's terms are the same subexpression. What `Expr.of` returns has the same names and operands as your last term, all the way down.

These are **only tested:**
- Which expressions share a class is compared with a slow, plain e-graph (core/model.tests), whatever was added, merged or run before each round, and even where a class gained its number late. At a budget, it's checked by working out the value of every node under rules of arithmetic.
- Every answer, including `counts()`, what fits in a budget and how ties are broken, is the same as a plain version's (tests/plain.tests).
- A later call of `saturate` only takes time for what has changed (test/carrying_on.sh). tests/memory.tests checks what it keeps in memory.
- Two expressions are equal exactly when they print the same. That rests on the order of `terms`, which isn't proved.
- The right names count as numbers, `#calc` and `#if` are compiled as written, and a variable gets its class's number. A match is applied just when its formulas allow, with the numbers that they gave.
- A run stops as soon as a round has made a contradiction, and reports the lowest pair.
- An expression's `terms` has none that its root doesn't use, and the subexpressions that count as the same are those that print the same. Shared costs are compared with a count that prints every subexpression (tests/shared_cost.tests).
- The right names are refused in rules, `Expr.of` accepts every valid expression, and `Costs.of` keeps your costs.

### Checks at run time
A *guard* is a test that runs with the program, and panics if it fails. `stet add` reports 2 calls of `panic`, 153 unproved guards and 19 loops that may not terminate.
- One panic is for a class that the graph doesn't have, such as a `ClassId` from a larger graph. The other is for a graph that outgrows its 32-bit numbers.
- The guards are in the code that finds matches, puts them in batches and looks up their numbers, and mostly test indexes. Only a bug or a graph of billions of nodes should make one fail. All the others are proved.
- The 19 loops are proved to end, by claims that `stet add` doesn't count. You can write `claim terminates` on a function that calls the package, but a program with `must terminate` is still refused.
- Extraction first searches a shortlist of nodes. It checks that answer against a proved lowest cost, and otherwise searches the whole graph. So a bug in the shortlist could cost time or change a tie, but not give a dearer form.
