# Notes

## Open questions about the spec
- **Is a repeated subexpression paid for once, or each time?** Each time: an expression costs the sum of its operators, written out as a tree. That can be minimized exactly and quickly, while paying once is NP-hard.
- **What if the expression alone is over the node budget?** It's accepted, and the rules add no node to it. Rules that need no new node still apply.
- **Does a node that turns out to be a duplicate give its share of the budget back?** No. It still takes memory, so the budget counts every node that was ever stored.
- **Should there be a limit on time too?** There's none but `max_rounds`, and one round can take long if a rule has very many matches. A limit on matches would bound it, but needs a new reason for stopping.
- **Should a `ClassId` from another graph be refused?** It's only noticed if this graph has no class with that number. Otherwise it names the wrong class, with no warning. To refuse it, each graph would need a tag from its caller.

## Rules that must always hold
1. After a rebuild, no two table entries have the same operator and operand classes.
2. Two expressions share a class exactly when my merges and rules make them equal, so the form that I get back means the same as mine.
3. The extracted expression is finite, even if the graph has cycles or some operators are free.
4. The extracted expression never costs more than the original, and the graph holds no cheaper one.
5. Rules never take the graph past my node budget, and a graph that has reached it is still usable.
6. If I'm told that the graph is saturated, no rule has anything left to add.

## Other rules
- `optimize` returns the original unless it finds a form that's strictly cheaper. Other ties are broken arbitrarily, but the same way in every run.
- `(- x)` and `(- x y)` have different operators, which share a cost because they share a name. `(x)` is the same as `x`.
- A name can't be empty, or have ASCII whitespace or a parenthesis, since it would print as another expression.
- In rules, a name that starts with `?` is a variable, apart from `?` itself, and a `;` begins a comment. A `;` that touches the name before it is refused, so no name in a rule has one. In expressions, both are ordinary characters.
- A left side may be just a variable, which matches every class. A rule is refused if its result has a variable that nothing matched, or if a variable has operands.
- A rule that runs out of nodes partway through its right side leaves the part that it built in the graph.
- Nodes and their operands share 32-bit numbers, so a graph panics at about 2^31 nodes, where one with more than two operands counts once for each pair of them.
