# Notes

## Open questions about the spec
None.

## Rules that must always hold
1. After a rebuild, no two table entries have the same operator and operand classes.
2. Two expressions share a class exactly when my merges and rules make them equal, so the form that I get back means the same as mine.
3. The extracted expression is finite, even if the graph has cycles or some operators are free.
4. The extracted expression never costs more than the original, by the count that I asked for. The graph holds no cheaper one, except when I ask for the shared cost, or after a contradiction, when `optimize` returns my original.
5. Rules never take the graph past my node budget, and a graph that has reached it is still usable.
6. If I'm told that the graph is saturated, no rule has anything left to add, even where a class gained its number late.
7. A calculated number is exactly what its operations give, and no rule applies where a condition fails or a value is missing. No values cause a crash.
8. A run that calculates or has conditions reports a contradiction exactly when it ends with two different numbers in one class. No other run reports one.
9. A shared cost pays for each distinct subexpression exactly once. Two are the same when they would print the same.
10. When I ask `optimize` for the shared cost, the cost that it reports is exactly the shared cost of the expression that comes with it. It never fails because the ordinary count overflows.
11. Two expressions are equal exactly when they would print the same.
12. Whatever I did between calls, each round applies every match that exists when it starts, and the reason for stopping is true.
13. For given rules, memory stays in proportion to the stored nodes and their operands, however many rounds and calls I run.

## Other rules
- `optimize` returns the original unless it finds a form that's strictly cheaper, by the count that I asked for. So under the shared cost, I keep my original if the form that the ordinary count finds would cost as much or more. Other ties are broken arbitrarily, but the same way in every run.
- A shared cost that doesn't fit in an Int fails with `CostOverflow` too. That takes more than 2^31 distinct subexpressions.
- An expression that's over the node budget by itself is accepted, and the rules add no node to it. Rules that need no new node still apply.
- `(- x)` and `(- x y)` have different operators, which share a cost because they share a name. `(x)` is the same as `x`.
- A name can't be empty, or have ASCII whitespace or a parenthesis, since it would print as another expression.
- In rules, a name that starts with `?` is a variable, apart from `?` itself, and a `;` begins a comment. A `;` that touches the name before it is refused, so no name in a rule has one. In expressions, both are ordinary characters.
- An invisible character in a rule is reported at its own line and column, ahead of any other mistake in the text. A byte order mark is one, and so is the selector that follows some emoji.
- A left side may be just a variable, which matches every class. A rule is refused if its result has a variable that nothing matched, or if a variable has operands.
- In rules, `#calc` and `#if` are only special as whole names, so `#iffy` is an ordinary one. A `#calc` inside a calculation or a condition is refused.
- A mistake in a calculation or a condition, or a name that ends in a comma, is reported at the start of its rule, and the message names what's wrong.
- If there are several contradictions, the one reported is the lowest number that shares a class with another, and the next lowest in that class.
- A rule that runs out of nodes partway through its right side leaves the part that it built in the graph.
- Nodes and their operands share 32-bit numbers, so a graph panics at about 2^31 nodes, where one with more than two operands counts once for each pair of them.
