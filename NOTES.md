# Notes

## Open questions about the spec
None.

## Rules that must always hold
1. After a rebuild, no two table entries have the same operator and operand classes.
2. Two expressions share a class exactly when my merges and rules make them equal, so the form that I get back means the same as mine.
3. The extracted expression is finite, even if the graph has cycles or some operators are free.
4. `optimize` returns my original unless it finds a form that's strictly cheaper, by the count that I asked for, so an extracted expression never costs more than the original. The graph holds no cheaper one, except when I ask for the shared cost, or after a contradiction, when I get my original.
5. Rules never take the graph past my node budget, and a graph that has reached it is still usable.
6. Whatever I did between calls, each round applies every match that exists when it starts, and the reason for stopping is true. So if I'm told that the graph is saturated, no rule has anything left to add, even where a class gained its number late.
7. A calculated number is exactly what its operations give, and no rule applies where a condition fails or a value is missing. No values cause a crash.
8. A run reports a contradiction exactly when it calculates or has conditions, and ends with two different numbers in one class.
9. Two expressions, or two subexpressions, are the same exactly when they would print the same.
10. A shared cost pays for each distinct subexpression exactly once. When I ask `optimize` for it, the cost that it reports is exactly that of the expression that comes with it, and it never fails because the ordinary count overflows.
11. For given rules, memory stays in proportion to the stored nodes and their operands, however many rounds and calls I run.

## Other rules
- Ties between new forms of the same cost are broken arbitrarily, but the same way in every run.
- An expression that's over the node budget by itself is accepted, and rules that need no new node still apply to it.
- A rule that runs out of nodes partway through its right side leaves the part that it built in the graph.
- `(- x)` and `(- x y)` have different operators, which share a cost because they share a name. `(x)` is the same as `x`.
- In rules, `?` by itself is an ordinary name. `#calc` and `#if` are only special as whole names, so `#iffy` is an ordinary one too.
- A left side may be just a variable, which matches every class. A rule is refused if its result has a variable that nothing matched, or if a variable has operands.
- An invisible character in a rule is reported at its own line and column, ahead of any other mistake in the text. A byte order mark is one, and so is the selector that follows some emoji.
- A mistake in a calculation or a condition, or a name that ends in a comma, is reported at the start of its rule, and the message names what's wrong.
- If there are several contradictions, the one reported is the lowest number that shares a class with another, and the next lowest in that class.
- Nodes and their operands share 32-bit numbers, so a graph panics at about 2^31 nodes, where one with more than two operands counts once for each pair of them.
