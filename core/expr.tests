fn reprinted(text: Str) -> Text { Expr.parse(text).text() }

test reprinted {
  "x"                   => "x"
  "(x)"                 => "x"
  " (+ x\n\t(* y 2) ) " => "(+ x (* y 2))"
  "(if(< a b)a(- λ))"   => "(if (< a b) a (- λ))"
}

test "bad text is refused where it goes wrong" {
  expect Expr.parse("") fails scan.ParseError { message: "expected an expression", offset: 0, .. }
  expect Expr.parse(")") fails scan.ParseError { offset: 0, .. }
  expect Expr.parse("()") fails scan.ParseError { message: "expected an operator", offset: 1, .. }
  expect Expr.parse("((f) x)") fails scan.ParseError { offset: 1, .. }
  expect Expr.parse("(f\n x") fails scan.ParseError { line: 2, column: 3, .. }
  expect Expr.parse("(f x))") fails scan.ParseError { offset: 5, .. }
  expect Expr.parse("x y") fails scan.ParseError { offset: 2, .. }
}

test "depth doesn't overflow the stack" {
  text = "(f ".repeat(100_000) + "x" + ")".repeat(100_000)
  expect reprinted(text) == text
}

test "terms can be shared, and unused ones are dropped" {
  expr = Expr.of([
    Term { operator: "unused" },
    Term { operator: "x" },
    Term { operator: "unused", operands: [1] },
    Term { operator: "*", operands: [1, 1] },
  ])

  expect expr.terms == [Term { operator: "x" }, Term { operator: "*", operands: [0, 0] }]
  expect expr.text() == "(* x x)"
}

test "each subexpression has one term, where it first ends in the text" {
  listing = Expr.parse("(f (g b) a (g b) b)").terms.map(term => "{term.operator}{term.operands}")
  expect listing.join(" ") == "b[] g[0] a[] f[1, 2, 1, 0]"
}

test "terms that aren't a finite expression are refused" {
  expect Expr.of([]) fails :no_terms
  expect Expr.of([Term { operator: each("", "a b", "f(") }]) fails :bad_name(0)
  loop_back = Term { operator: "f", operands: [0, each(-1, 1, 2)] }
  expect Expr.of([Term { operator: "x" }, loop_back]) fails :bad_operand(1)
}

test "any name that's accepted reads back the same" (name: Text) {
  terms: List<Term> = [Term { operator: name }, Term { operator: name, operands: [0] }]
  expr = Expr.of(terms) catch :bad_name(_) { return }
  expect Expr.parse(expr.text()).terms == terms
}
