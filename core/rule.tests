import ./rule_text { parse_rules }

// A `!` marks where a register is set.
fn listing(steps: [Step]) -> Text {
  lines = steps.map(step => {
    operands = step.operands.map(o => " {o.register}{if o.is_first_mention { "!" } else { "" }}")
    "{step.register} = {step.operator.name}{operands.join("")}"
  })

  lines.join(", ")
}

test "constants are searched first, and a repeated variable is compared" {
  rule = parse_rules("(+ (* ?x ?x) 0) => (square ?x)")[0]
  expect listing(rule.searches) == "3 = + 1! 2!, 2 = 0, 1 = * 0! 0"
  expect listing(rule.builds) == "4 = square 0" and (rule.left, rule.right) == (3, 4)
}

test "what the left side has matched isn't built again" {
  rule = parse_rules("(abs (abs ?x)) => (abs ?x)")[0]
  expect rule.builds.is_empty() and (rule.left, rule.right) == (2, 1)
}

test "a text can have comments, two-way rules or no rules" {
  rules = parse_rules("; doubling\n(* ?x 2) <=> (+ ?x ?x) ; both ways\n(? true ?a ?b) => ?a")
  expect rules.map(rule => rule.searches[0].operator.name) == ["*", "+", "?"]
  expect parse_rules(each("", " ; nothing")).is_empty()
}

test "`#if` is only special as a whole name" {
  rules = parse_rules("(f #1) => #2  #iffy => a  #ifé => b ; why\n #if(< 1 2)  #if ; note\n 3")
  expect rules.map(rule => rule.calculates()) == [false, false, true]
}

fn shape(left: Str) -> Shape { parse_rules("{left} => c")[0].shape }

test shape {
  "?a"                => :variable
  "(+ ?a ?b)"         => :single
  "(+ ?a (- ?b))"     => :nested
  "(+ ?a 0)"          => :nested
  "(+ ?a ?a)"         => :other
  "(+ ?a (- ?a))"     => :other
  "(+ (- ?a) (- ?b))" => :other
  "(fma ?a ?b ?c)"    => :other
}
