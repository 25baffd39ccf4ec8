import random
import ./model { random_rewrite, written_rules }

// A `!` marks where a register is set.
fn listing(steps: [Step]) -> Text {
  lines = steps.map(step => {
    operands = step.operands.map(o => " {o.register}{if o.is_first_mention { "!" } else { "" }}")
    "{step.register} = {step.operator.name}{operands.join("")}"
  })

  lines.join(", ")
}

test "constants are searched first, and a repeated variable is compared" {
  rule = parse_rules("(+ (* ?x ?x) 0) => (square ?x)")[0]
  expect listing(rule.searches) == "3 = + 1! 2!, 2 = 0, 1 = * 0! 0"
  expect listing(rule.builds) == "4 = square 0" and (rule.left, rule.right) == (3, 4)
}

test "what the left side has matched isn't built again" {
  rule = parse_rules("(abs (abs ?x)) => (abs ?x)")[0]
  expect rule.builds.is_empty() and (rule.left, rule.right) == (2, 1)
}

test "a text can have comments, two-way rules or no rules" {
  rules = parse_rules("; doubling\n(* ?x 2) <=> (+ ?x ?x) ; both ways\n(? true ?a ?b) => ?a")
  expect rules.map(rule => rule.searches[0].operator.name) == ["*", "+", "?"]
  expect parse_rules(each("", " ; nothing")).is_empty()
}

fn refusal(text: Str) -> Text {
  _ = parse_rules(text) catch e { return "{e.line}:{e.column} {e.message}" }
  "accepted"
}

test refusal {
  "a => b\n(f ?x) => ?y" => "2:1 nothing gives ?y a value"
  "(* ?x 0) <=> 0"       => "1:1 nothing gives ?x a value"
  "(?f a) => a"          => "1:1 the variable ?f can't have operands"
  "?f => (?f a)"         => "1:1 the variable ?f can't have operands"
  "a =>"                 => "1:5 expected an expression"
  "a b"                  => "1:3 expected `=>`"
}

test "a mistake in a condition is refused" {
  expect refusal("(f ?a) => ?a #if (< ?b 1)") == "1:1 nothing gives ?b a value"
  expect refusal("(f ?a) => ?a #if") == "1:17 expected an expression"
  expect refusal("a => b\n  (f ?a) => ?a #if 1 #if (- ?a)") == "2:3 - takes 2 operands, not 1"
  expect refusal("(f ?a) => ?a #if (?a 1)") == "1:1 the variable ?a can't have operands"
  expect refusal("(f ?a y) => ?a #if y") == "1:1 y isn't a number or a variable of the left side"
  expect refusal("(f ?a) => ?a #if 1;")
    == "1:1 the name 1; has a `;`, and a comment needs a space first"
  expect refusal(each("#if => a", "a => #if", "(f #if) => a", "a => (#if 1 b)", "a => b #if #if"))
    == "1:1 #if can only come after a rule's right side"
}

test "a mistake in a calculation is refused" {
  expect refusal(each("(#calc ?a) => ?a", "(f ?a) <=> (g ?a (#calc (+ ?a 1)))", "(f #calc) => a"))
    == "1:1 #calc can't be on a side that gets matched"
  expect refusal("(f ?a) => (#calc (pow ?a 2))") == "1:1 pow isn't an operation on numbers"
  expect refusal("a => b\n(f ?a) => (#calc (+ ?a))") == "2:1 + takes 2 operands, not 1"
  expect refusal("(f ?a) => (#calc (+ ?a y))")
    == "1:1 y isn't a number or a variable of the left side"
  expect refusal("(f ?a) => (#calc ?b)") == "1:1 nothing gives ?b a value"
  expect refusal(each("a => #calc", "a => (f (#calc))")) == "1:1 #calc takes 1 operand, not 0"
  expect refusal("a => (#calc 1 2)") == "1:1 #calc takes 1 operand, not 2"
  expect refusal(each("a => (#calc (+ 1 (#calc 2)))", "a => b #if (#calc 1)"))
    == "1:1 #calc isn't an operation on numbers"
}

test "`#if` is only special as a whole name" {
  rules = parse_rules("(f #1) => #2  #iffy => a  #ifé => b ; why\n #if(< 1 2)  #if ; note\n 3")
  expect rules.map(rule => rule.calculates()) == [false, false, true]
}

test "a `;` that touches a name isn't taken for part of it" {
  expect refusal("(* ?a 0) => 0;") == "1:1 the name 0; has a `;`, and a comment needs a space first"
  expect refusal("a => b\n(double ?a) => (* ?a 2; a shift comes later\n)")
    == "2:1 the name 2; has a `;`, and a comment needs a space first"
}

test "a comment never changes the rules, and is only refused if it touches a name" (seed: u32) {
  var rng = random.new(seed)
  text = written_rules(List.filled_by(2, _ => random_rewrite(edit rng)))
  comment = [";", ";note", "; two words", "; a => b", ";; (f ?x)"][rng.below(5)]
  for at in 0..=text.size {
    if at < text.size and text[at] is not ' ' | '\n' | '(' | ')' { continue }
    commented = "{text[..at]}{comment}\n{text[at..]}"
    if at > 0 and (text[at - 1].is_letter() or text[at - 1] == '+') {
      expect parse_rules(commented) fails ParseError { .. }
    } else {
      expect parse_rules(commented) == parse_rules(text)
    }
  }
}

fn shape(left: Str) -> Shape { parse_rules("{left} => c")[0].shape }

test shape {
  "?a"                => :variable
  "(+ ?a ?b)"         => :single
  "(+ ?a (- ?b))"     => :nested
  "(+ ?a 0)"          => :nested
  "(+ ?a ?a)"         => :other
  "(+ ?a (- ?a))"     => :other
  "(+ (- ?a) (- ?b))" => :other
  "(fma ?a ?b ?c)"    => :other
}

test "a file means the same whichever way each of its lines ends" (seed: u32) {
  var rng = random.new(seed), with_lf = "", mixed = ""
  for _ in 0..rng.below(6) {
    rule = written_rules([random_rewrite(edit rng)])
    line = [rule, rule, "{rule} ; why", "; {rule}", " ", "a => ?slip"][rng.below(6)]
    with_lf.add("{line}\n")
    mixed.add(line + ["\n", "\r\n", "\r"][rng.below(3)])
  }

  expect refusal(mixed) == refusal(with_lf)
  if refusal(with_lf) == "accepted" { expect parse_rules(mixed) == parse_rules(with_lf) }
}
