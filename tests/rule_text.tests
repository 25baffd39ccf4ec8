// Text that `parse_rules` refuses, including slips that an editor may not show.

import egraph { ParseError, parse_rules }
import random
import ../core/model { random_rewrite, written_rules }
import ./helpers { optimized }

fn refusal(text: Str) -> Text {
  _ = parse_rules(text) catch e { return "{e.line}:{e.column} {e.message}" }
  "accepted"
}

test refusal {
  "a => b\n(f ?x) => ?y" => "2:1 nothing gives ?y a value"
  "(* ?x 0) <=> 0"       => "1:1 nothing gives ?x a value"
  "(?f a) => a"          => "1:1 the variable ?f can't have operands"
  "?f => (?f a)"         => "1:1 the variable ?f can't have operands"
  "a =>"                 => "1:5 expected an expression"
  "a b"                  => "1:3 expected `=>`"
}

test "a mistake in a condition is refused" {
  expect refusal("(f ?a) => ?a #if (< ?b 1)") == "1:1 nothing gives ?b a value"
  expect refusal("(f ?a) => ?a #if") == "1:17 expected an expression"
  expect refusal("a => b\n  (f ?a) => ?a #if 1 #if (- ?a)") == "2:3 - takes 2 operands, not 1"
  expect refusal("(f ?a) => ?a #if (?a 1)") == "1:1 the variable ?a can't have operands"
  expect refusal("(f ?a y) => ?a #if y") == "1:1 y isn't a number or a variable of the left side"
  expect refusal("(f ?a) => ?a #if 1;")
    == "1:1 the name 1; has a `;`, and a comment needs a space first"
  expect refusal(each("#if => a", "a => #if", "(f #if) => a", "a => (#if 1 b)", "a => b #if #if"))
    == "1:1 #if can only come after a rule's right side"
}

test "a mistake in a calculation is refused" {
  expect refusal(each("(#calc ?a) => ?a", "(f ?a) <=> (g ?a (#calc (+ ?a 1)))", "(f #calc) => a"))
    == "1:1 #calc can't be on a side that gets matched"
  expect refusal("(f ?a) => (#calc (pow ?a 2))") == "1:1 pow isn't an operation on numbers"
  expect refusal("a => b\n(f ?a) => (#calc (+ ?a))") == "2:1 + takes 2 operands, not 1"
  expect refusal("(f ?a) => (#calc (+ ?a y))")
    == "1:1 y isn't a number or a variable of the left side"
  expect refusal("(f ?a) => (#calc ?b)") == "1:1 nothing gives ?b a value"
  expect refusal(each("a => #calc", "a => (f (#calc))")) == "1:1 #calc takes 1 operand, not 0"
  expect refusal("a => (#calc 1 2)") == "1:1 #calc takes 1 operand, not 2"
  expect refusal(each("a => (#calc (+ 1 (#calc 2)))", "a => b #if (#calc 1)"))
    == "1:1 #calc isn't an operation on numbers"
}

test "a `;` that touches a name isn't taken for part of it" {
  expect refusal("(* ?a 0) => 0;") == "1:1 the name 0; has a `;`, and a comment needs a space first"
  expect refusal("a => b\n(double ?a) => (* ?a 2; a shift comes later\n)")
    == "2:1 the name 2; has a `;`, and a comment needs a space first"
}

test "a comment never changes the rules, and is only refused if it touches a name" (seed: u32) {
  var rng = random.new(seed)
  text = written_rules(List.filled_by(2, _ => random_rewrite(edit rng)))
  comment = [";", ";note", "; two words", "; a => b", ";; (f ?x)"][rng.below(5)]
  for at in 0..=text.size {
    if at < text.size and text[at] is not ' ' | '\n' | '(' | ')' { continue }
    commented = "{text[..at]}{comment}\n{text[at..]}"
    if at > 0 and (text[at - 1].is_letter() or text[at - 1] == '+') {
      expect parse_rules(commented) fails ParseError { .. }
    } else {
      expect parse_rules(commented) == parse_rules(text)
    }
  }
}

test "a file means the same whichever way each of its lines ends" (seed: u32) {
  var rng = random.new(seed), with_lf = "", mixed = ""
  for _ in 0..rng.below(6) {
    rule = written_rules([random_rewrite(edit rng)])
    line = [rule, rule, "{rule} ; why", "; {rule}", " ", "a => ?slip"][rng.below(6)]
    with_lf.add("{line}\n")
    mixed.add(line + ["\n", "\r\n", "\r"][rng.below(3)])
  }

  expect refusal(mixed) == refusal(with_lf)
  if refusal(with_lf) == "accepted" { expect parse_rules(mixed) == parse_rules(with_lf) }
}

test "a lone CR ends a comment" {
  rules = "; Rules\r(* ?a 0) => 0\r(* ?a 1) => ?a\r"
  expect parse_rules(rules).size == 2
  expect optimized("(+ (* y 1) (* x 0))", rules) == "(+ y 0) costs 3, saturated"
}

test "a comma after a rule isn't taken for part of its last name" {
  expect refusal("(* ?a 0) => 0,") == "1:1 the name 0, ends in a comma"
}

test "an invisible character after a rule isn't taken for part of its last name" {
  expect refusal("(* ?a 0) => 0\u{a0}") == "1:14 a name can't have the invisible character U+00A0"
  expect refusal("(* ?a 0) => 0\u{200b}") == "1:14 a name can't have the invisible character U+200B"
}

test "an invisible character is reported ahead of an earlier mistake" {
  expect refusal("a => ?b\rc => d\u{200b}")
    == "2:7 a name can't have the invisible character U+200B"
  expect refusal("a => ?b\rc => d") == "1:1 nothing gives ?b a value"
}

test "a comma can be a whole name, and a comment can hold anything" {
  rules = "(, ?a ?b) => ?b\n(× ?a 1) => ?a ; no\u{a0}break,"
  expect optimized("(, y (× λ 1))", rules) == "λ costs 1, saturated"
}

test "an expression can have the names that a rule can't" {
  formula = "(f 0, 0\u{a0} \u{200b})"
  expect optimized("(* {formula} 1)", "(* ?a 1) => ?a") == "{formula} costs 4, saturated"
}

// White_Space, Cc and Default_Ignorable_Code_Point, from Unicode's own lists.
fn is_listed(code: Int) -> Bool {
  code is 0..=0x20 | 0x7f..=0xa0 | 0xad | 0x34f | 0x61c | 0x115f | 0x1160 | 0x1680 | 0x17b4 | 0x17b5
    or code is 0x180b..=0x180f | 0x2000..=0x200f | 0x2028..=0x202f | 0x205f..=0x206f | 0x3000
    or code is 0x3164 | 0xfe00..=0xfe0f | 0xfeff | 0xffa0 | 0xfff0..=0xfff8 | 0x1bca0..=0x1bca3
    or code is 0x1d173..=0x1d17a | 0xe0000..=0xe0fff
}

test "a name in a rule can have any character but the invisible ones" {
  set_time_limit(120s)
  plane = each(0, 1, 14, 16)
  for code in plane << 16..(plane + 1) << 16 {
    char = Char.of(u32(code)) else continue
    if char is ' ' | '\t' | '\n' | '\r' | '\u{c}' | '(' | ')' | ';' { continue }
    expect refusal("; {char}\na => b{char}c")
      == if is_listed(code) {
        "2:7 a name can't have the invisible character U+{code.hex(4).upper_ascii()}"
      } else {
        "accepted"
      }
  }
}

const sample = "(f ?a 0) <=> (g ?a)\n(g ?a) =>\n  (h (#calc (+ ?a 1)))\n  #if (< ?a 9)\nx => y"

test "an invisible character is reported in its own place, wherever it is in a rule" {
  at = each(0..=sample.size)
  lines = sample[..at].split('\n').list()
  expect refusal("{sample[..at]}\u{feff}{sample[at..]}")
    == "{lines.size}:{lines[lines.size - 1].size + 1} a name can't have the invisible character U+FEFF"
}

test "a name that ends in a comma is reported, wherever it is in a rule" {
  for at in 1..=sample.size {
    name = sample[..at].split_in(ascii_set(" \n()")).last() else ""
    is_whole = sample.get(at) is none | some(' ' | '\n' | '(' | ')')
    if not is_whole or name is "" | "=>" | "<=>" | "#if" { continue }
    expect refusal("{sample[..at]},{sample[at..]}").ends_with("the name {name}, ends in a comma")
  }
}

test "only a comma at the end of a longer name is refused" {
  expect refusal("a => {each(",", ",a", "1,000")}") == "accepted"
  expect refusal("a => ,,") == "1:1 the name ,, ends in a comma"
}
