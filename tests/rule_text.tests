// Slips in a file of rules, which an editor may not show.

import egraph
import ./helpers { optimized }

test "a lone CR ends a comment" {
  rules = "; Rules\r(* ?a 0) => 0\r(* ?a 1) => ?a\r"
  expect egraph.parse_rules(rules).size == 2
  expect optimized("(+ (* y 1) (* x 0))", rules) == "(+ y 0) costs 3, saturated"
}

fn refusal(rules: Str) -> Text {
  _ = egraph.parse_rules(rules) catch e { return "{e.line}: {e.message}" }
  "accepted"
}

test "a comma after a rule isn't taken for part of its last name" {
  expect refusal("(* ?a 0) => 0,") == "1: the name 0, ends in a comma"
}

test "an invisible character after a rule isn't taken for part of its last name" {
  expect refusal("(* ?a 0) => 0\u{a0}") == "1: a name can't have the invisible character U+00A0"
  expect refusal("(* ?a 0) => 0\u{200b}") == "1: a name can't have the invisible character U+200B"
}

test "a comma can be a whole name, and a comment can hold anything" {
  rules = "(, ?a ?b) => ?b\n(× ?a 1) => ?a ; no\u{a0}break,"
  expect optimized("(, y (× λ 1))", rules) == "λ costs 1, saturated"
}

test "an expression can have the names that a rule can't" {
  formula = "(f 0, 0\u{a0} \u{200b})"
  expect optimized("(* {formula} 1)", "(* ?a 1) => ?a") == "{formula} costs 4, saturated"
}

// White_Space, Cc and Default_Ignorable_Code_Point, from Unicode's own lists.
fn is_listed(code: Int) -> Bool {
  code is 0..=0x20 | 0x7f..=0xa0 | 0xad | 0x34f | 0x61c | 0x115f | 0x1160 | 0x1680 | 0x17b4 | 0x17b5
    or code is 0x180b..=0x180f | 0x2000..=0x200f | 0x2028..=0x202f | 0x205f..=0x206f | 0x3000
    or code is 0x3164 | 0xfe00..=0xfe0f | 0xfeff | 0xffa0 | 0xfff0..=0xfff8 | 0x1bca0..=0x1bca3
    or code is 0x1d173..=0x1d17a | 0xe0000..=0xe0fff
}

test "a name in a rule can have any character but the invisible ones" {
  set_time_limit(120s)
  plane = each(0, 1, 14, 16)
  for code in plane << 16..(plane + 1) << 16 {
    char = Char.of(u32(code)) else continue
    if char is ' ' | '\t' | '\n' | '\r' | '\u{c}' | '(' | ')' | ';' { continue }
    expect refusal("; {char}\na => b{char}c")
      == if is_listed(code) {
        "2: a name can't have the invisible character U+{code.hex(4).upper_ascii()}"
      } else {
        "accepted"
      }
  }
}

const sample = "(f ?a 0) <=> (g ?a)\n(g ?a) =>\n  (h (#calc (+ ?a 1)))\n  #if (< ?a 9)\nx => y"

test "an invisible character is reported on its own line, wherever it is in a rule" {
  at = each(0..=sample.size)
  expect refusal("{sample[..at]}\u{feff}{sample[at..]}")
    == "{sample[..at].count("\n") + 1}: a name can't have the invisible character U+FEFF"
}

test "a name that ends in a comma is reported, wherever it is in a rule" {
  for at in 1..=sample.size {
    name = sample[..at].split_in(ascii_set(" \n()")).last() else ""
    is_whole = sample.get(at) is none | some(' ' | '\n' | '(' | ')')
    if not is_whole or name is "" | "=>" | "<=>" | "#if" { continue }
    expect refusal("{sample[..at]},{sample[at..]}").ends_with("the name {name}, ends in a comma")
  }
}

test "only a comma at the end of a longer name is refused" {
  expect refusal("a => {each(",", ",a", "1,000")}") == "accepted"
  expect refusal("a => ,,") == "1: the name ,, ends in a comma"
}
