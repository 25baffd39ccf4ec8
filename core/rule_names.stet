// The names that a rule can't have, though an expression can. They're `#if`, and any name that has
// a `;` or an invisible character, or ends in a comma.

must only panic explicitly

import scan { ParseError, Scanner }
import unicode
import ./formulas { Mistake }

// Checks a name that has been read, for everything but invisible characters.
internal fn check_name(name: Str) fails Mistake {
  // This could be meant as a comment or as part of the name, and a wrong guess would be silent.
  if name.has(';') {
    fail Mistake { message: "the name {name} has a `;`, and a comment needs a space first" }
  }

  if name.ends_with(",") and name != "," {
    fail Mistake { message: "the name {name} ends in a comma" }
  }

  if name == "#if" {
    fail Mistake { message: "#if can only come after a rule's right side" }
  }
}

// Refuses the first invisible character that `input` would read as part of a name. This looks at
// the whole text before it's parsed, since one after a `)` would only fail as bad syntax.
internal fn check_visible(lines: Str, input: Scanner) fails ParseError {
  // A `;` that doesn't start a comment is refused by `check_name`.
  var is_comment = false
  for (at, char) in unicode.char_indices(lines) {
    match char {
      ';' => is_comment = true
      '\n' => is_comment = false
      ' ' | '\t' | '\u{c}' => {}
      else => if not is_comment and is_invisible(char) {
        code = Int(char).hex(4).upper_ascii()
        fail input.error_at(at, "a name can't have the invisible character U+{code}")
      }
    }
  }
}

fn is_invisible(char: Char) -> Bool {
  char.is_space() or unicode.category(char) == :control or unicode.is_default_ignorable(char)
}
