import ./model { operate }

const lowest = Int.min_value()
const highest = Int.max_value()

test number_named {
  "0"                    => 0
  "-7"                   => -7
  "9223372036854775807"  => highest
  "-9223372036854775808" => lowest
  "9223372036854775808"  => none
  "-9223372036854775809" => none
  "007"                  => none
  "+7"                   => none
  "-0"                   => none
  "-"                    => none
  "1_000"                => none
  "0x10"                 => none
  "1.0"                  => none
}

test "every number has a name" (number: Int) { expect number_named("{number}") == number }

fn applied(symbol: Str, a: Int, b: Int) -> Int? {
  operation =
    Operation.all.first_where(known => known.symbol == symbol) else panic("a known symbol")
  operation.apply(a, b)
}

test applied {
  "+", highest, 1    => lowest
  "-", lowest, 1     => highest
  "*", highest, 2    => -2
  "*", lowest, -1    => lowest
  "/", -7, 2         => -3
  "/", 1, 0          => none
  "/", lowest, -1    => none
  "%", -7, 2         => -1
  "%", 7, -2         => 1
  "%", 1, 0          => none
  "%", lowest, -1    => none
  "&", -4, 7         => 4
  "|", -4, 6         => -2
  "^", -4, 6         => -6
  "<<", 3, 63        => lowest
  "<<", 0, 64        => none
  "<<", 1, -1        => none
  ">>", -7, 1        => -4
  ">>", lowest, 63   => -1
  ">>", 0, 64        => none
  ">>", 1, -1        => none
  "log2", 1, 0       => 0
  "log2", 1 << 62, 0 => 62
  "log2", 12, 0      => none
  "log2", 0, 0       => none
  "log2", lowest, 0  => none
  "wrap", 8, 128     => -128
  "wrap", 8, -129    => 127
  "wrap", 1, 3       => -1
  "wrap", 64, lowest => lowest
  "wrap", 0, 0       => none
  "wrap", 65, 0      => none
}

// Compares a lower, the same and a higher number with 0.
fn compared(symbol: Str) -> List<Int> {
  [lowest, 0, highest].filter_map(a => applied(symbol, a, 0))
}

test compared {
  "==" => [0, 1, 0]
  "!=" => [1, 0, 1]
  "<"  => [1, 0, 0]
  "<=" => [1, 1, 0]
  ">"  => [0, 0, 1]
  ">=" => [0, 1, 1]
}

test "each operation agrees with the model" (a: Int, b: Int) {
  edges: List<Int> = [a, b, lowest, lowest + 1, -2, -1, 0, 1, 2, 63, 64, 65, 1 << 62, highest]
  for operation in Operation.all {
    for edge in edges {
      for (first, second) in [(a, edge), (edge, b), (edge, -1)] {
        expect operation.apply(first, second) == operate(operation.symbol, [first, second])
      }
    }
  }
}
