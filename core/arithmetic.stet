// The numbers that rules calculate with, and the operations on them.

must not panic

// Returns the number that a leaf's name stands for. Each has just one name, so `007` isn't one.
internal fn number_named(name: Str) -> Int? {
  number = try name.to_int()
  if name == "{number}" { number } else { none }
}

internal table Operation | symbol: Str | arity: Size {
  add                    | "+"         | 2
  subtract               | "-"         | 2
  multiply               | "*"         | 2
  divide                 | "/"         | 2
  remainder              | "%"         | 2
  bit_and                | "&"         | 2
  bit_or                 | "|"         | 2
  bit_xor                | "^"         | 2
  shift_left             | "<<"        | 2
  shift_right            | ">>"        | 2
  equal                  | "=="        | 2
  not_equal              | "!="        | 2
  less                   | "<"         | 2
  less_or_equal          | "<="        | 2
  greater                | ">"         | 2
  greater_or_equal       | ">="        | 2
  log2                   | "log2"      | 1
  wrap                   | "wrap"      | 2
}

// Returns none where the operation has no value. One that has a single operand ignores `b`.
internal fn Operation.apply(self, a: Int, b: Int) -> Int? {
  claim (result is not none) == @has_value(a, b)
  claim if result is some(value) { @gives(a, b, value) }

  match self {
    :add => a +% b
    :subtract => a -% b
    :multiply => a *% b
    :divide => a.checked_div(b)
    :remainder => if a.checked_div(b) is none { none } else { a % b }
    :bit_and => a & b
    :bit_or => a | b
    :bit_xor => a ^ b
    :shift_left => if 0 <= b < 64 { a <<% b } else { none }
    :shift_right => if 0 <= b < 64 { a >> b } else { none }
    :equal => Int(a == b)
    :not_equal => Int(a != b)
    :less => Int(a < b)
    :less_or_equal => Int(a <= b)
    :greater => Int(a > b)
    :greater_or_equal => Int(a >= b)
    :log2 => if a.is_power_of_two() { a.trailing_zeros() } else { none }
    :wrap => if 1 <= a <= 64 { (b <<% (64 - a)) >> (64 - a) } else { none }
  }
}

spec fn Operation.has_value(self, a: Int, b: Int) -> Bool {
  match self {
    :divide | :remainder => b != 0 and not (a == Int.min_value() and b == -1)
    :shift_left | :shift_right => 0 <= b <= 63
    :log2 => any power in 0..63 { a == 1 << power }
    :wrap => 1 <= a <= 64
    else => true
  }
}

// What each operation means, in exact arithmetic where that can say it.
spec fn Operation.gives(self, a: Int, b: Int, value: Int) -> Bool {
  match self {
    :add => is_low_bits(value, a + b, 64)
    :subtract => is_low_bits(value, a - b, 64)
    :multiply => is_low_bits(value, a * b, 64)
    :divide => is_remainder(a - value * b, a, b)
    :remainder => b != 0 and (a - value) % b == 0 and is_remainder(value, a, b)
    :bit_and => value == a & b
    :bit_or => value == a | b
    :bit_xor => value == a ^ b
    :shift_left => b >= 0 and is_low_bits(value, a * (1 << b), 64)
    :shift_right => b >= 0 and value * (1 << b) <= a < (value + 1) * (1 << b)
    :equal => value == if a == b { 1 } else { 0 }
    :not_equal => value == if a == b { 0 } else { 1 }
    :less => value == if a < b { 1 } else { 0 }
    :less_or_equal => value == if b < a { 0 } else { 1 }
    :greater => value == if b < a { 1 } else { 0 }
    :greater_or_equal => value == if a < b { 0 } else { 1 }
    :log2 => value >= 0 and a == 1 << value
    :wrap => is_low_bits(value, b, a)
  }
}

// Whether a value is the low bits of a number, read as signed.
spec fn is_low_bits(value: Int, number: Int, bits: Int) -> Bool {
  bits >= 1
    and -(1 << (bits - 1)) <= value < 1 << (bits - 1)
    and (number - value) % (1 << bits) == 0
}

// Whether this may be left over by a division that rounds toward zero.
spec fn is_remainder(rest: Int, dividend: Int, divisor: Int) -> Bool {
  limit = max(divisor, -divisor)
  if dividend >= 0 { 0 <= rest < limit } else { -limit < rest <= 0 }
}
