// Facts about decimal digits.
part of version

spec fn are_digits(digits: [u8]) -> Bool {
  every digit in digits { '0' <= digit <= '9' }
}

proof fn same_length(x: [u8], y: [u8]) {
  require are_digits(x), are_digits(y), x.size == y.size
  claim (x < y) == (value_of(x) < value_of(y))
  claim (x == y) == (value_of(x) == value_of(y))

  if x.size > 0 {
    spec last = x.size - 1
    same_length(x[..last], y[..last])
    if x[..last] == y[..last] { less_past(x, y, last) } else { less_before(x, y, last) }
  }
}

proof fn shorter_is_less(x: [u8], y: [u8]) {
  require are_digits(x), are_digits(y), x.size < y.size, y[0] != '0'
  claim value_of(x) < value_of(y)

  if y.size > 1 { shorter_is_less(x[..max(x.size - 1, 0)], y[..y.size - 1]) }
}

// The digit at `at` goes up by one, and the nines after it become zeros. If all are nines, `at` is
// -1, and a one goes in front.
proof fn carries(x: [u8], y: [u8], at: Int) {
  require are_digits(x), are_digits(y), -1 <= at < x.size, every i in at + 1..x.size { x[i] == '9' }
  require if at == -1 {
    y.size == x.size + 1 and y[0] == '1' and every i in 1..y.size { y[i] == '0' }
  } else {
    y.size == x.size
      and y[..at] == x[..at]
      and y[at] == x[at] + 1
      and every i in at + 1..y.size { y[i] == '0' }
  }

  claim value_of(y) == value_of(x) + 1

  if at < x.size - 1 { carries(x[..x.size - 1], y[..y.size - 1], at) }
}
