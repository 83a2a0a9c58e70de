test deposit {
  0, 0x30                          => 0
  2, 0x30                          => 0x20
  4, 0x30                          => none
  0b101, 0b1001_0010               => 0b1000_0010
  1, 0x8000_0000_0000_0000         => 0x8000_0000_0000_0000
  u64.max_value(), u64.max_value() => u64.max_value()
}

test "a field's number puts the same bits back" (word: u64, mask: u64) {
  expect deposit(extract(word, mask), mask) == (word & mask)
}
