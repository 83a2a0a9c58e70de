test "an override clears and sets its own bits, and no others" {
  expect Override(clear: 0b0011, set: 0b0100).apply(0b1001) == 0b1100
}

test "a bit that's in both masks is set" {
  change = Override(clear: 0b11, set: 0b01)
  expect change.clear == 0b10 and change.set == 0b01
}

test "the last override to mention a bit decides it" {
  stack = [Override(set: 0b011), Override(clear: 0b110), Override(set: 0b100)]
  expect Override.fold(stack) == Override(clear: 0b010, set: 0b101)
}

test "an empty stack changes nothing" (word: u64) { expect Override.fold([]).apply(word) == word }

test "a folded stack does what its parts do in order" (masks: List<(u64, u64)>, word: u64) {
  var expected = word
  for (clear, set) in masks { expected = (expected & ~clear) | set }
  expect Override.fold(masks.map(((clear, set)) => Override(clear, set))).apply(word) == expected
}

test "each item of a stack counts, and outranks those before it" {
  size = each(1..10)
  stack =
    List.filled_by(size, at => Override(clear: u64.max_value() <<% at, set: u64(0x10001) << at))
  var expected: u64 = 0
  for change in stack { expected = change.apply(expected) }
  expect Override.fold(stack) == Override(clear: u64.max_value(), set: expected)
}
