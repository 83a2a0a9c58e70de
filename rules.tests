fn on(bits: u64) -> Override { Override(set: bits) }

test "a word that keeps its rules leaves no suspects, wherever the options are" {
  first = u64(1) << each(0..64)
  second = first.rotate_left(each(1, 8, 31))
  sieve = Sieve([
    Rule { triggers: [on(first)], remedies: [on(second)] },
    Rule { triggers: [on(first), on(second)], remedies: [] },
  ])

  expect sieve.suspects(0) == 0 and sieve.suspects(~first) == 0
  expect sieve.suspects(first) == 0b01 and sieve.suspects(first | second) == 0b10
}

test "a remedy that spans bytes leaves no suspect, unless part of it is missing" {
  remedy = u64(0x0100_0400_0000_0080)
  sieve = Sieve([Rule { triggers: [on(0x1)], remedies: [on(0x2), on(remedy)] }])
  expect sieve.suspects(0x1 | remedy) == 0
  expect sieve.suspects(0x1 | (remedy & ~(u64(1) << each(7, 42, 56)))) == 0b1
}

test "a false alarm neither rejects a word nor hides a later rule" {
  rulebook = Rulebook([
    Rule { triggers: [on(0x1)], remedies: [on(0x3_c000), on(0x180)] },
    Rule { triggers: [on(0x2)], remedies: [] },
  ])

  expect rulebook.sieves[0].suspects(0x181) == 0b01
  expect rulebook.first_broken(0x181) is none
  expect rulebook.first_broken(0x183) == 1
  expect rulebook.first_broken(0x083) == 0
}

test "each rule is found, on both sides of a sieve's edge" {
  count = each(0, 1, 63, 64, 65, 128, 129)
  forbidden = List.filled_by(count, number => Override(clear: 0xffff, set: u64(number)))
  rulebook = Rulebook(forbidden.map(option => Rule { triggers: [option], remedies: [] }))
  for number in 0..count { expect rulebook.first_broken(u64(number)) == number }
  expect rulebook.first_broken(u64(count)) is none
}
