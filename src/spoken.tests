test "the pool has every number that doesn't begin with 0" {
  expect pool(2).map(check => check.spelled()) == List.filled_by(90, at => "{at + 10}")
  expect pool(3).map(check => check.spelled()) == List.filled_by(900, at => "{at + 100}")
}

test "a number reads back with its leading zeros" {
  for length in [2, 3] {
    for number in 0..Int(10).pow(length) {
      text = number.zero_pad(length)
      expect Check.read(text) is some(check)
        and check.spelled() == text
        and check.length() == length
    }
  }

  for text in ["", "7", "1234", "-7", "4.", "é"] { expect Check.read(text) is none }
}

test "numbers clash just when they're printed alike, forward or backward" {
  checks = pool(each(2, 3))
  printed = checks.map(check => check.spelled().into_bytes())
  for i, one in checks {
    backward = printed[i].reversed()
    for j, other in checks {
      expect one.clashes_with(other) == (printed[j] == printed[i] or printed[j] == backward)
    }
  }
}

test "thirteen sounds like thirty, but twelve doesn't sound like twenty" {
  expect Check.two(1, 3).sounds_like(:two(3, 0)) and Check.two(9, 0).sounds_like(:two(1, 9))
  expect Check.three(4, 1, 5).sounds_like(:three(4, 5, 0))
  expect not Check.two(1, 2).sounds_like(:two(2, 0))
  expect not Check.three(4, 1, 5).sounds_like(:three(6, 5, 0))
}

test "of two numbers that sound alike, just one is a teen" {
  checks = pool(each(2, 3))
  for one in checks {
    alike = checks.filter(other => one.sounds_like(other))
    expect one.is_teen() == alike.any(other => not other.is_teen())
  }
}
