fn int_flaw(supply: Int, shares: [Int]) -> Flaw? { supply.flaw(shares) }

test int_flaw {
  10, [4, 6]   => none
  10, [4, 5]   => none
  0, []        => none
  10, [5, 6]   => :overdrawn("")
  10, [11, -1] => :negative(1)
  Int.max_value(), [Int.max_value(), Int.max_value(), 2] => :overdrawn("")
}

test "each good is checked on its own" {
  supply = Bundle([("early", 2), ("late", 5)])
  early = Bundle([("early", 1)])
  expect supply.flaw([early, early, Bundle {}]) is none
  expect supply.flaw([early, early, early]) == :overdrawn("early")
  expect supply.flaw([early, Bundle([("late", -1)])]) == :negative(1)
}

test "a good that the supply doesn't name can't be handed out" {
  supply = Bundle([("early", 2)])
  expect supply.flaw([Bundle([("night", 1)])]) == :overdrawn("night")
  expect supply.flaw([Bundle([("night", 0)])]) is none
}

test "a supply only ever grows" (supply: amounts.Amount) {
  path = [Int(supply)].list() + amounts.growth(supply)
  expect path.is_sorted() and Set.of(path).size == path.size
}

test "a large supply grows by units, and then by percents until it has doubled" {
  path = amounts.growth(1_000_000)
  expect path.size == 150 and path[49] == 1_000_050 and path[50] == 1_010_000
  expect path.last() == 2_000_000
}

test "each good of a bundle grows alone, even from nothing, and then all do" {
  paths = Bundle([("early", 2), ("late", 1), ("night", 0)]).growth_paths(Set())
  expect paths.map(path => "{path[0]}")
    == ["3 early + 1 late", "2 early + 2 late", "2 early + 1 late + 1 night", "4 early + 2 late"]
}

test "two bundles are added good by good" {
  sum = Bundle([("early", 2), ("late", 1)]).plus(Bundle([("late", 3), ("night", 1)]))
  expect sum == Bundle([("early", 2), ("late", 4), ("night", 1)])
}
