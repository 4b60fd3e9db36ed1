fn int_flaw(supply: Int, shares: [Int]) -> Flaw? { supply.flaw(shares) }

test int_flaw {
  10, [4, 6]   => none
  10, [4, 5]   => none
  0, []        => none
  10, [5, 6]   => :overdrawn("")
  10, [11, -1] => :negative(1)
  Int.max_value(), [Int.max_value(), Int.max_value(), 2] => :overdrawn("")
}

test "each good is checked on its own" {
  supply = Bundle([("early", 2), ("late", 5)])
  early = Bundle([("early", 1)])
  expect supply.flaw([early, early, Bundle {}]) is none
  expect supply.flaw([early, early, early]) == :overdrawn("early")
  expect supply.flaw([early, Bundle([("late", -1)])]) == :negative(1)
}

test "a good that the supply doesn't name can't be handed out" {
  supply = Bundle([("early", 2)])
  expect supply.flaw([Bundle([("night", 1)])]) == :overdrawn("night")
  expect supply.flaw([Bundle([("night", 0)])]) is none
}

test "a supply only ever grows" (supply: amounts.Amount) {
  path = [Int(supply)].list() + amounts.growth(supply)
  expect path.is_sorted() and Set.of(path).size == path.size
}

test "a large supply grows by units, and then by percents until it has doubled" {
  path = amounts.growth(1_000_000)
  expect path.size == 150 and path[49] == 1_000_050 and path[50] == 1_010_000
  expect path.last() == 2_000_000
}

test "each good of a bundle grows alone, even from nothing, and then all do" {
  paths = Bundle([("early", 2), ("late", 1), ("night", 0)]).growth_paths(Set())
  expect paths.map(path => "{path[0]}")
    == ["3 early + 1 late", "2 early + 2 late", "2 early + 1 late + 1 night", "4 early + 2 late"]
}

test "two bundles are added good by good" {
  sum = Bundle([("early", 2), ("late", 1)]).plus(Bundle([("late", 3), ("night", 1)]))
  expect sum == Bundle([("early", 2), ("late", 4), ("night", 1)])
}

fn added_to(own: Int, extras: [Int]) -> List<Int> {
  added_supplies(extras, own, own.growth_paths(Set()))
}

test added_to {
  100, []                   => []
  100, [300, 100, 150, 300] => [300]
  100, [201, 0, 200, 99, 0] => [201, 0, 99]
  1_000, [1_060, 1_055]     => [1_055]
}

test "an extra bundle adds nothing if it can't be compared, or its amounts are tried anyway" {
  own = Bundle([("early", 2), ("late", 2)])
  extras = [
    Bundle([("early", 1), ("late", 9)]),
    Bundle([("late", 2), ("night", 0), ("early", 2)]),
    Bundle([("late", 4), ("early", 4), ("night", 0)]),
    Bundle([("late", 1)]),
    Bundle([("late", 1), ("early", 0)]),
  ]

  expect added_supplies(extras, own, own.growth_paths(Set()))
    == [Bundle([("early", 0), ("late", 1)])]
}

test "a bundle that's written like another names that one's goods, and then the rest by name" {
  bundle = Bundle([("split", 4), ("remote", 0), ("early", 1), ("night", 3)])
  same = bundle.written_like(Bundle([("late", 2), ("early", 2)]))
  expect same.names() == ["late", "early", "night", "split"]
  expect same.amounts.values() == [0, 1, 3, 4]
}
