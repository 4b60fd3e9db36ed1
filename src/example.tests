import ./outcome { Audit, Situation }

// Ann, Bo and Cy each want 6 and have 4. Returns whose gain or loss is a paradox, if the change
// leads to these shares.
fn subject_of(
  change: Change<Int, Int>,
  shares: List<Int>,
  allowances: Allowances = Allowances {},
) -> Text? {
  var audit = Audit<Int, Int>.new()
  situation = Situation(20, [("Ann", 6), ("Bo", 6), ("Cy", 6)])
  before = audit.check(situation, [4, 4, 4]) else panic("the shares fit")
  after = audit.check(change.applied_to(situation), shares) else panic("the shares fit")
  example = try judge(change, before, after, closeness, allowances)
  example.effects[example.subject].name
}

// Too much is as bad as too little.
fn closeness(claimant: Claimant<Int>, share: Int) -> Int { -(share - claimant.request).abs() }

test "a lie is judged by what the liar really wants" {
  expect subject_of(:lie(1, 10), [4, 5, 4]) == "Bo"
  expect subject_of(:lie(1, 10), [4, 10, 4]) is none
  expect subject_of(:lie(1, 1), [4, 6, 4]) == "Bo"
  expect subject_of(:lie(1, 1), [6, 4, 2]) is none
}

test "a split is judged by what both twins get" {
  expect subject_of(:split(1, 3, 3), [4, 3, 2, 4]) == "Bo"
  expect subject_of(:split(1, 3, 3), [5, 2, 2, 5]) is none
}

test "anyone's loss from a larger supply or a departure is a paradox" {
  expect subject_of(:enlarge(21), [5, 5, 3]) == "Cy"
  expect subject_of(:enlarge(21), [5, 4, 4]) is none
  expect subject_of(:leave(1), [6, 3]) == "Cy"
  expect subject_of(:leave(1), [6, 4]) is none
}

test "the tie-breaking allowance excuses a difference up to its own size" {
  one = Allowances { tie_breaking: 1 }
  expect subject_of(:reorder([1, 2, 0]), [5, 4, 4]) == "Cy"
  expect subject_of(:reorder([1, 2, 0]), [5, 3, 4], one) is none
  expect subject_of(:reorder([1, 2, 0]), [5, 5, 2], one) == "Bo"
}

test "each allowance excuses only its own property" {
  ties = Allowances { tie_breaking: 9 }
  expect subject_of(:lie(1, 10), [4, 5, 4], ties) == "Bo"
  expect subject_of(:enlarge(21), [5, 5, 3], ties) == "Cy"
  expect subject_of(:compare(0, 2), [4, 4, 5], ties) == "Ann"
  expect subject_of(:compare(0, 2), [4, 4, 5], Allowances { envy: 1 }) is none
  expect subject_of(:reorder([1, 2, 0]), [5, 4, 4], Allowances { envy: 9 }) == "Cy"
}

expect difference(Int.max_value(), Int.min_value()) == 18_446_744_073_709_551_615
