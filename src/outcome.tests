data TooFew {}

fn as_requested(situation: Situation<Int, Int>) -> List<Int> {
  if situation.claimants.size < 2 { fail TooFew {} }
  situation.claimants.map(claimant => claimant.request)
}

test "the audit counts every allocation, and keeps the first impossible one" {
  var audit = Audit<Int, Int>.new()
  expect audit.run(Situation(5, [("Ann", 2), ("Bo", 3)]), as_requested)?.shares == [2, 3]
  expect audit.impossible is none

  tight = Situation(4, [("Ann", 2), ("Bo", 3)])
  expect audit.run(tight, as_requested) is none
  expect audit.check(tight, [1]) is none
  expect audit.check(tight, [1, 1]) is not none
  expect audit.impossible == Impossible { situation: tight, shares: [2, 3], flaw: :overdrawn("") }
  expect audit.checked == 4
}

test "a refusal isn't an allocation" {
  var audit = Audit<Int, Int>.new()
  expect audit.run(Situation(5, [("Ann", 2)]), as_requested) is none
  expect audit.checked == 0 and audit.impossible is none
}
