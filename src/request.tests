import ./amounts { Amount }

test "lies about a number go up and down, and past the rivals" {
  expect 20.misstatements([7, 90])
    == [19, 21, 18, 22, 17, 23, 16, 24, 10, 8, 7, 6, 1, 0, 40, 60, 89, 90, 91, 200]
}

test "each lie about a number is false, valid and tried once" (
  truth: Amount,
  rivals: List<Amount>,
) {
  lies = Int(truth).misstatements(rivals.map(rival => Int(rival)))
  expect not lies.is_empty() and lies.all(lie => lie != truth and lie >= 0)
  expect Set.of(lies).size == lies.size
}

test "a small number is split in every way" {
  expect 1.splits().is_empty()
  expect 4.splits() == [(2, 2), (3, 1), (1, 3)]
  expect 17.splits().size == 16
}

test "the parts of a number add up to it" (whole: Amount) {
  expect Int(whole)
    .splits()
    .all(((first, second)) => first > 0 and second > 0 and first + second == whole)
}

test "each lie about a bundle is false, valid and tried once" (
  early: Amount,
  late: Amount,
  night: Amount,
) {
  truth = Bundle([("early", early), ("late", late)])
  lies = truth.misstatements([Bundle([("night", night)])])
  expect lies.all(lie => "{lie}" != "{truth}" and lie.is_valid())
  expect Set.of(lies.map(lie => "{lie}")).size == lies.size
  expect lies.any(lie => lie.amount("night") > 0)
}

test "some lies about a bundle keep its total, and some scale it" {
  lies = Bundle([("early", 6), ("late", 4)]).misstatements([]).map(lie => "{lie}")
  expect lies.has("10 late") and lies.has("8 early + 2 late") and lies.has("12 early + 8 late")
}

test "the parts of a bundle add up to it" (early: Amount, late: Amount) {
  splits = Bundle([("early", early), ("late", late)]).splits()
  expect splits.is_empty() == (i128(early) + late < 2)
  for (first, second) in splits {
    expect [first, second].all(part => part.is_valid() and not part.goods().is_empty())
    expect first.amount("early") + second.amount("early") == early
    expect first.amount("late") + second.amount("late") == late
  }
}
