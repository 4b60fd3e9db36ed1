// The lies and splits of each built-in request are exactly those of the plain definitions.

import paradoxes { Bundle, Ranking, Request }
import ./helpers/conversions { Numbered }
import ./helpers/plain { Kind, Numbers, range }

type Modest = Int where 0 <= it <= 300
type Good = Int where 0 <= it <= 6
type Few<T> = List<T> where it.size <= 7

fn expect_promised<R: Request + Numbered>(kind: Kind, truth: Numbers, rivals: [Numbers]) {
  request = R.of_numbers(truth)
  lies = request.misstatements(rivals.map(rival => R.of_numbers(rival)))
  expect lies.map(lie => lie.numbers()).sorted() == kind.lies(truth, rivals).sorted()

  splits = request.splits().map(((first, second)) => (first.numbers(), second.numbers()))
  expect splits.sorted() == kind.splits(truth).sorted()

  // A simpler request is valid and asks for less, but never for nothing.
  for simpler in request.simpler() {
    expect simpler.is_valid() and 0 < bulk(kind, simpler.numbers()) < bulk(kind, truth)
  }
}

fn bulk(kind: Kind, request: Numbers) -> Int {
  if kind == :ranking { request.size } else { request.sum() }
}

test "a number is varied as promised" (truth: Modest, rivals: Few<Modest>) {
  expect_promised<Int>(:amounts, [truth], rivals.map(rival => [Int(rival)].list()))
}

test "a number is varied as promised among rivals on both sides" {
  expect_promised<Int>(:amounts, [each(0..130)], [[90], [7], [120], [30], [55], [30]])
}

test "a bundle is varied as promised" (truth: [Modest; 3], rivals: Few<[Modest; 3]>) {
  expect_promised<Bundle>(:amounts, truth.map(Int), rivals.map(rival => rival.map(Int)))
}

test "a bundle is varied as promised when it has none, one or much of a good" {
  truth: Numbers = [each(0, 1, 2, 61), each(0, 1, 7), each(0, 1, 40)]
  expect_promised<Bundle>(:amounts, truth, [[20, 0, 90], [33, 18, 5]])
}

test "a bundle asks for a good that nobody names as it would for one that nobody wants" (
  early: Modest,
  late: Modest,
) {
  truth = Bundle([("early", early), ("late", late)])
  lies = truth.misstatements([]) + truth.also_asking_for("night")
  expect lies.map(lie => lie.numbers()).sorted() == Kind.amounts.lies([early, late, 0], []).sorted()
}

fn ranked(goods: [Good]) -> Numbers { Set.of(goods.map(Int)).keys() }

test "a ranking is varied as promised" (truth: Few<Good>, rivals: Few<Few<Good>>) {
  expect_promised<Ranking>(:ranking, ranked(truth), rivals.map(rival => ranked(rival)))
}

test "a ranking of each length is varied as promised" {
  expect_promised<Ranking>(:ranking, range(0, each(0..=7)), [[0], [6, 1]])
}
