// The numbers that are tried in place of one amount. Those too large for an Int are left out.

pub type Amount = Int where it >= 0

// Every amount this close to the truth is tried as a lie.
const small_lie = 4

// Every part up to this size is tried when an amount is cut in two.
const small_part = 8

// A supply grows one unit at a time for this long. Rounding only goes wrong at a few supplies, and
// a larger step would jump over them.
const small_growth = 50

// Returns false amounts, with the nearest to the truth first.
pub fn misstated(truth: Amount, rivals: [Int]) -> List<Int> {
  var lies = Set.of([0, 1, truth / 2])
  for step in 1..=small_lie {
    lies.add(truth - step)
    if truth.checked_add(step) is some(more) { lies.add(more) }
  }

  lies.extend([2, 3, 10].filter_map(factor => truth.checked_mul(factor)))

  // A rule that ranks requests only notices a lie that ties with a rival or passes one.
  next_below = rivals.filter(rival => rival < truth).max()
  next_above = rivals.filter(rival => rival > truth).min()
  for landmark in [rivals.min(), next_below, next_above, rivals.max()] {
    rival = landmark else continue
    lies.extend([-1, 0, 1].filter_map(step => rival.checked_add(step)))
  }

  lies.keys().filter(lie => lie >= 0 and lie != truth).sorted_by(lie => ((lie - truth).abs(), lie))
}

// Returns sizes for the first of two parts, neither of them empty, with the most even cut first.
pub fn cuts(whole: Amount) -> List<Int> {
  var parts: List<Int> = [whole / 2, whole / 3, whole / 4]
  for part in reverse 1..=small_part { parts.push(part) }
  Set.of(parts.flat_map(part => [whole - part, part].list()))
    .keys()
    .filter(part => 0 < part < whole)
}

// Returns larger supplies, in rising order.
pub fn growth(supply: Amount) -> List<Int> {
  claim every at, larger in result {
    larger > supply and every earlier in 0..at { result[earlier] < larger }
  }

  var steps = Set<Int>()
  for step in 1..=small_growth { steps.add(step) }

  // A few more units are nothing to a budget in cents, so it also doubles, a percent at a time.
  for percent in 1..=100 { steps.add(supply.mul_div(percent, 100, :floor) else never) }
  fitting = steps.keys().filter(step => 0 < step <= Int.max_value() - supply)
  spec unsorted = fitting
  prove unsorted.all_distinct(step => step)
  rising = fitting.sorted()
  proof permutation_distinct(rising, unsorted, step => step)
  rising.map(step => supply + step)
}

// Returns smaller amounts, starting with half. They never reach 0, since an example in which
// someone asks for nothing explains little.
pub fn smaller(amount: Amount) -> List<Int> {
  var candidates = Set.of([amount - amount / 2, 1, 2, 3]), step = amount / 4
  while step > 1 {
    candidates.add(amount - step)
    step /= 2
  }

  candidates.extend([amount - 2, amount - 1])
  candidates.keys().filter(candidate => 0 < candidate < amount)
}
