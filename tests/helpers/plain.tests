// Slow, plain definitions of the variations that README.md promises. They work on lists of numbers,
// and share no code with the package.

// An amount of each good, or for a ranking, the numbers of its goods.
pub type Numbers = List<Int>

// How the numbers of a request are read. An Int is the amount of just one good.
pub type Kind = amounts | ranking

pub fn Kind.wants(self, request: Numbers, good: Int) -> Bool {
  if self == :ranking { request.has(good) } else { request[good] > 0 }
}

pub fn Kind.lies(self, truth: Numbers, rivals: [Numbers]) -> List<Numbers> {
  lies = match self {
    :amounts => false_amounts(truth, rivals)
    :ranking => false_rankings(truth, rivals)
  }

  Set.of(lies).keys().filter(lie => lie != truth)
}

pub fn Kind.splits(self, whole: Numbers) -> List<(Numbers, Numbers)> {
  if self == :ranking {
    return range(1, whole.size).map(at => (copy whole[..at], copy whole[at..]))
  }

  // The twin gets none of the odd units, or every second one.
  in_turn = range(0, whole.size).map(at => {
    is_twins_turn = whole[..at].count(amount => amount % 2 == 1) % 2 == 1
    whole[at] / 2 + if is_twins_turn { whole[at] % 2 } else { 0 }
  })

  var given_up = Set.of([whole.map(amount => amount / 2), in_turn])
  for at, amount in whole {
    for part in 1..=amount {
      if part == amount or is_cut(part, amount) or is_cut(amount - part, amount) {
        given_up.add(changed(whole.map(_ => 0), at, part))
      }
    }
  }

  given_up.keys()
    .filter(second => second.sum() > 0 and second != whole)
    .map(second => (range(0, whole.size).map(at => whole[at] - second[at]), second))
}

fn is_cut(part: Int, whole: Int) -> Bool {
  part <= 8 or [whole / 4, whole / 3, whole / 2].has(part)
}

// Each list is a series of larger and larger supplies.
fn growth_paths(supply: Numbers) -> List<List<Numbers>> {
  var paths = List<List<Numbers>>()
  for at, amount in supply {
    percents = Set.of(range(1, 101).map(percent => amount * percent / 100))
    steps = range(1, amount + 51).filter(step => step <= 50 or percents.has(step))
    paths.push(steps.map(step => changed(supply, at, amount + step)))
  }

  if has_several(supply) { paths.push([times(supply, 2), times(supply, 3)]) }
  paths
}

// The usual supplies, and then each extra one that's new, and either larger or smaller.
pub fn tried_supplies(supply: Numbers, extras: [Numbers]) -> List<Numbers> {
  comparable = extras.filter(extra => falls(supply, extra) != falls(extra, supply))
  Set.of(growth_paths(supply).flat_map(path => path) + comparable).keys()
}

// The most that each claimant's value falls from one of the supplies to another that has no less of
// any good.
pub fn largest_losses(supplies: [Numbers], values_at: fn(Numbers) -> Numbers) -> Numbers {
  values = supplies.map(values_at)
  var losses = values[0].map(_ => 0)
  for from, smaller in supplies {
    for to, larger in supplies {
      if not falls(values[from], values[to]) or falls(smaller, larger) { continue }
      for at, edit loss in losses { loss = max(loss, values[from][at] - values[to][at]) }
    }
  }

  losses
}

pub fn has_loss(supplies: [Numbers], values_at: fn(Numbers) -> Numbers) -> Bool {
  largest_losses(supplies, values_at).any(loss => loss > 0)
}

fn falls(before: Numbers, after: Numbers) -> Bool {
  for at, number in before {
    if after[at] < number { return true }
  }

  false
}

fn false_amounts(truth: Numbers, rivals: [Numbers]) -> List<Numbers> {
  var lies = List<Numbers>()
  for at, amount in truth {
    others = rivals.map(rival => rival[at])
    landmarks = others.filter(rival => is_landmark(rival, amount, others))
    for lie in 0..=10 * amount + others.sum() + 4 {
      if (lie - amount).abs() <= 4
          or [0, 1, amount / 2, 2 * amount, 3 * amount, 10 * amount].has(lie)
          or landmarks.any(rival => (lie - rival).abs() <= 1) {
        lies.push(changed(truth, at, lie))
      }
    }

    for target in 0..truth.size {
      if target == at or amount == 0 { continue }
      for moved in [1, (amount + 1) / 2, amount] {
        lies.push(changed(changed(truth, at, amount - moved), target, truth[target] + moved))
      }
    }
  }

  if has_several(truth) { lies.append([times(truth, 2), times(truth, 10)]) }
  lies
}

// Whether the rival asks for the least, for the most, or for the nearest to the truth on one side.
fn is_landmark(rival: Int, truth: Int, rivals: [Int]) -> Bool {
  rivals.all(other => other >= rival)
    or rivals.all(other => other <= rival)
    or (rival != truth and not rivals.any(other => min(rival, truth) < other < max(rival, truth)))
}

fn false_rankings(truth: Numbers, rivals: [Numbers]) -> List<Numbers> {
  var lies: List<Numbers> = if truth.size <= 5 { permutations(truth) } else { [] }
  for good in Set.of(truth + rivals.flat_map(rival => rival)) {
    rest = truth.filter(other => other != good)
    lies.append(insertions(good, rest))
    if not rest.is_empty() { lies.push(rest) }
  }

  lies + range(1, truth.size).map(size => copy truth[..size])
}

pub fn permutations<T: Owned + Copy>(items: [T]) -> List<List<T>> {
  var orders: List<List<T>> = [[]]
  for item in items { orders = orders.flat_map(order => insertions(item, order)) }
  orders
}

fn insertions<T: Owned + Copy>(item: T, items: [T]) -> List<List<T>> {
  List.filled_by(items.size + 1, at => items[..at] + [item] + items[at..])
}

pub fn range(from: Int, to: Int) -> List<Int> { List.filled_by(max(to - from, 0), at => from + at) }

fn changed(take numbers: Numbers, at: Int, number: Int) -> Numbers {
  numbers[at] = number
  numbers
}

fn times(amounts: Numbers, factor: Int) -> Numbers { amounts.map(amount => amount * factor) }
fn has_several(amounts: Numbers) -> Bool { amounts.count(amount => amount > 0) > 1 }
