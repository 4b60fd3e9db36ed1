// The orders that claimants are listed in. Each has a number, so that it can be made again and
// needn't be kept. Order 0 is the one that they came in.

import random

// Up to this many claimants, every order is tried.
const few_claimants = 6

// With more, every rotation, every swap of neighbors, the reversal and this many shuffles are.
const shuffles = 500

// Each shuffle puts the first few claimants in an order among themselves that no other order does,
// so that no trial is a repeat.
const pattern_size = few_claimants + 1
const patterns: List<Size> = unique_patterns()

// Whether each of this many claimants has a position of their own.
pub spec fn is_order(positions: [Size], claimants: Int) -> Bool {
  positions.size == claimants
    and (every position in positions { position < claimants })
    and positions.all_distinct(position => position)
}

pub fn count(claimants: Size) -> Int {
  if claimants > few_claimants { 2 * claimants + shuffles } else { factorial(claimants) }
}

// Returns each claimant's position in the order that has this number.
pub fn positions(claimants: Size, number: Size) -> List<Size> {
  require number < count(claimants)
  claim is_order(result, claimants)

  if claimants <= few_claimants { return permuted(unmoved(claimants), claimants, number) }
  if number < 2 * claimants { return regular_order(claimants, number) }

  var order = unmoved(claimants), rng = random.new(number)
  rng.shuffle(edit order)
  order[..pattern_size].sort()
  permuted(order, pattern_size, patterns[number - 2 * claimants])
}

fn unmoved(claimants: Size) -> List<Size> { List.filled_by(claimants, at => at) }

// A rotation, the reversal or a swap of neighbors.
fn regular_order(claimants: Size, number: Size) -> List<Size> {
  var order = unmoved(claimants)
  if number < claimants {
    for edit position in order { position = (position + number) % claimants }
  } else if number == claimants {
    order.reverse()
  } else {
    order.swap(number - claimants - 1, number - claimants)
  }

  order
}

// Rearranges this many positions at the front. The digits of the pattern, in the factorial base,
// are the choices of a Fisher-Yates shuffle.
fn permuted(take order: List<Size>, size: Size, pattern: Size) -> List<Size> {
  var digits = pattern
  for at in 0..size {
    order.swap(at, at + digits % (size - at))
    digits /= size - at
  }

  order
}

// Any regular order leaves its first few claimants in a regular order, so those are ruled out.
fn unique_patterns() -> List<Size> {
  var taken =
    Set.of(List.filled_by(2 * pattern_size, number => regular_order(pattern_size, number)))
  var chosen = List<Size>(), rng = random.new(0)
  while chosen.size < shuffles {
    pattern = rng.below(factorial(pattern_size))
    order = permuted(unmoved(pattern_size), pattern_size, pattern)
    if taken.has(order) { continue }
    taken.add(order)
    chosen.push(pattern)
  }

  chosen
}

fn factorial(size: Size) -> Int {
  var product = 1
  for factor in 2..=size { product *= factor }
  product
}

// Returns the new position of each claimant of one order, when they change to another.
pub fn between(claimants: Size, from: Size, to: Size) -> List<Size> {
  claim is_order(result, claimants)

  var moves = List.filled(claimants, Size(0))
  (sources, targets) = (positions(claimants, from), positions(claimants, to))
  for at, source in sources {
    invariant every done in 0..at { moves[sources[done]] == targets[done] }

    moves[source] = targets[at]
  }

  // Every position is some claimant's source, so every move has been written.
  proof pigeonhole_in_range(sources, source => source, 0, claimants)
  moves
}
