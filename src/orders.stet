// The orders that claimants are listed in. Each has a number, so that it can be made again and
// needn't be kept. Order 0 is the one that they came in.

import random

// Up to this many claimants, every order is tried.
const few_claimants = 6

// With more, every rotation, every swap of neighbors, the reversal and this many shuffles are.
const shuffles = 500

// Whether each of this many claimants has a position of their own.
pub spec fn is_order(positions: [Size], claimants: Int) -> Bool {
  positions.size == claimants
    and (every position in positions { position < claimants })
    and positions.all_distinct(position => position)
}

pub fn count(claimants: Size) -> Int {
  if claimants > few_claimants { return 2 * claimants + shuffles }

  var factorial = 1
  for factor in 2..=claimants { factorial *= factor }
  factorial
}

// Returns each claimant's position in the order that has this number.
pub fn positions(claimants: Size, number: Size) -> List<Size> {
  require number < count(claimants)
  claim is_order(result, claimants)

  var order: List<Size> = List.filled_by(claimants, at => at)
  if claimants <= few_claimants {
    // The digits of the number, in the factorial base, are the choices of a Fisher-Yates shuffle.
    var digits = number
    for at in 0..claimants {
      order.swap(at, at + digits % (claimants - at))
      digits /= claimants - at
    }
  } else if number < claimants {
    for edit position in order { position = (position + number) % claimants }
  } else if number == claimants {
    order.reverse()
  } else if number < 2 * claimants {
    order.swap(number - claimants - 1, number - claimants)
  } else {
    var rng = random.new(number)
    rng.shuffle(edit order)
  }

  order
}

// Returns the new position of each claimant of one order, when they change to another.
pub fn between(claimants: Size, from: Size, to: Size) -> List<Size> {
  claim is_order(result, claimants)

  var moves = List.filled(claimants, Size(0))
  (sources, targets) = (positions(claimants, from), positions(claimants, to))
  for at, source in sources {
    invariant every done in 0..at { moves[sources[done]] == targets[done] }

    moves[source] = targets[at]
  }

  // Every position is some claimant's source, so every move has been written.
  proof pigeonhole_in_range(sources, source => source, 0, claimants)
  moves
}
