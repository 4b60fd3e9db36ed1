fn all_orders(claimants: Size) -> List<List<Size>> {
  List.filled_by(count(claimants), number => positions(claimants, number))
}

test "every order lists each claimant once, and each claimant gets every position" {
  claimants = each(1..10)
  tried = all_orders(claimants)
  expect tried[0].map(at => Int(at)) == List.filled_by(claimants, at => Int(at))
  expect tried.all(order => order.sorted() == tried[0])
  for at in 0..claimants {
    expect Set.of(tried.map(order => order[at])).size == claimants
  }
}

test "a few claimants are tried in every order, once" {
  (claimants, expected) = each((1, 1), (2, 2), (3, 6), (4, 24), (5, 120), (6, 720))
  expect count(claimants) == expected and Set.of(all_orders(claimants)).size == expected
}

test "the moves between two orders lead from one to the other" {
  (from, to) = (each(0..6), each(0..6))
  moves = between(3, from, to)
  expect positions(3, from).map(at => moves[at]) == positions(3, to)
}

test "a longer list is rotated, reversed and has each pair of neighbors swapped" {
  claimants = each(7, 8, 30)
  tried = all_orders(claimants)
  given = tried[0]
  expect tried.has(given.reversed())
  for at in 1..claimants {
    expect tried.has(given[at..] + given[..at])
    expect tried.has(given[..at - 1] + [given[at], given[at - 1]] + given[at + 1..])
  }
}

test "the shuffles of a longer list are new orders" {
  claimants = each(7..=30)
  tried = all_orders(claimants)
  expect tried.size == 2 * claimants + 500 and Set.of(tried).size == tried.size
}
