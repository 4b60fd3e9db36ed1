fn texts(rankings: [Ranking]) -> List<Text> { rankings.map(ranking => "{ranking}") }

test "a lie reorders a ranking, shortens it, or adds what a rival wants" {
  lies = Ranking(["a", "b"]).misstatements([Ranking(["c"])])
  expect texts(lies) == ["[b, a]", "[c, a, b]", "[a, c, b]", "[a, b, c]", "[a]", "[b]"]
}

test "a short ranking is misstated in every other order" {
  lies = Ranking(["a", "b", "c", "d"]).misstatements([])
  expect lies.count(lie => lie.goods.size == 4) == 23 and lies.all(lie => lie.is_valid())
}

test "a ranking is split at each point" {
  pairs = Ranking(["a", "b", "c"]).splits().map(((first, second)) => "{first} {second}")
  expect pairs == ["[a] [b, c]", "[a, b] [c]"]
}

test "a ranking of one good or none can't be split or made simpler" {
  ranking = each(Ranking([]), Ranking(["a"]))
  expect ranking.splits().is_empty() and ranking.simpler().is_empty()
}

expect not Ranking(["a", "b", "a"]).is_valid()
