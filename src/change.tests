fn changed(change: Change<Int, Int>) -> Situation<Int, Int> {
  change.applied_to(Situation(9, [("Ann", 1), ("Bo", 5), ("Cy", 3)]))
}

test changed {
  :compare(0, 1)      => Situation(9, [("Ann", 1), ("Bo", 5), ("Cy", 3)])
  :reorder([1, 2, 0]) => Situation(9, [("Cy", 3), ("Ann", 1), ("Bo", 5)])
  :enlarge(12)        => Situation(12, [("Ann", 1), ("Bo", 5), ("Cy", 3)])
  :leave(0)           => Situation(9, [("Bo", 5), ("Cy", 3)])
  :split(1, 4, 1)     => Situation(9, [("Ann", 1), ("Bo", 4), ("Bo's twin", 1), ("Cy", 3)])
  :lie(2, 30)         => Situation(9, [("Ann", 1), ("Bo", 5), ("Cy", 30)])
}

test "a twin never takes someone's name" {
  situation = Situation(9, [("Bo's twin", 1), ("Bo", 5)])
  expect twin_name(situation.claimants, 1) == "Bo's twin's twin"
}
