import paradoxes { probe }
import ./helpers/options { only }
import ./helpers/rules {
  Budget, budget, equal_parts, first_come, first_example, largest_remainders, more_is_better,
}

test "first come, first served favors the front of the list" {
  samples = [budget(10, [8, 8])]
  card = probe(first_come, samples, more_is_better, only(:no_favoritism, allowance: 5))
  expect first_example(card).change == :reorder([1, 0])
  expect probe(first_come, samples, more_is_better, only(:no_favoritism, allowance: 6)).passed()
}

test "a tie that's broken by position is favoritism only if no allowance is declared" {
  samples = [budget(10, [5, 5, 5])]
  expect not probe(largest_remainders, samples, more_is_better, only(:no_favoritism)).passed()
  card = probe(largest_remainders, samples, more_is_better, only(:no_favoritism, allowance: 1))
  expect card.verdict(:no_favoritism) is :survived(5)
}

test "the allowance is in the claimant's value, and not in units" {
  samples = [budget(10, [5, 5, 5])]
  (allowance, passes) = each((6, false), (7, true))
  options = only(:no_favoritism, allowance: allowance)
  expect probe(largest_remainders, samples, (_, share) => share * 7, options).passed() == passes
}

// Bo gets one unit for each claimant ahead of him.
fn rewards_patience(situation: Budget) -> List<Int> {
  List.filled_by(situation.claimants.size, at => if situation.claimants[at].name == "Bo" {
    min(at, situation.supply)
  } else {
    0
  })
}

test "two orders are compared with each other, and not only with the sample" {
  options = only(:no_favoritism, allowance: 1)
  example = first_example(probe(rewards_patience, [budget(9, [1, 1, 1])], more_is_better, options))
  effect = example.effects[example.subject]
  expect effect.name == "Bo" and effect.before.value == 2 and effect.after?.value == 0
}

test "a longer list is tried in some of its orders" {
  samples = [budget(30, [1, 2, 3, 4, 5, 6, 7, 8])]
  expect probe(equal_parts, samples, more_is_better, only(:no_favoritism)).verdict(:no_favoritism)
    is :survived(515)
  expect not probe(first_come, samples, more_is_better, only(:no_favoritism, allowance: 5)).passed()
}

// No rotation, swap of neighbors or reversal puts Di just ahead of Ann.
fn rewards_following_di(situation: Budget) -> List<Int> {
  names = situation.claimants.map(claimant => claimant.name)
  List.filled_by(names.size, at => if at > 0 and names[at - 1..at + 1] == ["Di", "Ann"] {
    1
  } else {
    0
  })
}

test "favoritism that only a shuffle shows is found" {
  samples = [budget(1, List.filled(each(7, 8), 1))]
  example = first_example(
    probe(rewards_following_di, samples, more_is_better, only(:no_favoritism, effort: 0))
  )
  expect example.effects[example.subject].name == "Ann"
}
