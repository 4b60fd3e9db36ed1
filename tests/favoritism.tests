import paradoxes { Allowances, Amount, Options, probe }
import ./helpers/rules {
  Budget, budget, equal_parts, first_come, first_example, largest_remainders, more_is_better, only,
}

fn allowing(tie_breaking: Amount) -> Options {
  Options { properties: [:no_favoritism], allowances: Allowances { tie_breaking } }
}

test "first come, first served favors the front of the list" {
  example = first_example(probe(first_come, [budget(10, [8, 8])], more_is_better, allowing(5)))
  expect example.change == :reorder([1, 0])
  expect probe(first_come, [budget(10, [8, 8])], more_is_better, allowing(6)).passed()
}

test "a tie that's broken by position is favoritism only if no allowance is declared" {
  samples = [budget(10, [5, 5, 5])]
  expect not probe(largest_remainders, samples, more_is_better, allowing(0)).passed()
  card = probe(largest_remainders, samples, more_is_better, allowing(1))
  expect card.verdict(:no_favoritism) is :survived(5)
}

test "the allowance is in the claimant's value, and not in units" {
  samples = [budget(10, [5, 5, 5])]
  expect not probe(largest_remainders, samples, (_, share) => share * 7, allowing(6)).passed()
  expect probe(largest_remainders, samples, (_, share) => share * 7, allowing(7)).passed()
}

// Bo gets one unit for each claimant ahead of him.
fn rewards_patience(situation: Budget) -> List<Int> {
  List.filled_by(situation.claimants.size, at => if situation.claimants[at].name == "Bo" {
    min(at, situation.supply)
  } else {
    0
  })
}

test "two orders are compared with each other, and not only with the sample" {
  example =
    first_example(probe(rewards_patience, [budget(9, [1, 1, 1])], more_is_better, allowing(1)))
  effect = example.effects[example.subject]
  expect effect.name == "Bo" and effect.before.value == 2 and effect.after?.value == 0
}

test "a longer list is tried in some of its orders" {
  samples = [budget(30, [1, 2, 3, 4, 5, 6, 7, 8])]
  expect probe(equal_parts, samples, more_is_better, allowing(0)).verdict(:no_favoritism)
    is :survived(515)
  expect not probe(first_come, samples, more_is_better, allowing(5)).passed()
}

// No rotation, swap of neighbors or reversal puts Di just ahead of Ann.
fn rewards_following_di(situation: Budget) -> List<Int> {
  names = situation.claimants.map(claimant => claimant.name)
  List.filled_by(names.size, at => if at > 0 and names[at - 1..at + 1] == ["Di", "Ann"] {
    1
  } else {
    0
  })
}

test "favoritism that only a shuffle shows is found" {
  samples = [budget(1, List.filled(each(7, 8), 1))]
  example =
    first_example(probe(rewards_following_di, samples, more_is_better, only(:no_favoritism)))
  expect example.effects[example.subject].name == "Ann"
}
