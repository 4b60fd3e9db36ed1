// A situation that can't be judged mustn't hide what comes after it, or go unreported.

import paradoxes { Property, probe }
import ./helpers/options { only }
import ./helpers/rules {
  Budget, Refused, budget, equal_parts, first_come, first_example, more_is_better,
}

type Lapse = refuses | overdraws

fn Lapse.shares(self, situation: Budget) -> List<Int> {
  if self == :refuses { fail Refused {} }
  situation.claimants.map(_ => situation.supply + 1)
}

test "a loss is found beyond a supply that's skipped, or on either side of one" {
  lapse = each(Lapse.all)
  (skipped, last_judged) = each((8, 10), (10, 9))
  card = probe(
    situation => {
      if situation.supply == skipped { lapse.shares(situation) } else { shrinks_at_11(situation) }
    },
    [budget(7, [1, 1])],
    more_is_better,
    only(:no_loss_from_more, effort: 0),
  )

  example = first_example(card)
  expect example.before.situation.supply == last_judged and example.change == :enlarge(11)
  expect card.findings[0].skipped == 1 and (card.impossible is none) == (lapse == :refuses)
}

fn shrinks_at_11(situation: Budget) -> List<Int> {
  situation.claimants.map(_ => if situation.supply < 11 { 3 } else { 2 })
}

test "favoritism is found in one order, though all the others are skipped" {
  lapse = each(Lapse.all)
  unfair = each<Str>("Ann Cy Bo", "Bo Ann Cy", "Bo Cy Ann", "Cy Ann Bo", "Cy Bo Ann")
  card = probe(
    situation => {
      order = situation.claimants.map(claimant => claimant.name).join(" ")
      if order == "Ann Bo Cy" { return [1, 1, 1] }
      if order == unfair { [0, 0, 0] } else { lapse.shares(situation) }
    },
    [budget(3, [1, 1, 1])],
    more_is_better,
    only(:no_favoritism, effort: 0),
  )

  expect first_example(card).after.shares == [0, 0, 0]
}

test "a lie that pays is found after those that are skipped" {
  lapse = each(Lapse.all)
  card = probe(
    situation => match situation.claimants[1].request {
      5 | 50 => first_come(situation)
      else => lapse.shares(situation)
    },
    [budget(99, [5, 5])],
    (claimant, share) => if claimant.name == "Bo" and share == 50 { 1 } else { 0 },
    only(:no_gain_from_lying, effort: 0),
  )

  // Bo tries 0 to 4, 6 to 10 and 15 first.
  expect first_example(card).change == :lie(1, 50) and card.findings[0].skipped == 11
}

// Overdraws a supply of 1, and otherwise shares equally, with the remainder going to the first.
fn overdraws_the_last_unit(situation: Budget) -> List<Int> {
  if situation.supply == 1 { return Lapse.overdraws.shares(situation) }
  var shares = equal_parts(situation)
  shares[0] += situation.supply - shares.sum()
  shares
}

test "the samples before and after an impossible one are still tried" {
  (fair, impossible, unfair) = (budget(4, [2, 2]), budget(1, [2, 2]), budget(5, [2, 2]))
  rule = overdraws_the_last_unit
  card = probe(rule, [fair, impossible, fair, fair], more_is_better, only(:no_envy, effort: 0))
  expect card.verdict(:no_envy) is :survived(6) and card.allocations == 4 and not card.passed()

  later = probe(rule, [impossible, fair, unfair], more_is_better, only(:no_envy, effort: 0))
  expect first_example(later).before.situation == unfair
}

test "an impossible allocation is reported even if only shrinking meets it" {
  samples = [budget(5, [2, 2])]
  as_found = probe(overdraws_the_last_unit, samples, more_is_better, only(:no_envy, effort: 0))
  expect as_found.impossible is none

  card = probe(overdraws_the_last_unit, samples, more_is_better, only(:no_envy))
  expect card.impossible?.situation.supply == 1 and card.impossible?.flaw == :overdrawn("")
  expect first_example(card).before.situation.supply == 3
}

test "an overdraft in any kind of trial fails the scorecard, and isn't judged" {
  sample = budget(9, [3, 3, 3])
  (property, trials) = each(
    (Property.no_favoritism, 5),
    (:no_gain_from_lying, 27),
    (:no_gain_from_splitting, 6),
    (:no_loss_from_departure, 3),
    (:no_loss_from_more, 50),
  )

  options = only(property)
  card = probe(
    situation => situation.claimants.map(_ => if situation == sample { 3 } else { 1_000 }),
    [sample],
    (claimant, share) => -(share - claimant.request).abs(),
    options,
  )

  expect card.impossible?.flaw == :overdrawn("") and not card.passed()
  expect card.findings[0].verdict is :untested and card.findings[0].skipped == trials
}
