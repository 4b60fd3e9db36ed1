// The supplies that a user names are tried too, whether they're larger or smaller than a sample's.

import paradoxes { Bundle, Example, Magnitude, Options, Reading, Scorecard, Situation, probe }
import ./helpers/clusters { machine, runs, whole_jobs }
import ./helpers/options { only }
import ./helpers/plain { largest_losses, tried_supplies }
import ./helpers/quotas { alike, days_in, with_days }
import ./helpers/rules {
  Budget, Refused, budget, first_come, first_example, in_cents, more_is_better, up_to_request,
}

fn seats() -> Budget { budget(11, [6, 6, 2]) }
fn pool(supply: Int = 100) -> Budget { budget(supply, [40, 1_000]) }

fn cluster() -> Situation<Bundle, Bundle> {
  Situation(machine(2, 2), [("Video", machine(100, 100)), ("Mail", machine(2, 2))])
}

fn last_come(situation: Budget) -> List<Int> {
  first_come(Situation { ..situation, claimants: situation.claimants.reversed() }).reversed()
}

fn turns_at_500(situation: Budget) -> List<Int> {
  if situation.supply < 500 { first_come(situation) } else { last_come(situation) }
}

fn probe_cluster(measure: Bool, extras: [Bundle]) -> Scorecard<Bundle, Bundle> {
  options = only(:no_loss_from_more, measure: measure)
  probe(whole_jobs, [cluster()], (job, share) => 5 * runs(job, share), options, extras)
}

fn worst_example(card: Scorecard<Int, Int>) -> Example<Int, Int> {
  card.findings[0].measurement?.worst?.example else panic("some size is above 0")
}

fn supplies_in(example: Example<Int, Int>) -> (Int, Int) {
  (example.before.situation.supply, example.after.situation.supply)
}

test "a team that does better after a cut loses on the way back to the sample's supply" {
  measure = each(false, true)
  usual = probe(in_cents, [seats()], up_to_request, only(:no_loss_from_more, measure: measure))
  expect usual.verdict(:no_loss_from_more) is :survived(50)

  options = only(:no_loss_from_more, measure: measure)
  card = probe(in_cents, [seats()], up_to_request, options, extra_supplies: [10])
  expect card.verdict(:no_loss_from_more) is :broken(_)
  if not measure { return }

  expect card.findings[0].measurement?.samples == [Reading { judged: 51, sizes: [0, 0, 1] }]
  worst = worst_example(card)
  expect supplies_in(worst) == (10, 11) and worst.change == :enlarge(11) and worst.subject == 2
  expect worst.before.shares[2] == 2 and worst.after.shares[2] == 1
}

test "a loss is found at a supply that's six times as large" {
  measure = each(false, true)
  usual = probe(turns_at_500, [pool()], up_to_request, only(:no_loss_from_more, measure: measure))
  expect usual.verdict(:no_loss_from_more) is :survived(100)

  options = only(:no_loss_from_more, measure: measure)
  card = probe(turns_at_500, [pool()], up_to_request, options, [600])
  expect card.verdict(:no_loss_from_more) is :broken(_)
  if not measure { return }

  expect card.findings[0].measurement?.samples == [Reading { judged: 101, sizes: [40, 0] }]
  expect supplies_in(worst_example(card)) == (100, 600)
}

test "that loss is excused up to its allowance" {
  (allowance, survives) = each((39, false), (40, true))
  options = only(:no_loss_from_more, allowance: allowance, measure: each(false, true))
  card = probe(turns_at_500, [pool()], up_to_request, options, [600])
  verdict = card.verdict(:no_loss_from_more)
  expect if survives { verdict is :survived(101) } else { verdict is :broken(_) }
}

test "a supply adds no trial if it's the sample's, is tried anyway or was listed before" {
  options = only(:no_loss_from_more, measure: each(false, true))
  card = probe(turns_at_500, [pool()], up_to_request, options, [300, 100, 150, 300])
  expect card.verdict(:no_loss_from_more) is :survived(101) and card.findings[0].skipped == 0
}

fn refuses_plenty(situation: Budget) -> List<Int> {
  if situation.supply > 1_000 { fail Refused {} }
  first_come(situation)
}

fn overdraws_plenty(situation: Budget) -> List<Int> {
  refuses_plenty(situation) catch _ { situation.claimants.map(_ => situation.supply) }
}

test "an extra supply that the rule refuses is skipped" {
  options = only(:no_loss_from_more, measure: each(false, true))
  card = probe(refuses_plenty, [pool()], up_to_request, options, [300, 2_000])
  expect card.verdict(:no_loss_from_more) is :survived(101) and card.findings[0].skipped == 1
  expect card.passed()
}

test "an extra supply that the rule overdraws is skipped, and fails the scorecard" {
  options = only(:no_loss_from_more, measure: each(false, true))
  card = probe(overdraws_plenty, [pool()], up_to_request, options, [300, 2_000])
  expect card.verdict(:no_loss_from_more) is :survived(101) and card.findings[0].skipped == 1
  expect card.impossible?.flaw == :overdrawn("") and not card.passed()
}

test "getting less of a smaller supply is no paradox, and each sample counts its own trials" {
  measure = each(false, true)
  options = only(:no_loss_from_more, measure: measure)
  card = probe(first_come, [pool(10), pool(100)], up_to_request, options, [5, 30, 80])
  expect card.verdict(:no_loss_from_more) is :survived(155)
  if not measure { return }

  expect card.findings[0].measurement?.samples
    == [Reading { judged: 52, sizes: [0, 0] }, Reading { judged: 103, sizes: [0, 0] }]
}

test "extra supplies change no other property's finding" {
  (samples, options) = ([pool(10), pool(100)], Options { measure: each(false, true) })
  usual = probe(first_come, samples, up_to_request, options)
  card = probe(first_come, samples, up_to_request, options, [5, 30, 80])
  expect card.findings[..5] == usual.findings[..5] and card.findings[5].verdict is :survived(155)
}

test "a bundle adds no trial if it has more and less, or is tried anyway in other words" {
  doubled = Bundle([("disks", 4), ("cores", 4), ("tapes", 0)])
  extras: List<Bundle> = each([], [machine(1, 9), doubled])
  card = probe_cluster(each(false, true), extras)
  expect card.verdict(:no_loss_from_more) is :survived(102) and card.findings[0].skipped == 0
}

test "a loss is found at a much larger bundle" {
  measure = each(false, true)
  card = probe_cluster(measure, [machine(100, 100)])
  expect card.verdict(:no_loss_from_more) is :broken(_)
  if not measure { return }

  expect card.findings[0].measurement?.samples == [Reading { judged: 103, sizes: [0, 5] }]
}

test "a negative extra supply fails the probe, whichever properties are chosen" {
  options =
    each(only(:no_loss_from_more, effort: 0), only(:no_envy, effort: 0), Options { properties: [] })
  expect probe(in_cents, [seats()], up_to_request, options, [10, -1]) fails :negative_extra_supply(
    1
  )
  expect probe_cluster(false, [machine(5, -1)]) fails :negative_extra_supply(0)
}

test "a bad sample is reported before a negative extra supply, and a refused one after it" {
  expect probe(in_cents, [seats(), budget(9, [])], up_to_request, extra_supplies: [
    -1,
  ]) fails :no_claimants(1)
  expect probe(refuses_plenty, [pool(2_000)], up_to_request, extra_supplies: [
    -1, -2,
  ]) fails :negative_extra_supply(0)
}

test "a loss counts between a grown supply and an extra one" {
  // Ann has 10 of the sample's supply, and 40 once that has grown.
  options = only(:no_loss_from_more, allowance: 10, measure: true)
  card = probe(turns_at_500, [pool(10)], up_to_request, options, [600])
  expect card.verdict(:no_loss_from_more) is :broken(_)
  expect supplies_in(worst_example(card)) == (40, 600)
}

test "a loss counts between two extra supplies, in whichever order they're listed" {
  // Ann has at most 200 in the usual trials, and 300 of 1,300.
  extras = each([400, 1_300], [1_300, 400])
  options = only(:no_loss_from_more, measure: true)
  card = probe(turns_at_500, [budget(100, [400, 1_000])], up_to_request, options, extras)
  expect card.findings[0].measurement?.samples == [Reading { judged: 102, sizes: [100, 0] }]
  expect supplies_in(worst_example(card)) == (400, 1_300)
}

test "an extra supply may be nothing, or the largest amount" {
  card = probe(first_come, [pool()], up_to_request, only(:no_loss_from_more), [Int.max_value(), 0])
  expect card.verdict(:no_loss_from_more) is :survived(102)
}

// Gives everything to the first of two jobs, and expects the supply to list cores and then disks.
fn reads_by_position(situation: Situation<Bundle, Bundle>) -> List<Bundle> {
  [cores, disks] = situation.supply.amounts.values() else fail Refused {}
  [machine(cores, disks), Bundle {}]
}

test "the rule can't tell how an extra bundle was written" {
  extras = [Bundle([("tapes", 0), ("disks", 9), ("cores", 3)]), Bundle([("disks", 1)]), Bundle {}]
  card = probe(reads_by_position, [cluster()], runs, only(:no_loss_from_more), extras)
  expect card.verdict(:no_loss_from_more) is :survived(105) and card.passed()
}

test "an example that needs an extra supply keeps it, and the rest is shrunk" {
  sample = budget(100, [40, 70, 1_000, 25, 900, 300])
  options = only(:no_loss_from_more)
  example = first_example(probe(turns_at_500, [sample], up_to_request, options, [600]))
  expect supplies_in(example) == (1, 600)
  expect example.before.situation.claimants.map(who => who.request) == [1, 450, 150]
}

test "an example leaves its extra supply behind, once the usual trials show the loss" {
  example = first_example(probe(in_cents, [seats()], up_to_request, only(:no_loss_from_more), [10]))
  (smaller, larger) = supplies_in(example)
  expect smaller < larger < 10
}

test "an example that the usual trials found is the same with extra supplies" {
  samples = [pool(400)]
  options = only(:no_loss_from_more, measure: each(false, true))
  card = probe(turns_at_500, samples, up_to_request, options, [400, 500, 900, 7])
  expect first_example(card)
    == first_example(probe(turns_at_500, samples, up_to_request, only(:no_loss_from_more)))
}

fn stalls_at_500(situation: Situation<Bundle, Bundle>) -> List<Bundle> {
  if situation.supply.amount("cores") < 500 { return whole_jobs(situation) }
  situation.claimants.map(_ => Bundle {})
}

test "an example of a cut is still shrunk after its idle goods have left" {
  sample = alike(with_days(machine(10_000, 0), 3), 6, machine(100, 0))
  options = only(:no_loss_from_more)
  card = probe(stalls_at_500, [sample], runs, options, [with_days(machine(400, 0), 3)])
  :broken(example) = card.verdict(:no_loss_from_more) else panic("the jobs only run after the cut")
  expect days_in("{example}").is_empty() and example.effects.size == 2
}

test "the sizes are the largest losses between any two supplies" (own: u8, extras: List<u8>) {
  (supply, named) = (Int(own), extras.map(extra => Int(extra) * 3))
  card = probe(
    sawtooth,
    [budget(supply, [1, 1])],
    more_is_better,
    only(:no_loss_from_more, measure: true, effort: 0),
    named,
  )

  tried = tried_supplies([supply], named.map(extra => [extra].list()))
  losses = largest_losses(tried + [[supply]], each => sawtooth(budget(each[0], [1, 1])))
  expect card.findings[0].measurement?.samples
    == [Reading { judged: tried.size, sizes: losses.map(loss => Magnitude(loss)) }]
}

// Both shares rise and fall all the time, so the largest losses could be between any two supplies.
fn sawtooth(situation: Budget) -> List<Int> {
  [situation.supply * 37, situation.supply * 91].map(
    key => key * key % 1_009 % (situation.supply / 2 + 1)
  )
}
