// A loss counts between any two supplies that were judged, if the second is the larger.

import paradoxes { Bundle, Claimant, Example, Situation, Verdict, probe }
import random
import ./helpers/clusters { Cluster, machine, runs, whole_jobs }
import ./helpers/conversions { Numbered, bundle_size }
import ./helpers/erratic { random_extras }
import ./helpers/options { only }
import ./helpers/plain { Numbers, has_loss, tried_supplies }
import ./helpers/quotas { days_in, with_days }
import ./helpers/rules { Refused }

fn verdict_for(video: Bundle, mail: Bundle) -> Verdict<Bundle, Bundle> {
  sample = Situation(machine(2, 2), [("Video", video), ("Mail", mail)])
  probe(whole_jobs, [sample], runs, only(:no_loss_from_more, effort: 0)).verdict(:no_loss_from_more)
}

fn values_of(example: Example<Bundle, Bundle>) -> List<(Int, Int?)> {
  example.effects.map(effect => (effect.before.value, effect.after?.value))
}

test "a loss is found from a supply in which one good has grown to one in which all have" {
  :broken(example) = verdict_for(machine(4, 4), machine(4, 2)) else panic("Mail loses")
  expect example.before.situation.supply == machine(4, 2)
  expect example.after.situation.supply == machine(4, 4)
  expect example.subject == 1 and values_of(example) == [(0, 1), (1, 0)]
}

test "a loss is found though only one pair of supplies shows it" {
  :broken(example) = verdict_for(machine(4, 2), machine(2, 4)) else panic("Mail loses")
  expect example.before.situation.supply == machine(2, 4)
  expect example.after.situation.supply == machine(4, 4)
  expect example.subject == 1 and values_of(example) == [(0, 1), (1, 0)]
}

test "two supplies aren't compared if each has more of something" {
  expect verdict_for(machine(6, 6), machine(7, 2)) is :survived(102)
}

test "a loss between two series is excused up to its allowance" {
  (more_supply, survives) = each((4, false), (5, true))
  options = only(:no_loss_from_more, allowance: more_supply)
  sample = Situation(machine(2, 2), [("Video", machine(4, 4)), ("Mail", machine(4, 2))])
  card = probe(whole_jobs, [sample], (job, share) => 5 * runs(job, share), options)
  verdict = card.verdict(:no_loss_from_more)
  expect if survives { verdict is :survived(102) } else { verdict is :broken(_) }
}

test "a loss between two series is shown without the goods that play no part in it" {
  sample = Situation(with_days(machine(2, 2), 2), [
    ("Video", with_days(machine(4, 4), 1)),
    ("Mail", with_days(machine(4, 2), 1)),
  ])

  card = probe(whole_jobs, [sample], runs, only(:no_loss_from_more))
  :broken(example) = card.verdict(:no_loss_from_more) else panic("Mail loses")
  expect days_in("{example}").is_empty() and values_of(example) == [(0, 1), (1, 0)]
}

test "it survives just if nobody loses between a judged supply and a larger one" (seed: u32) {
  expect_every_pair(seed)
}

test "the same holds in many clusters" { expect_every_pair(each(0..300)) }

fn expect_every_pair(seed: Int) {
  var rng = random.new(seed)
  supply = List.filled_by(bundle_size, _ => Int(rng.below(4)))
  jobs = List.filled_by(rng.between(2, 4), at => Claimant {
    name: "Job {at}",
    request: Bundle.of_numbers(supply.map(amount => rng.between(0, 2 * amount + rng.below(2)))),
  })

  extras = random_extras(edit rng, supply)
  tried = tried_supplies(supply, extras)
  judged = [supply].list() + tried.filter(_ => rng.below(5) > 0)
  card = probe(
    cluster => if judged.has(cluster.supply.numbers()) {
      whole_jobs(cluster)
    } else {
      fail Refused {}
    },
    [Cluster { supply: Bundle.of_numbers(supply), claimants: jobs }],
    runs,
    only(:no_loss_from_more, effort: 0),
    extras.map(extra => Bundle.of_numbers(extra)),
  )

  verdict = card.verdict(:no_loss_from_more)
  if has_loss(judged, each => values_at(each, jobs)) {
    :broken(example) = verdict else panic("a loss was missed")
    pair = [example.before, example.after].map(outcome => outcome.situation.supply.numbers())
    expect has_loss(pair, each => values_at(each, jobs))
  } else {
    expect verdict is :survived(trials) and trials == judged.size - 1
  }
}

fn values_at(supply: Numbers, jobs: [Claimant<Bundle>]) -> Numbers {
  shares = whole_jobs(Cluster { supply: Bundle.of_numbers(supply), claimants: jobs })
  List.filled_by(jobs.size, at => runs(jobs[at], shares[at]))
}
