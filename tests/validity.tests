// A request of the user's own, which is varied as a plain Int is, but has limits that an Int
// hasn't.

import paradoxes { Claimant, Options, Request, Situation, probe }
import ./helpers/options { only }

data Workload { hours: Int, least: Int = 4, most: Int = 40 }

Workload is Request {
  fn misstatements(self, rivals: [Workload]) -> List<Workload> {
    @hours.misstatements(rivals.map(rival => rival.hours)).map(hours => Workload { ..self, hours })
  }

  fn splits(self) -> List<(Workload, Workload)> {
    @hours.splits()
      .map(((kept, moved)) => (Workload { ..self, hours: kept }, Workload { ..self, hours: moved }))
  }

  fn simpler(self) -> List<Workload> { @hours.simpler().map(hours => Workload { ..self, hours }) }
  fn is_valid(self) -> Bool { @least <= @hours <= @most }
}

type Week = Situation<Int, Workload>

fn week_of(supply: Int, load: Workload) -> Week { Situation(supply, [("Ann", load), ("Bo", load)]) }

fn as_requested(week: Week) -> List<Int> { week.claimants.map(worker => worker.request.hours) }

fn in_proportion(week: Week) -> List<Int> {
  requests = as_requested(week)
  total = requests.sum()
  if total <= week.supply { requests } else { requests.map(hours => hours * week.supply / total) }
}

fn hours_used(worker: Claimant<Workload>, hours: Int) -> Int {
  require worker.request.is_valid()

  min(hours, worker.request.hours)
}

test "nobody can gain by asking for more, if they all ask for the most that's valid" {
  samples = [week_of(30, Workload { hours: 40 })]
  expect probe(in_proportion, samples, hours_used, only(:no_gain_from_lying, effort: 0)).passed()
}

test "a shrunk example could be a sample" {
  options = only(:no_gain_from_lying)
  card = probe(in_proportion, [week_of(30, Workload { hours: 20 })], hours_used, options)
  :broken(example) = card.verdict(:no_gain_from_lying) else panic("it can be gamed")
  expect example.before.situation.claimants.map(worker => worker.request.hours) == [4, 4]
}

type Hours = Int where 0 <= it <= 30

test "the rule is given every valid lie and split, and no invalid request" (
  supply: Hours,
  least: Hours,
  above: Hours,
  below: Hours,
) {
  load = Workload { least, hours: least + above, most: least + above + below }
  samples = [week_of(supply, load)]

  // One of these has examples to shrink, and the other has an overdraft.
  _ = probe(week => in_proportion(checked(week)), samples, hours_used)
  _ = probe(week => as_requested(checked(week)), samples, hours_used)

  lies = load.misstatements([load]).count(lie => lie.is_valid())
  splits = load.splits().count(((first, second)) => first.is_valid() and second.is_valid())
  options = Options { properties: [:no_gain_from_lying, :no_gain_from_splitting] }
  card = probe(week => checked(week).claimants.map(_ => 0), samples, hours_used, options)
  expect card.allocations == 1 + 2 * (lies + splits)
}

fn checked(week: Week) -> Week {
  require week.claimants.all(worker => worker.request.is_valid())

  week
}
