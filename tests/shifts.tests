// Probes of rules that divide several goods.

import paradoxes { Bundle, Ranking, Situation, probe }
import ./helpers/clusters { fits }
import ./helpers/options { only }
import ./helpers/rosters { Roster, best_shift, first_choices_first, pick_in_turn, volunteers_first }

fn roster() -> Roster {
  Situation(Bundle([("early", 1), ("late", 1), ("night", 1)]), [
    ("Ann", Ranking(["early", "late", "night"])),
    ("Bo", Ranking(["early", "late", "night"])),
    ("Cy", Ranking(["late", "early", "night"])),
  ])
}

test "picking in turn favors the front of the list, but is safe from lies and from growth" {
  card = probe(pick_in_turn, [roster()], best_shift)
  expect card.impossible is none
  for finding in card.findings {
    if finding.property is :no_envy | :no_favoritism {
      expect finding.verdict is :broken(_)
    } else {
      expect finding.verdict is :survived(_)
    }
  }
}

test "serving first choices first rewards a false first choice" {
  card = probe(first_choices_first, [roster()], best_shift)
  :broken(example) = card.verdict(:no_gain_from_lying) else panic("it can be gamed")
  expect "{example}" == """
    Bo gains by asking for [night, late].
      Supply: 1 night
      Claimant  Request                         Share               True value
      Bo        [late, night] -> [night, late]  nothing -> 1 night  0 -> 1      gains 1
      Cy        [night]                         1 night -> nothing  1 -> 0      loses 1
    """
}

// Assumes that there are as many cores as units of disk.
fn confuses_goods(situation: Situation<Bundle, Bundle>) -> List<Bundle> {
  part = situation.supply.amount("disk") / situation.claimants.size
  situation.claimants.map(_ => Bundle([("cores", part), ("disk", part)]))
}

test "an overdraft that only shows when one good grows is found, and shrunk" {
  wanted = Bundle([("cores", 40), ("disk", 30)])
  sample = Situation(Bundle([("cores", 64), ("disk", 64)]), [("Web", wanted), ("Mail", wanted)])
  options = only(:no_loss_from_more)
  card = probe(confuses_goods, [sample], (_, share) => share.amount("cores"), options)

  found = card.impossible else panic("it's overdrawn")
  expect found.flaw == :overdrawn("cores") and "{found.situation.supply}" == "2 disk"
  expect "{card}".contains("The shares of cores add up to more than its supply.")
}

test "a loss is found whichever good grows, and when they all do" {
  supply = Bundle([("early", 2), ("late", 2), ("night", 2)])
  harmful = each(
    Bundle([("early", 3), ("late", 2), ("night", 2)]),
    Bundle([("early", 2), ("late", 3), ("night", 2)]),
    Bundle([("early", 2), ("late", 2), ("night", 52)]),
    Bundle([("early", 4), ("late", 4), ("night", 4)]),
    Bundle([("early", 6), ("late", 6), ("night", 6)]),
  )

  card = probe(
    situation => if situation.supply == harmful { [Bundle {}] } else { [supply] },
    [Situation(supply, [("Ann", Ranking(["early"]))])],
    best_shift,
    only(:no_loss_from_more, effort: 0),
  )

  expect card.verdict(:no_loss_from_more) is :broken(example)
    and example.change == :enlarge(harmful)
}

test "a negative amount in a supply or a request is rejected, and so is a good that's ranked twice" {
  good = Bundle([("cores", 4), ("disk", 0)])
  bad = each(Bundle([("cores", -1), ("disk", 9)]), Bundle([("cores", 9), ("disk", -1)]))
  expect probe(
    confuses_goods,
    [Situation(bad, [("Web", good)])],
    (_, _) => 0,
  ) fails :negative_supply(0)
  expect probe(
    confuses_goods,
    [Situation(good, [("Web", good), ("Mail", bad)])],
    (_, _) => 0,
  ) fails :invalid_request(0, "Mail")

  var twice = roster()
  twice.claimants[2].request = Ranking(["late", "early", "late"])
  expect probe(pick_in_turn, [roster(), twice], best_shift) fails :invalid_request(1, "Cy")
}

test "a lie can ask for a good that nobody wants" {
  days = Ranking(["early", "late"])
  sample = Situation(roster().supply, [("Ann", days), ("Bo", days)])
  card = probe(
    week => volunteers_first(week, "night"),
    [sample],
    best_shift,
    only(:no_gain_from_lying, effort: 0),
  )
  expect card.verdict(:no_gain_from_lying) is :broken(example)
    and example.change == :lie(1, Ranking(["early", "night", "late"]))
}

// Runs the first job that can have all that it asks for.
fn first_that_fits(situation: Situation<Bundle, Bundle>) -> List<Bundle> {
  var shares = situation.claimants.map(_ => Bundle {})
  winner = situation.claimants.find_where(job => fits(job.request, situation.supply))
  if winner is some(at) { shares[at] = situation.claimants[at].request }
  shares
}

test "a good that's wanted grows, whether or not the supply says that it has 0" {
  supply = each(Bundle([("cores", 4), ("gpus", 0)]), Bundle([("cores", 4)]))
  sample = Situation(supply, [
    ("Video", Bundle([("cores", 4), ("gpus", 1)])),
    ("Mail", Bundle([("cores", 4)])),
  ])

  card = probe(
    first_that_fits,
    [sample],
    (_, share) => share.amount("cores"),
    only(:no_loss_from_more, effort: 0),
  )
  expect card.verdict(:no_loss_from_more) is :broken(example)
    and example.change == :enlarge(Bundle([("cores", 4), ("gpus", 1)]))
}
