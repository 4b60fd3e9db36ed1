// A lie never empties a ranking, or replaces one of its goods with another.

import paradoxes { Bundle, Claimant, Ranking, Situation, probe }
import ./helpers/options { only }
import ./helpers/rosters { Roster, best_shift, first_choices_first, pick_in_turn }
import ./helpers/rules { Refused }

// Listing nothing would pay under a rule that served such claimants first, but it's never tried.
fn needs_a_choice(roster: Roster) -> List<Bundle> {
  require roster.claimants.all(who => not who.request.goods.is_empty())

  pick_in_turn(roster)
}

test "the rule is never given an empty ranking" {
  early = Ranking(["early"])
  sample = Situation(Bundle([("early", 1), ("late", 1)]), [("Ann", early), ("Bo", early)])
  options = only(:no_gain_from_lying)
  expect probe(needs_a_choice, [sample], best_shift, options).findings[0].verdict is :survived(4)
}

// Everyone ranks early and late, and then these shifts.
fn three_staff(rest: [Str]) -> Roster {
  Situation(Bundle([("early", 1), ("late", 1), ("night", 1)]), [
    ("Ann", Ranking(["early", "late"] + rest)),
    ("Cy", Ranking(["late", "early"] + rest)),
    ("Bo", Ranking(["early", "late"] + rest)),
  ])
}

fn refuses_three_choices(roster: Roster) -> List<Bundle> {
  if roster.claimants.any(who => who.request.goods.size > 2) { fail Refused {} }
  first_choices_first(roster)
}

fn earlier_is_better(_who: Claimant<Ranking>, share: Bundle) -> Int {
  3 * share.amount("early") + 2 * share.amount("late") + share.amount("night")
}

test "if a form refuses a third choice, no lie brings in another shift" {
  options = only(:no_gain_from_lying)
  finding = probe(refuses_three_choices, [three_staff([])], earlier_is_better, options).findings[0]
  expect finding.verdict is :survived(9) and finding.skipped == 9
}

fn reads_two_choices(take roster: Roster) -> List<Bundle> {
  for edit who in roster.claimants { who.request.goods.truncate(2) }
  first_choices_first(roster)
}

test "that lie is found if the whole ranking is given, and the rule reads only its top" {
  options = only(:no_gain_from_lying, measure: true)
  card = probe(roster => reads_two_choices(roster), [three_staff(["night"])], best_shift, options)

  measured = card.measurement(:no_gain_from_lying) else panic("lying was measured")
  expect card.findings[0].verdict is :broken(_) and measured.samples[0].sizes == [0, 0, 1]

  worst = measured.worst?.example else panic("a lie pays")
  effect = worst.effects[worst.subject]
  expect effect.name == "Bo" and effect.before.share.goods().is_empty()
  expect effect.after?.share == Bundle([("night", 1)])
}
