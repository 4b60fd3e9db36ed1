import paradoxes { Allowances, Bundle, Options, Situation, probe }
import ./helpers/options { only }
import ./helpers/rules {
  as_requested, budget, city, equal_parts, first_come, first_example, in_cents, largest_remainders,
  more_is_better, servers, up_to_request, yields_to_the_loudest,
}

test "a scorecard lists the verdicts, and then the examples" {
  options = Options { properties: [:no_favoritism, :no_loss_from_more], shrink_effort: 0 }
  expect "{probe(largest_remainders, [budget(10, [6, 6, 2])], more_is_better, options)}" == """
    No more handed out than exists  survived 7 allocations
    No favoritism by position       survived 5 trials
    No loss from more supply        BROKEN

    No loss from more supply: Cy loses when there is more to share.
      Supply: 10 -> 11
      Claimant  Request  Share   True value
      Ann       6        4 -> 5  4 -> 5      gains 1
      Bo        6        4 -> 5  4 -> 5      gains 1
      Cy        2        2 -> 1  2 -> 1      loses 1
    """
}

test "an overdraft and the trials that it cost are both shown" {
  options = only(:no_gain_from_lying, effort: 0)
  expect "{probe(as_requested, [budget(16, [8, 8])], more_is_better, options)}" == """
    No more handed out than exists  BROKEN
    No gain from lying              survived 12 trials (14 skipped)

    No more handed out than exists: The shares add up to more than the supply.
      Supply: 16
      Claimant  Request  Share
      Ann       9        9
      Bo        8        8
    """
}

test "shares that don't match the claimants can still be shown" {
  (shares, expected) = each<(List<Int>, Str)>(
    ([1], "1 share for 2 claimants."),
    ([1], "Bo        2        (missing)"),
    ([1, 1, 7], "(nobody)           7"),
    ([11, -2], "Bo gets a negative share."),
  )

  text = "{probe(_ => shares, [budget(9, [1, 2])], more_is_better, only(:no_envy, effort: 0))}"
  expect text.contains(expected) and text.contains("UNTESTED")
}

test "a lie is shown beside the truth, and valued by it" {
  card = probe(
    as_requested,
    [budget(20, [8, 3])],
    (claimant, share) => share * claimant.request,
    only(:no_gain_from_lying, effort: 0),
  )
  expect "{first_example(card)}" == """
    Ann gains by asking for 9.
      Supply: 20
      Claimant  Request  Share   True value
      Ann       8 -> 9   8 -> 9  64 -> 72    gains 8
      Bo        3        3       9
    """
}

test "a split shows what the twins get together" {
  options = only(:no_gain_from_splitting, effort: 0)
  card = probe(equal_parts, [budget(12, [7, 9])], up_to_request, options)
  expect "{first_example(card)}" == """
    Ann gains by posing as two claimants.
      Supply: 12
      Claimant  Request       Share   True value
      Ann       7 -> 4 and 3  6 -> 8  6 -> 7      gains 1
      Bo        9             6 -> 4  6 -> 4      loses 2
    """
}

test "a departure shows who left" {
  card = probe(
    largest_remainders,
    [budget(2, [10, 3, 2, 1])],
    more_is_better,
    only(:no_loss_from_departure, effort: 0),
  )
  expect "{first_example(card)}" == """
    Bo loses when Cy leaves.
      Supply: 2
      Claimant  Request  Share   True value
      Ann       10       1 -> 2  1 -> 2      gains 1
      Bo        3        1 -> 0  1 -> 0      loses 1
      Cy        2        0       0           leaves
      Di        1        0       0
    """
}

test "envy names the other share, and favoritism the other order" {
  envy = probe(first_come, [budget(10, [8, 8])], up_to_request, only(:no_envy, effort: 0))
  expect "{first_example(envy)}".starts_with("Bo would rather have Ann's share.\n")
  options = only(:no_favoritism, effort: 0)
  favoritism = probe(first_come, [budget(10, [8, 8])], up_to_request, options)
  expect "{first_example(favoritism)}".starts_with(
    "Ann's share changes when the list becomes Bo, Ann.\n"
  )
}

test "a name or a good can't add a line to the report, or send a terminal a command" {
  odd = "x\n\u{1b}[2J"
  supply = Bundle([(odd, 1)])
  sample = Situation(supply, [("Ann", supply), (odd, supply)])
  options = only(:no_envy, effort: 0)
  card = probe(_ => [supply, Bundle {}], [sample], (_, share) => share.amount(odd), options)
  lines = "{card}".lines().map(line => copy line)
  expect lines[3] == "No envy: x��[2J would rather have Ann's share."
  expect lines[4] == "  Supply: 1 x��[2J"
  expect lines.size == 8 and not lines.any(line => line.contains("\u{1b}"))
}

test "a measured line gives the largest size, and how many claimants are beyond the allowance" {
  options = Options { allowances: Allowances { splitting: 1 }, measure: true }
  text = "{probe(in_cents, [city()], up_to_request, options)}"
  expect text.lines()[1..7].join("\n") == """
    No envy                         BROKEN, worst 12,961,784, 2 of 3 claimants beyond the allowance
    No favoritism by position       survived 5 trials, worst 0, 0 of 3 claimants beyond the allowance
    No gain from lying              BROKEN, worst 18,853,503, 3 of 3 claimants beyond the allowance
    No gain from splitting          survived 63 trials, worst 1, 0 of 3 claimants beyond the allowance
    No loss from a departure        survived 3 trials, worst 0, 0 of 3 claimants beyond the allowance
    No loss from more supply        survived 150 trials, worst 0, 0 of 3 claimants beyond the allowance
    """
}

test "a measured line still says what was skipped, and has no size if nothing was judged" {
  options = only(:no_gain_from_lying, measure: true)
  card = probe(yields_to_the_loudest, [servers()], up_to_request, options)
  expect "{card}".contains("BROKEN (2 skipped), worst 24, 3 of 3 claimants")
  alone = probe(first_come, [budget(9, [1])], up_to_request, only(:no_envy, measure: true))
  expect "{alone}".ends_with("UNTESTED")
}
