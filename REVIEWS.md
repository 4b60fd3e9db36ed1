# Reviews

## 2027-01-08, at 19b4317
Two bugs, both in the small examples. I found no wrong verdict or size.

I read the library, and called it from a separate program that got it by `stet add`. I tried:
- Requests of my own type with limits, and valuations that go by name for some claimants.
- Supplies and requests of 0 and of the largest Int, and values at both ends of an Int's range.
- About 1,400 random samples of bundles under an erratic rule, with extra supplies written in any order, and names that were empty, long, wide or held control characters. Measuring changed no verdict or small example, no loss at an extra supply was missed, and every worst case fit in 6 lines of 120 characters.
- Times for up to 5,000 claimants, 30 claimants with 90 goods, and 10 with 365, with and without allowances. The slowest property took 35 seconds (splitting, by largest remainders among 5,000).

### Bug 1: the rule is given invalid requests, and an example shows a split that isn't allowed
**Input.** A request type of one's own, `Bid { wants: Bundle }`, whose `is_valid` asks for at least 4 shifts in all. Its `misstatements`, `splits`, `simpler`, `named_goods`, `also_asking_for` and `without_goods` are the bundle's. The supply is 3 early + 3 late, and Ann and Bo each ask for 4 early + 4 late. For each good, the rule gives a claimant the smaller of their request and `supply / claimants`. A share is worth its units, up to the request for each good. Only `:no_gain_from_splitting` is chosen, and the other options are the defaults.

**Right answer.** BROKEN, with an example in which both twins ask for at least 4, such as 2 early + 2 late each. README.md says "The rule and the valuation are only given valid requests", and so does rule 7 in NOTES.md.

**What it did.** It ran the rule on two bids of 2, and showed this split, which nobody could make:
```text
No gain from splitting: Bo gains by posing as two claimants.
  Supply: 3 late
  Claimant  Request                      Share             True value
  Ann       2 early + 2 late             1 late            1
  Bo        4 late -> 2 late and 2 late  1 late -> 2 late  1 -> 2      gains 1
```
If the rule relies on the promise, and panics on an invalid bid, `probe` panics and there's no scorecard.

### Bug 2: an example shows a false "true request" for someone whose needs are looked up by name
**Input.** The supply is 70. Search asks for 20, Mail for 30 and Wiki for 60. The rule meets the requests if it can, and else shares by largest remainders, the earlier claimant first on a tie. One team's need is looked up by name: the value is `min(share, if who.name == "Wiki" { 60 } else { who.request })`. Only `:no_gain_from_lying` is chosen.

**Right answer.** BROKEN, and if Wiki is the liar in the example, Wiki's request before the lie is still 60. README.md says "If you look their needs up by name, or otherwise ignore the request, whoever envies or lies keeps the one from the sample", and NOTES.md says the same.

**What it did.** Wiki needs 60, but its truth is given as 1, so the "lie" is a step toward the truth. That would pay even under a rule that can't be gamed.
```text
No gain from lying: Wiki gains by asking for 2.
  Supply: 1
  Claimant  Request  Share   True value
  Mail      1        1 -> 0  1 -> 0      loses 1
  Wiki      1 -> 2   0 -> 1  0 -> 1      gains 1
```
Envy has the same fault. With this rule, and random samples of three claimants of whom one is valued by name, 96 of 273 examples of lying and 56 of 272 examples of envy had it.

### For the owner to decide
1. **Should a small example be allowed to keep hundreds of claimants?** README.md only warns that it may not be the smallest. Take 1,000 teams, where team i (from 0) asks for `100_000 + i * 7_919_117 % 500_009`, and a supply of 100,000,000. The rule grants each request in list order if all of it fits, and a share is worth the smaller of itself and the request. The example of lying has 2 claimants with no allowance, but 287 with an allowance of 1. With 5,000 teams and five times the supply, it has 1,397. Nothing says that shrinking ran out of effort, though a `shrink_effort` of 1,000,000 takes the 287 down to 2 in a second.
2. **Should an empty ranking be tried as a lie?** README.md says that a lie may drop a good, but a ranking's only good is never dropped. Take 1 early + 1 late, where Ann and Bo each rank just early. The rule first gives the first free shift to anyone who lists nothing, and then serves the rest in order. Lying "survived 4 trials", yet Bo goes from nothing to the early shift by listing nothing. A number is tried at 0.
3. **Should a scorecard pass if a supply that was named couldn't be judged?** In the ticket's case 1, with a rule that refuses the extra supply of 10, it says "survived 50 trials (1 skipped)" and passes. The ticket asks for that, but nothing tells the user that the skipped trial is the one that they asked about.
4. **Should an empty list of properties be refused?** It passes, having checked only the samples' own allocations.
