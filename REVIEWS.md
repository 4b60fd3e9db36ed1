# Reviews

## 2027-01-08, at 19b4317
Two bugs, both in the small examples. I found no wrong verdict or size.

I read the library, and called it from a separate program that got it by `stet add`. I tried:
- Requests of my own type with limits, and valuations that go by name for some claimants.
- Supplies and requests of 0 and of the largest Int, and values at both ends of an Int's range.
- About 1,400 random samples of bundles under an erratic rule, with extra supplies written in any order, and names that were empty, long, wide or held control characters. Measuring changed no verdict or small example, no loss at an extra supply was missed, and every worst case fit in 6 lines of 120 characters.
- Times for up to 5,000 claimants, 30 claimants with 90 goods, and 10 with 365, with and without allowances. The slowest property took 35 seconds (splitting, by largest remainders among 5,000).

### Bug 1: the rule is given invalid requests, and an example shows a split that isn't allowed
**Input.** A request type of one's own, `Bid { wants: Bundle }`, whose `is_valid` asks for at least 4 shifts in all. Its `misstatements`, `splits`, `simpler`, `named_goods`, `also_asking_for` and `without_goods` are the bundle's. The supply is 3 early + 3 late, and Ann and Bo each ask for 4 early + 4 late. For each good, the rule gives a claimant the smaller of their request and `supply / claimants`. A share is worth its units, up to the request for each good. Only `:no_gain_from_splitting` is chosen, and the other options are the defaults.

**Right answer.** BROKEN, with an example in which both twins ask for at least 4, such as 2 early + 2 late each. README.md says "The rule and the valuation are only given valid requests", and so does rule 7 in NOTES.md.

**What it did.** It ran the rule on two bids of 2, and showed this split, which nobody could make:
```text
No gain from splitting: Bo gains by posing as two claimants.
  Supply: 3 late
  Claimant  Request                      Share             True value
  Ann       2 early + 2 late             1 late            1
  Bo        4 late -> 2 late and 2 late  1 late -> 2 late  1 -> 2      gains 1
```
If the rule relies on the promise, and panics on an invalid bid, `probe` panics and there's no scorecard.

### Bug 2: an example shows a false "true request" for someone whose needs are looked up by name
**Input.** The supply is 70. Search asks for 20, Mail for 30 and Wiki for 60. The rule meets the requests if it can, and else shares by largest remainders, the earlier claimant first on a tie. One team's need is looked up by name: the value is `min(share, if who.name == "Wiki" { 60 } else { who.request })`. Only `:no_gain_from_lying` is chosen.

**Right answer.** BROKEN, and if Wiki is the liar in the example, Wiki's request before the lie is still 60. README.md says "If you look their needs up by name, or otherwise ignore the request, whoever envies or lies keeps the one from the sample", and NOTES.md says the same.

**What it did.** Wiki needs 60, but its truth is given as 1, so the "lie" is a step toward the truth. That would pay even under a rule that can't be gamed.
```text
No gain from lying: Wiki gains by asking for 2.
  Supply: 1
  Claimant  Request  Share   True value
  Mail      1        1 -> 0  1 -> 0      loses 1
  Wiki      1 -> 2   0 -> 1  0 -> 1      gains 1
```
Envy has the same fault. With this rule, and random samples of three claimants of whom one is valued by name, 96 of 273 examples of lying and 56 of 272 examples of envy had it.

### For the owner to decide
1. **Should a small example be allowed to keep hundreds of claimants?** README.md only warns that it may not be the smallest. Take 1,000 teams, where team i (from 0) asks for `100_000 + i * 7_919_117 % 500_009`, and a supply of 100,000,000. The rule grants each request in list order if all of it fits, and a share is worth the smaller of itself and the request. The example of lying has 2 claimants with no allowance, but 287 with an allowance of 1. With 5,000 teams and five times the supply, it has 1,397. Nothing says that shrinking ran out of effort, though a `shrink_effort` of 1,000,000 takes the 287 down to 2 in a second.
2. **Should an empty ranking be tried as a lie?** README.md says that a lie may drop a good, but a ranking's only good is never dropped. Take 1 early + 1 late, where Ann and Bo each rank just early. The rule first gives the first free shift to anyone who lists nothing, and then serves the rest in order. Lying "survived 4 trials", yet Bo goes from nothing to the early shift by listing nothing. A number is tried at 0.
3. **Should a scorecard pass if a supply that was named couldn't be judged?** In the ticket's case 1, with a rule that refuses the extra supply of 10, it says "survived 50 trials (1 skipped)" and passes. The ticket asks for that, but nothing tells the user that the skipped trial is the one that they asked about.
4. **Should an empty list of properties be refused?** It passes, having checked only the samples' own allocations.

## 2027-01-08, second review, at 5f8357b
Three more bugs: one in the small examples, and two in speed. I found no wrong verdict or size for the trials that are run. The code hasn't changed, so bugs 1 and 2 are still open, and the numbers go on from above.

I looked where the first review didn't, again from a separate program that got the library by `stet add`. I tried:
- A request of my own type that limits the lies that can be told, and rules that limit a ranking's length.
- About 350 random draws of samples under erratic rules that fail in two ways. Each paired Int shares with bundles and rankings, and Bundle shares with all three kinds of request. They had empty rankings, bundles and supplies, a good with no name or with ` + ` in it, claimants already called "Ann's twin", and efforts from 1 to 3,000. Nothing panicked, the rule got no invalid request, repeated name or emptied supply, and with everyone valued by name, whoever envied or lied kept their bundle.
- README.md's three examples, which print what it shows, and `stet test` and `stet release` in the calling program, which pass.
- Times for drafts of 90 and 365 shifts, for examples that need most of their goods, and for 1,000 claimants with rankings or bundles. All times are from `stet build`.

### Bug 3: an example shows a lie that the claimant can't tell
**Input.** A request type of one's own, `Spread { wants: Bundle }`, for staff who choose how to spread their contracted shifts, but not how many there are. Its `misstatements` and `also_asking_for` are the bundle's, keeping only those with the same total. It has no splits, and its `simpler`, `is_valid`, `named_goods` and `without_goods` are the bundle's. The supply is 10 early + 10 late. Ann asks for 5 early + 5 late, and Bo for 10 early. The rule shares out each good in proportion to the requests for it, rounded down, even if it isn't scarce. A share is worth its units, up to the request for each good. Only `:no_gain_from_lying` is chosen, and the other options are the defaults.

**Right answer.** BROKEN, with a lie that keeps the total. With a `shrink_effort` of 0 it shows one: Ann asks for 8 early + 2 late. The comment on `Request` says that a type's members "decide what a claimant is able to lie about", and README.md offers such a type for what "can't be lied about".

**What it did.** Ann's total goes from 1 to 2, though a request for 1 early offers no lie at all here. If that situation is probed as a sample, lying is UNTESTED.
```text
No gain from lying: Ann gains by asking for 2 early.
  Supply: 2 early
  Claimant  Request             Share               True value
  Ann       1 early -> 2 early  nothing -> 1 early  0 -> 1      gains 1
  Bo        2 early             1 early             1
```
The rule's author would take this for a false alarm, and never see the lie that does pay. Of 500 random samples with three claimants, 285 were broken, and all 285 examples changed the total. Unlike in bug 1, every request here is valid.

### Bug 4: shrinking a split takes minutes, for two claimants and a year of days
**Input.** There are 16 hours on each of 365 days, and two claimants each ask for 8 on every day. The rule meets requests in list order, day by day, up to a cap of 2,000 hours for each claimant. A share is worth its hours, up to the request for each day. Only `:no_gain_from_splitting` is chosen, and the other options are the defaults.

**Right answer.** BROKEN, since a twin gets around the cap, in some seconds. README.md says that `shrink_effort` is about how many trials go into an example, and trials are cheap here: with a cap of 3,000, splitting survives all 5,842 in 1.6 seconds.

**What it did.** It gave that verdict after 145 seconds, and 154 on another run, with an example that needs 251 of the days. Lowering the effort hardly helps. It takes 0.4 seconds with an effort of 0, but 96 seconds with 1,000, in which it checks only 2,002 allocations. At the default effort, 90 days with a cap of 500 take 5 seconds, and 180 with a cap of 1,000 take 27.

### Bug 5: lies among 1,000 claimants with rankings take 100 times as long as README.md says
**Input.** There are 20 schools with 40 places each, and 1,000 pupils who each rank 5 of them at random. Pupils pick in list order, each taking their first listed school that has a place. A listed school is worth 1 more than the number listed after it. Only `:no_gain_from_lying` is chosen.

**Right answer.** It survives, in seconds. README.md says that "a simple rule takes under a second for 1,000 claimants", and doesn't limit that to whole numbers. That second can't be met with these trials, since the rule alone needs about 12 for them (timed over 20,000 calls).

**What it did.** It survived 217,000 trials in 99 seconds. With a rule that just gives everyone nothing, it still takes 52. With bundles of 3 goods and equal parts, 1,000 claimants take 18 seconds.

### For the owner to decide
5. **Should a request for 1 of each good be split into two halves?** README.md says that a split may give the twin "half of everything", but half of 1 is nothing, so the twin only ever gets a single good. Take 30 days with 1 shift each, where Ann and Bo each ask for every day, and take turns to get their first day that's free. With a splitting allowance of 1, it says "survived 60 trials, worst 1". Yet Ann goes from 15 shifts to 20 by asking for the odd days, with a twin who asks for the even ones.
6. **Should a lie replace one good of a ranking with another?** A good is added or dropped, but never both, so where a form limits the choices, a full ranking is never tried with a new one. Take 1 each of early, late and night, worth 3, 2 and 1 to everyone. The rule serves first choices and then second ones, in list order, and refuses a ranking of more than two. Ann ranks [early, late], Cy [late, early] and Bo [early, late]. Lying "survived 9 trials (9 skipped)", yet Bo goes from nothing to the night shift with [early, night]. This needs a valuation in which an unlisted good is worth something. If the form takes exactly one choice, lying is UNTESTED.
