# Notes

## Open questions
- **Does a good play a part if it only keeps a bystander busy?** We take it that it does, since the paradox goes away without it, and we don't try removing the two together. So envy in a draft of 200 shifts among 90 claimants can keep over 70 of each.

## Rules that must always hold
1. A gain from lying is measured by what the liar really wants, and never by the lie.
2. A difference within the declared tie-breaking allowance is never called favoritism.
3. Every allocation is first checked for handing out more than exists. One that does so fails the scorecard, and is never evidence for or against a property.
4. A property that survives is reported with the number of trials that were really judged. With no trials, it hasn't survived.
5. Every example is real, however far it was shrunk and however many goods have left it: the rule gives those shares, and someone gains or loses as it says.
6. A trial that breaks the property that it's trying is never passed over.
7. The rule and the valuation are never given a request that isn't valid.
8. If "no loss from more supply" survives, nobody loses between any judged supply of a sample and a larger judged one.

## Other rules
- A probe fails with `BadSamples` if there are no samples, or one has no claimants, a negative supply, a repeated name, a negative request or a ranking that lists a good twice.
- The tie-breaking allowance is measured in the claimant's own value, and excuses only favoritism.
- A leaver's share stays in the supply.
- Only a gain from splitting counts, and never a loss.
- Envy is only looked for in the samples' own allocations.
- If the valuation ignores the request of whoever envies or lies, they keep it in the example. There's no option to shrink it. It counts as ignored unless a simpler request, or one without the idle goods, is seen to change their values.
- Favoritism is the gap between a claimant's best and worst order, and not only the distance from the sample's order.
- A trial that the rule refuses is counted as skipped, and doesn't fail the scorecard unless the property is left with no trials.
- A sample whose own allocation is impossible gets no trials.
- An impossible allocation fails the scorecard even if it was only met while an example was being shrunk.
- A twin is listed right after the claimant who split. A ranking is split into its top and the rest.
- The rule is never asked to divide among nobody. Shrinking stops removing claimants at two, and never empties a supply or a built-in request.
- A good that has left an example's supply is still named there, with 0 of it, for as long as a request names it.
- Idle goods also leave an impossible allocation.
- Idle goods are looked for once more at the end of shrinking, even if its searches have used up `shrink_effort`.
- `card.allocations` includes those that were checked while making and shrinking examples, and while shrinking an impossible one.
- A control character in a name or a good is printed as U+FFFD in a scorecard.
