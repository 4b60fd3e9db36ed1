# Notes

## Open questions
None.

## Rules that must always hold
1. A gain from lying is measured by what the liar really wants, and never by the lie.
2. A difference within the declared tie-breaking allowance is never called favoritism.
3. Every allocation is first checked for handing out more than exists. One that does so fails the scorecard, and is never evidence for or against a property.
4. A property that survives is reported with the number of trials that were really judged. With no trials, it hasn't survived.
5. Every example is real, however far it was shrunk and however many goods have left it: the rule gives those shares, and someone gains or loses as it says.
6. A trial that breaks the property that it's trying is never passed over.
7. The rule and the valuation are never given a request that isn't valid.
8. If "no loss from more supply" survives, nobody loses more than its allowance between any judged supply of a sample and a larger judged one.
9. No judged trial, or pair of orders or of supplies, shows a larger size for a claimant than the one that's reported, and every reported size above 0 really occurs on that sample.
10. A property is broken just if some size on a sample exceeds its own allowance, with or without measuring.
11. A worst case is real, and starts from the user's own sample, apart from the order or the supply that it's about.
12. Measuring changes no property's verdict, and no property's small example.
13. If anyone loses more than the allowance between a sample's supply and an extra one, going from the smaller to the larger, and both can be judged, "no loss from more supply" is broken.
14. Getting less because there's less to share is never called a paradox.
15. A lie or a split in an example is one that the claimant could really make: it's valid, and the true request that's shown offers it in that situation.
16. If someone's needs are looked up by name, an example in which they envy or lie shows their request from the sample, however the others are valued.

## Other rules
- A probe fails with `BadSamples` if there are no samples, or one has no claimants, a negative supply, a repeated name, a negative request or a ranking that lists a good twice.
- It also fails with `BadSamples` if an extra supply has a negative amount, whichever properties are chosen. That's checked after the samples, and before the rule is run.
- An extra supply that's tried on a sample is one of that sample's supplies in rules 8 and 9. So it's compared with the grown supplies and the other extra ones, as well as with the sample's own.
- Extra supplies are tried after a sample's usual ones, in the order that they're listed.
- The rule gets an extra bundle with the goods that the sample's supply names, in that order and even if there's 0 of one. Any other goods that it has some of follow, sorted by name.
- An extra supply only takes part in shrinking an example that was found with it. It loses its idle goods, but its other amounts stay until the usual trials show a loss without it.
- Each allowance is measured in the claimant's own value, and excuses only its own property. It's never subtracted from a size.
- A leaver's share stays in the supply.
- Only a gain from splitting counts, and never a loss.
- Envy is only looked for in the samples' own allocations.
- If the valuation ignores the request of whoever envies or lies, they keep it in the example. There's no option to shrink it. It counts as ignored unless a simpler request, or one without the idle goods, is seen to change their values.
- While an example of envy or lying is shrunk, another claimant may only become the one who envies or lies if their own values are seen to follow their request in that way.
- Favoritism is the gap between a claimant's best and worst order, and not only the distance from the sample's order.
- A trial that the rule refuses is counted as skipped, and doesn't fail the scorecard unless the property is left with no trials.
- A refused extra supply is a skipped trial like any other.
- An empty list of properties checks only the samples' allocations.
- A lie never empties a ranking, or replaces one of its goods with another.
- A sample whose own allocation is impossible gets no trials. When measuring, it keeps its place among the samples, with no sizes.
- An impossible allocation fails the scorecard even if it was only met while an example was being shrunk.
- The split that deals out a bundle's odd units in turn is tried after the claimant's other splits. It adds no trial if it's one of those, or leaves either twin with nothing.
- A twin is listed right after the claimant who split. A ranking is split into its top and the rest.
- The rule is never asked to divide among nobody. Shrinking stops removing claimants at two, and never empties a supply or a built-in request.
- A good that has left an example's supply is still named there, with 0 of it, for as long as a request names it.
- A good that only keeps a bystander busy may stay in an example, since the two aren't removed together. So envy in a draft of 200 shifts among 90 claimants can keep over 70 of each.
- Whoever lies or splits only loses a good from an example if their true request and their false ones can all lose it.
- If an example's split deals out odd units in turn, a good that's otherwise idle may stay, since it decides which twin gets the next odd unit.
- With more than 31 goods in the requests, each listing of lies or splits during shrinking uses up one trial of `shrink_effort` for each further good.
- Shrinking may stop at a large example when its effort runs out, and the scorecard doesn't say so.
- Idle goods also leave an impossible allocation.
- Idle goods are looked for once more at the end of shrinking, even if its searches have used up `shrink_effort`.
- `card.allocations` includes those that were checked while making and shrinking examples, while making a worst case, and while shrinking an impossible one.
- A finding's skipped trials are those of the samples, and never those of shrinking.
- A claimant who is in several samples is counted once for each.
- If a probe meets several impossible allocations, the one that's shown may differ with measuring.
- A worst case of favoritism goes from the claimant's best order to their worst.
- The worst cases are printed after all of the small examples.
- A control character in a name or a good is printed as U+FFFD in a scorecard.
