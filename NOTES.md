# Notes

## Open questions
None.

## Rules that must always hold
1. A gain from lying is measured by what the liar really wants, and never by the lie. If someone's needs are looked up by name, an example in which they envy or lie shows their request from the sample, however the others are valued.
2. Every allocation is first checked for handing out more than exists. One that does so fails the scorecard, and is never evidence for or against a property.
3. A property is broken just if some size on a sample exceeds its own allowance, so a difference within the tie-breaking allowance is never called favoritism. Every judged trial counts. So does every pair of judged orders, and every judged supply with each larger one, whether it's the sample's own, a grown one or an extra one.
4. Getting less because there's less to share is never called a paradox.
5. A property that survives is reported with the number of trials that were really judged. With no trials, it hasn't survived.
6. Every example is real, however far it was shrunk: the rule gives those shares, and someone gains or loses as it says. A lie or a split in it is valid, and the true request that's shown offers it in that situation. A worst case also starts from the user's own sample, apart from the order or the supply that it's about.
7. No judged trial, or pair of orders or of supplies, shows a larger size for a claimant than the one that's reported, and every reported size above 0 really occurs on that sample.
8. Measuring changes no property's verdict, and no property's small example.
9. The rule and the valuation are never given a request that isn't valid.

## Other rules

### Samples and trials
- A probe fails with `BadSamples` if there are no samples, or one has no claimants, a negative supply, a repeated name, a negative request or a ranking that lists a good twice. The samples and the extra supplies are checked before the rule is run.
- A sample whose own allocation is impossible gets no trials. When measuring, it keeps its place among the samples, with no sizes.
- A refused trial, even of an extra supply, doesn't fail the scorecard unless the property is left with no trials.
- The rule is never asked to divide among nobody.
- A twin is listed right after the claimant who split. A ranking is split into its top and the rest.
- The split that deals out a bundle's odd units in turn is tried after the claimant's other splits. It adds no trial if it's one of those, or leaves either twin with nothing.
- Extra supplies are tried after a sample's usual ones, in the order that they're listed.
- The rule gets an extra bundle with the goods that the sample's supply names, in that order and even if there's 0 of one. Any other goods that it has some of follow, sorted by name.

### Shrinking
- Shrinking stops removing claimants at two, and never empties a supply or a built-in request.
- The valuation counts as ignoring a claimant's request unless a simpler request, or one without the idle goods, is seen to change their values. Another claimant only takes over an example of envy or lying if their own request is seen to matter in that way.
- An extra supply only takes part in shrinking an example that was found with it. It loses its idle goods, but its other amounts stay until the usual trials show a loss without it.
- Idle goods also leave an impossible allocation. They're looked for once more at the end of any shrinking, even if its searches have used up `shrink_effort`.
- A good that has left an example's supply is still named there, with 0 of it, for as long as a request names it.
- Whoever lies or splits only loses a good from an example if their true request and their false ones can all lose it.
- A good that only keeps a bystander busy may stay in an example, since the two aren't removed together. So envy in a draft of 200 shifts among 90 claimants can keep over 70 of each.
- If an example's split deals out odd units in turn, a good that's otherwise idle may stay, since it decides which twin gets the next odd unit.
- With more than 31 goods in the requests, each listing of lies or splits during shrinking uses up one trial of `shrink_effort` for each further good.

### The scorecard
- `card.allocations` includes those that were checked while making or shrinking an example, a worst case or an impossible allocation. A finding's skipped trials are only those of the samples.
- A claimant who is in several samples is counted once for each.
- If a probe meets several impossible allocations, the one that's shown may differ with measuring.
- A worst case of favoritism goes from the claimant's best order to their worst.
- The worst cases are printed after all of the small examples.
- A control character in a name or a good is printed as U+FFFD in a scorecard.
