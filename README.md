# paradoxes

A rule for handing out quotas, shifts or a budget can look reasonable and still behave perversely. It may reward those who lie, favor whoever is listed first, or give someone less when there's more to share. This Stet package looks for such paradoxes in a rule of yours. It tries the rule on many variations of your sample situations, and returns a scorecard with a small before-and-after example of each way in which the rule is unfair. It can also measure how much each paradox matters, and to whom.

## How to probe a rule
Add this folder to your project with `stet add DIR fair/paradoxes`. Then call `probe` with three things:
1. **The rule** is a function that takes a supply and a list of claimants, and returns a share for each claimant.
2. **The samples** are situations that the rule might meet. Each claimant has a name and a request, which is taken to be what they really want.
3. **The valuation** is a function that says how much a share is worth to a claimant.

This program probes a rule that shares servers in proportion to the requests:
```stet
import fair/paradoxes { Claimant, Options, Situation, probe }

// The rule returns a share for each claimant, in their order.
fn in_proportion(pool: Situation<Int, Int>) -> List<Int> {
  requests = pool.claimants.map(team => team.request)
  total = requests.sum()
  if total <= pool.supply { return requests }
  requests.map(request => request * pool.supply / total)
}

// A team has no use for more than it really needs.
fn servers_used(team: Claimant<Int>, share: Int) -> Int { min(share, team.request) }

fn main() -> u8 {
  samples = [Situation(100, [("Search", 90), ("Mail", 60), ("Wiki", 15)])]
  options = Options { properties: [:no_favoritism, :no_gain_from_lying, :no_loss_from_more] }
  card = probe(in_proportion, samples, servers_used, options)
  Console.print("{card}")
  if card.passed() { 0 } else { 1 }
}
```
```text
No more handed out than exists  survived 294 allocations
No favoritism by position       survived 5 trials
No gain from lying              BROKEN
No loss from more supply        survived 100 trials

No gain from lying: Search gains by asking for 2.
  Supply: 2
  Claimant  Request  Share   True value
  Search    1 -> 2   0 -> 1  0 -> 1      gains 1
  Mail      1        0       0
  Wiki      1        0       0
```
The example shows that a team which needs one server only gets it by asking for two. The sample has been shrunk, so that you can follow it by hand.

A property that survives may still fail somewhere else, so give several samples, including some where the supply is scarce. The same inputs always give the same scorecard. demo/main.stet is a longer program, which compares two rules on every property.

### The properties
Every allocation is first checked for a missing or extra share, a negative one, and more of a good than exists. Then each chosen property is tried on each sample, until a trial breaks it. A paradox has a *size*, which is in the claimant's true value, and an *allowance* excuses the sizes up to and including it.

| Property | It's broken if | A claimant's size | Its field in `Allowances` |
|-|-|-|-|
| `:no_envy` | someone prefers another's share | How much more that share is worth to them than their own | `envy` |
| `:no_favoritism` | someone's value depends on the order of the list | The gap between their best and worst order | `tie_breaking` |
| `:no_gain_from_lying` | a false request pays | What they gain | `lying` |
| `:no_gain_from_splitting` | posing as two claimants pays | What they gain | `splitting` |
| `:no_loss_from_departure` | someone loses when another leaves | What they lose | `departure` |
| `:no_loss_from_more` | someone loses when the supply grows | What they lose between a supply and any larger one, so small losses add up | `more_supply` |

### The options
| Option | Default | Meaning |
|-|-|-|
| `properties` | all six | These are tried, and each gets a finding, in the order that you list them. If you list none, only the samples' own allocations are checked. |
| `allowances` | all 0 | These are the largest sizes that are excused. If the odd unit has to go to someone, declare what it's worth, as in `Allowances { tie_breaking: 1, envy: 1 }`. |
| `shrink_effort` | 100,000 | About this many trials may go into making each example small. With 0, an example is shown as it was found. |
| `measure` | `false` | If it's true, every trial runs on every sample, even after a break. The scorecard then gives [the sizes and the worst case](#how-much-a-paradox-matters). |
| `extra_supplies` | none | [These supplies](#trying-the-supplies-that-you-name) are tried as well as the usual ones. This isn't a field of `Options`, but an argument of `probe` that goes after them. |

An example may stay large when the effort runs out, and the scorecard doesn't say so. More effort helps: one lie among 1,000 teams is shown with 287 of them at the default effort, and with 2 at an effort of 1,000,000.

## What's proved, and what's only tested
In short, it's proved that every example is real, and that the trials which are run never miss a paradox that exceeds its allowance. It's only tested that those are the trials which this page lists, and that the examples come out small.

### Proved
The proofs hold for any rule and valuation that don't panic or run forever. They cover `Int` shares with `Int` requests, and `Bundle` shares with `Ranking` requests. Other types run the same code, and are tested.
- **You get a scorecard** unless the samples are bad, the rule refuses one, or an extra supply has a negative amount. The scorecard has just the properties that you chose.
- **Only possible allocations are judged.** They have one share for each claimant, none negative, and no more of any good than exists. The check accepts exactly those.
- **A failed check is reported** in `card.impossible`, even if it was met while an example was being shrunk. The rule really gives the shares that are shown there, and they really are impossible.
- **A property is broken just if some size exceeds its own allowance,** whether or not you measure. Every trial that can be judged counts, on each sample whose own allocation is possible. So do any two of the orders that are tried, and any two of the supplies, extra ones included, if one is larger.
- **A property is only called broken for a paradox among one sample's own claimants,** starting from the requests that you gave them. So the verdict on lying always rests on a true request.
- **A loss between a sample's supply and an extra one is never missed,** if it's from the smaller to the larger, is beyond the allowance, and both can be judged. For bundles, this needs a rule that reads only the amounts, and not how a bundle is written.
- **Getting less from a smaller supply is never called a paradox.** Every example of a loss from more supply goes from a supply to a larger one.
- **Every example is real,** however far it was shrunk. Its two situations differ by just the stated change, and the rule gives the shares of both. A new order lists everyone once. A split is a valid one that the request offers, and a lie is a valid one that would be tried if the example's first situation were a sample. The parts of a built-in request add up to it.
- **Every small example shows a size beyond its property's allowance.** Its values are your function's, for the requests that it shows before the change.
- **The reported sizes are exact.** When you measure, a claimant's size on each sample is the largest that the trials show there, or 0. A sample only lacks sizes if its own allocation is impossible, or no trial shows a size above 0.
- **The worst case is the largest, and is real.** There is one just if some size is above 0, and a tie goes to the earliest sample and claimant. It's about that claimant, and starts from that sample, apart from the order or the supply that it's about.

### Checked on every call
A trial that's run again to make an example has to show its paradox again, and a worst case has to have the size that's reported. If not, `probe` panics, which a pure rule shouldn't be able to cause. It also checks that a property which survives had at least one trial.

### Only tested
The proofs leave two main gaps:
- **Which trials are run is only tested.** The proofs hold for whichever lies, splits, departures, orders and grown supplies are tried, and would hold if there were none. Tests check that they're the ones listed below, and the limit on lies with many goods.
- **The other promises about requests are only tested.** Tests check that the rule and the valuation only get valid requests, and that someone whose needs you look up by name keeps their true one in an example.

Tests also check these smaller things, which aren't proved:
- Every answer of the rule goes through the check, and an impossible allocation is given the right `flaw`.
- The numbers of trials, skipped trials and allocations are right, and so are `passed`, `verdict`, `measurement`, `largest`, `beyond_allowance` and `claimants`.
- No trial of a sample repeats another, and the rule can't tell how you wrote an extra bundle.
- Measuring changes no small example and no survivor's count, and repeats no trial except to make an example.
- A small example was shrunk from the sample that broke the property. It comes out small, and the goods that play no part in it leave.
- A scorecard is printed as this page shows, and a worst case keeps to its limit.
- The right `BadSamples` is given, and a ranking that lists a good twice is refused.
- A probe ends and doesn't panic, and the wait for a small example is in line with the effort.

The tests probe well-known rules, and compare lies and splits with plain definitions. They also probe erratic rules that refuse, overdraw and return too many, too few or negative shares. Those have numbers, bundles and rankings, in up to 3 samples of up to 8 claimants, with and without extra supplies. Each scorecard is held against every call that the rule really got, and each measurement against plain definitions of the sizes. Other tests draw samples of up to 50 goods, and requests of a user's own type with erratic limits. The scripts in test/ probe 1,000 claimants, time examples that need most of a year's days, and run the programs on this page.

The rest of this page is the fine print.

## What you supply
In a `Situation<G, R>`, G is the type of the supply and the shares, and R is the type of a request. Amounts and values are whole numbers, so count money in cents, and scale up a value that has fractions.

| Type | As G | As R |
|-|-|-|
| `Int` | An amount of one good | How much is wanted |
| `Bundle([("early", 2), ("late", 1)])`, with `amount(good)` and `add(good, n)` | Amounts of several goods | How much of each is wanted |
| `Ranking(["late", "early"])`, with `goods` | | Goods in order of preference |
| Your own type that `is Request` | | Anything else, such as a bid with a seniority that can't be lied about (examples/seniority.stet) |

- **Read a bundle with `amount` or `goods`.** A variation may name a good with 0 of it, and `==` tells that apart from not naming it. While an example is being shrunk, a good may not be named at all.
- **The rule has to be pure,** so give a lottery a fixed seed. It will meet smaller and larger numbers than the samples have, requests for 0, fewer claimants, fewer goods, and names such as "Ann's twin". It can `fail` to refuse one, and that trial is skipped. If it fails on a sample, `probe` passes the failure on. If it panics, so does `probe`.
- **The rule and the valuation are only given valid requests.** If your own type has limits, such as 40 hours a week, put them in its `is_valid`. If it varies a part as an `Int` or a `Bundle` does, that part mustn't be negative, so check it there too.
- **An example only shows a lie or a split that its request offers** in that situation, so your own type's members decide what can be shown.
- **If your own request names goods,** give it `named_goods`, `also_asking_for` and `without_goods`, which `Bundle` and `Ranking` have. Without them, a good that the supply doesn't name never grows, nobody lies about one that's only in the supply, and goods only leave an example's requests through `simpler`.
- **The requests in the samples are taken to be true.** Shrinking changes requests too, so examples are smallest if you work a claimant's value out from their request. If you look their needs up by name, or otherwise ignore the request, whoever envies or lies keeps the one from the sample. That's decided for each claimant, so you can look up some and not others.

## Which trials are run
| Property | Its trials, for whole numbers |
|-|-|
| `:no_envy` | Each claimant looks at each other share, in the sample's own allocation. |
| `:no_favoritism` | Up to 6 claimants are tried in every order. More are tried in every rotation, every swap of neighbors, the reversal and 500 shuffles. |
| `:no_gain_from_lying` | Each claimant asks for up to 4 more or less; for 0, 1 or half; for 2, 3 or 10 times as much; and for about what the nearest, smallest and largest rivals do. |
| `:no_gain_from_splitting` | Each request gives up 1 to 8 units, a quarter, a third or half to a twin, or keeps just that. |
| `:no_loss_from_departure` | Each claimant leaves in turn, and the supply stays. |
| `:no_loss_from_more` | The supply grows by 1 to 50 units, and by 1% to 100%. Any two of these supplies count as a pair, and so does the sample's with each. |

**A bundle** is varied in the same ways, for each good that the supply or any request names. A lie may also move one unit, half or all of a good to another, or ask for 2 or 10 times everything. A split may also give the twin a whole good or half of everything. The odd units of those halves either all stay with the claimant, or go to the claimant and the twin in turn, in the order that the request names the goods. A supply of several goods is also doubled and tripled. Two supplies are a pair if the second has more of some good and less of none, so 4 + 2 is compared with 4 + 4, but 7 + 2 isn't compared with 6 + 6.

**A ranking** is misstated by moving a good, adding one that the supply or a rival names, dropping one or cutting the list short. A ranking of up to 5 goods is tried in every order. A lie never empties a ranking, or replaces one of its goods with another. So if a form limits the choices, and the rule refuses a longer list, a full ranking is never tried with a new good. It helps to give each claimant's whole true ranking, and have the rule read only its top. A lie can then move any good into the choices that count.

**With more than 31 goods** named by a sample's supply and requests between them, a claimant with a bundle or a ranking is tried with at most 40 times as many lies as there are goods. No good is left out, even if only a rival or the supply names it.
- A bundle keeps every false amount of each good, and 2 and 10 times everything. One unit, half or all is moved to each good from just two of the others that the claimant asks for: the one that they ask least of, and the one that they ask most of.
- A ranking has each good put in each of the first five places, and last. A listed good is also swapped with the next and dropped, and the list is cut after it. A ranking of up to 5 goods loses no lie.
- A request of your own type still gets every valid lie that it offers. To try fewer, give it `fewer_misstatements`.

## Trying the supplies that you name
The usual trials never cut a supply, and only let it grow so far. If you know which supplies are under discussion, list them in `extra_supplies`. They're whole numbers or bundles, like your samples' supplies, in any order. Here 11 seats may be cut to 10 or grow to 66:
```stet
import fair/paradoxes { Claimant, Options, Situation, probe }

// Meets the requests if it can. Otherwise it shares in proportion, rounds down, and gives what's
// left to the largest remainders.
fn largest_remainders(pool: Situation<Int, Int>) -> List<Int> {
  requests = pool.claimants.map(who => who.request)
  total = requests.sum()
  if total <= pool.supply { return requests }

  var shares = requests.map(request => request * pool.supply / total)
  var queue = List.filled_by(requests.size, at => at)
  queue.sort_by(at => -(requests[at] * pool.supply % total))
  for at in queue.first_items(pool.supply - shares.sum()) { shares[at] += 1 }
  shares
}

fn seats_used(who: Claimant<Int>, seats: Int) -> Int { min(seats, who.request) }

fn main() {
  samples = [Situation(11, [("Ann", 6), ("Bo", 6), ("Cy", 2)])]
  options = Options { properties: [:no_loss_from_more], measure: true }
  card = probe(largest_remainders, samples, seats_used, options, extra_supplies: [10, 66])
  Console.print("{card}")
}
```
The property survives without the extra supplies. With them, it's broken:
```text
No more handed out than exists  survived 1,503 allocations
No loss from more supply        BROKEN, worst 1, 1 of 3 claimants beyond the allowance

No loss from more supply: Cy loses when there is more to share.
  Supply: 3 -> 4
  Claimant  Request  Share   True value
  Ann       3        1 -> 2  1 -> 2      gains 1
  Bo        3        1 -> 2  1 -> 2      gains 1
  Cy        1        1 -> 0  1 -> 0      loses 1

Worst case for "No loss from more supply": 1 in samples[0]
  Claimant       Cy, among 3 claimants (the rest of the sample isn't shown)
  Supply         10
  Larger supply  11
  Share          2 -> 1
  True value     2 -> 1
```
- **Each is one more trial** of `:no_loss_from_more` on each sample. Like any other, it's compared with the sample's own supply, and with each smaller or larger one that's tried there. The paradox is always a loss on going from the smaller supply to the larger.
- **It adds no trial** to a sample if it's neither larger nor smaller than that sample's supply, or is tried there anyway. One that's listed twice counts once. Only the amounts matter, and a bundle has 0 of any good that it doesn't name.
- **The small example** is shrunk as usual, so it needn't show the supply that you named.
- **A negative amount** fails the probe with `BadSamples.negative_extra_supply(position)`, counting from 0, whichever properties are chosen. A bad sample is reported first.

## How much a paradox matters
A small example shows how a paradox works, and usually gains or loses just 1. Its size on your own samples says whether it's a real incentive or only rounding.

An allowance only excuses its own property, and does so whether or not you measure. It's never subtracted from a size, and a small example still exceeds it. Here a budget in cents is shared by the same rule, and a cent from splitting is accepted:
```stet
import fair/paradoxes { Allowances, Claimant, Options, Situation, probe }

fn largest_remainders(pool: Situation<Int, Int>) -> List<Int> {
  requests = pool.claimants.map(who => who.request)
  total = requests.sum()
  if total <= pool.supply { return requests }

  var shares = requests.map(request => request * pool.supply / total)
  var queue = List.filled_by(requests.size, at => at)
  queue.sort_by(at => -(requests[at] * pool.supply % total))
  for at in queue.first_items(pool.supply - shares.sum()) { shares[at] += 1 }
  shares
}

fn cents_used(who: Claimant<Int>, cents: Int) -> Int { min(cents, who.request) }

fn main() {
  requests = [("Roads", 80_000_000), ("Schools", 55_000_000), ("Parks", 22_000_000)]
  options = Options {
    properties: [:no_gain_from_lying, :no_gain_from_splitting],
    allowances: Allowances { splitting: 1 },
    measure: true,
  }

  card = probe(largest_remainders, [Situation(120_000_000, requests)], cents_used, options)
  Console.print("{card}")
}
```
```text
No more handed out than exists  survived 284 allocations
No gain from lying              BROKEN, worst 18,853,503, 3 of 3 claimants beyond the allowance
No gain from splitting          survived 63 trials, worst 1, 0 of 3 claimants beyond the allowance

No gain from lying: Parks gains by asking for 2.
  Supply: 1
  Claimant  Request  Share   True value
  Schools   1        1 -> 0  1 -> 0      loses 1
  Parks     1 -> 2   0 -> 1  0 -> 1      gains 1

Worst case for "No gain from lying": 18,853,503 in samples[0]
  Claimant       Roads, among 3 claimants (the rest of the sample isn't shown)
  True request   80000000
  False request  160000000
  Share          61146497 -> 81012658
  True value     61,146,497 -> 80,000,000

Worst case for "No gain from splitting": 1 in samples[0], excused by the allowance
  Claimant      Schools, among 3 claimants (the rest of the sample isn't shown)
  True request  55000000
  Split into    54999995 and 5
  Share         42038216 -> 42038217
  True value    42,038,216 -> 42,038,217
```
Measuring changes no verdict on a property, and no small example. It may meet an impossible allocation that would have been missed, which fails the scorecard like any other. A worst case takes at most 6 lines of 120 characters. If a name, a bundle or a list is too long, it shows the part that changed, with `...` for the rest.

## What you get
Print the scorecard, or read it:
- `card.passed()` is true if every allocation was possible and every chosen property survived.
- `card.verdict(property)` is `:survived(trials)`, `:broken(example)`, or `:untested` if no trial could be judged. `card.findings` also says how many trials were skipped.
- An example has its `change`, the outcomes `before` and `after` it, and the `effects` on each claimant. Goods that play no part in it have left its supply and its requests, though none of those is emptied, and a request that has to be kept stays whole. It may not be the smallest example.
- `card.measurement(property)` is none unless you measured that property.
  - Its `samples` has a `Reading` for each of yours, with the numbers of `judged` and `skipped` trials, and each claimant's largest size in `sizes`. That's 0 for a claimant who met no paradox, and `sizes` is none if no trial was judged. A size is a `Magnitude`, which is an i128.
  - `largest()`, `beyond_allowance()` and `claimants()` are the numbers on the property's line. They cover the samples that have sizes.
  - `worst` is there if any size is above 0, even an excused one. It has the positions of its `sample` and of its `claimant` in that sample, the `size`, and the whole `example`, which is never shrunk. A tie goes to the earliest sample, and then to the claimant who is listed first.
- `card.impossible` is an allocation that failed the first check, if one did. `card.allocations` is how many were checked.

## How long it takes
The time grows with the square of a sample's size, of the number of goods, and of the number of extra supplies. With many goods, memory grows in the same way, and more supplies are tried if the amounts are large. When you measure, a broken property takes as long as a survivor, plus its shrinking.

These times are for simple rules, in a program from `stet build`, on one machine. Yours may differ: the last took 24 to 30 seconds on another.

| Probe | Sample | Time | Memory, if over 50 MB |
|-|-|-|-|
| All six properties | 1,000 claimants with whole numbers | 1 s | |
| All six properties | 5,000 claimants with whole numbers | 24 s | |
| Lying | 1,000 claimants with bundles of 3 goods | 27 s | |
| Lying | 1,000 claimants who each rank 5 of 20 goods | 2 min | |
| Lying | 30 claimants with bundles of 90 goods | 17 s | |
| Lying | 2 claimants with rankings of 365 goods | 0.6 s | 90 MB |
| Lying | 2 claimants with bundles of 365 goods | 2.5 s | 390 MB |
| More supply | 2 claimants with bundles of 365 goods | 3 s, and 0.3 s for each extra supply | 510 MB |
| More supply, with 1,000 extra supplies | 5,000 claimants with whole numbers | 6 s | |
| Splitting, with an effort of 1,000 | 2 claimants, whose example needs 251 of 365 days | 1.2 s | 330 MB |
| Splitting, with the default effort | The same | 18 s | 330 MB |
