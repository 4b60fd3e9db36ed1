// Puts a scorecard and its examples into words.

import unicode
import ./amounts { Amount }
import ./example { Effect, Example, Magnitude }
import ./excerpt { excerpt }
import ./goods { Goods }
import ./measurement { Measurement }
import ./outcome { Impossible, Situation }
import ./request { Request }
import ./scorecard { Finding, Property, Scorecard }
import ./worst { WorstCase }

const supply_title = "No more handed out than exists"

// What's left of a worst case's line of 120 characters, after its indent and its longest label.
const room = 120 - "  False request  ".size

pub fn scorecard_text<G: Goods, R: Request>(card: Scorecard<G, R>) -> Text {
  var rows = List<List<Text>>(), examples = List<Text>()
  if card.impossible is some(impossible) {
    rows.push([supply_title, "BROKEN"])
    examples.push("{supply_title}: {impossible_text(impossible)}")
  } else {
    rows.push([supply_title, "survived {card.allocations.with_noun("allocation")}"])
  }

  for finding in card.findings {
    sizes = finding.measurement.map(measured => sizes_text(measured)) else ""
    rows.push([finding.property.title, verdict_text(finding) + sizes])
    if finding.verdict is :broken(example) {
      examples.push("{finding.property.title}: {example_text(example)}")
    }
  }

  for finding in card.findings {
    measured = finding.measurement else continue
    worst = measured.worst else continue
    examples.push(worst_text(finding.property, worst, measured.allowance))
  }

  examples.insert(0, unicode.format_table(rows, []).trim_end())
  examples.join("\n\n")
}

fn verdict_text<G: Goods, R>(finding: Finding<G, R>) -> Text {
  verdict: Text = match finding.verdict {
    :survived(trials) => "survived {trials.with_noun("trial")}"
    :broken(_) => "BROKEN"
    :untested => "UNTESTED"
  }

  if finding.skipped == 0 { verdict } else { "{verdict} ({finding.skipped.with_commas()} skipped)" }
}

fn sizes_text<G: Goods, R>(measured: Measurement<G, R>) -> Text {
  largest = measured.largest() else return ""
  (beyond, claimants) = (measured.beyond_allowance(), measured.claimants())
  exposed = "{beyond.with_commas()} of {claimants.with_noun("claimant")} beyond the allowance"
  ", worst {size_text(largest)}, {exposed}"
}

// A size may be too large for an Int, but its thousands aren't.
fn size_text(size: Magnitude) -> Text {
  (thousands, rest) = (Int(size / 1_000), Int(size % 1_000))
  if thousands == 0 { "{rest}" } else { "{thousands.with_commas()},{rest.zero_pad(3)}" }
}

expect size_text(999) == "999" and size_text(1_005) == "1,005"
expect size_text(18_446_744_073_709_551_615) == "18,446,744,073,709,551,615"

fn impossible_text<G: Goods, R: Request>(impossible: Impossible<G, R>) -> Text {
  Impossible { situation, shares, flaw } = impossible
  claimants = situation.claimants
  headline: Text = match flaw {
    :wrong_count => "The rule returns {shares.size.with_noun("share")} for {claimants.size.with_noun("claimant")}."
    :negative(at) => "{claimants[at].name} gets a negative share."
    :overdrawn(good) if good.is_empty() => "The shares add up to more than the supply."
    :overdrawn(good) => "The shares of {good} add up to more than its supply."
  }

  var rows: List<List<Text>> = [["Claimant", "Request", "Share"]]
  for at in 0..max(claimants.size, shares.size) {
    share = shares.get(at).map(found => "{found}") else "(missing)"
    rows.push(
      if claimants.get(at) is some(claimant) {
        [claimant.name, "{claimant.request}", share]
      } else {
        ["(nobody)", "", share]
      }
    )
  }

  section(headline, "{situation.supply}", rows)
}

pub fn example_text<G: Goods, R: Request>(example: Example<G, R>) -> Text {
  var rows: List<List<Text>> = [["Claimant", "Request", "Share", "True value"]]
  for at in 0..example.effects.size { rows.push(effect_row(example, at)) }
  supply = transition("{example.before.situation.supply}", "{example.after.situation.supply}")
  section(headline_of(example), supply, rows)
}

fn headline_of<G: Goods, R: Request>(example: Example<G, R>) -> Text {
  name = example.effects[example.subject].name
  match example.change {
    :compare(_, envied) => "{name} would rather have {example.effects[envied].name}'s share."
    :reorder(_) =>
      "{name}'s share changes when the list becomes {order_text(example.after.situation)}."
    :enlarge(_) => "{name} loses when there is more to share."
    :leave(leaver) => "{name} loses when {example.effects[leaver].name} leaves."
    :split(_, _, _) => "{name} gains by posing as two claimants."
    :lie(_, request) => "{name} gains by asking for {request}."
  }
}

fn effect_row<G: Goods, R: Request>(example: Example<G, R>, at: Size) -> List<Text> {
  effect = example.effects[at]
  before = effect.before
  truth = "{example.before.situation.claimants[at].request}"
  after =
    effect.after else return [effect.name, truth, "{before.share}", "{before.value}", "leaves"]
  request = match example.change {
    :lie(liar, lie) if liar == at => transition(truth, "{lie}")
    :split(splitter, first, second) if splitter == at => transition(truth, "{first} and {second}")
    else => truth
  }

  share = transition("{before.share}", "{after.share}")
  value = transition("{before.value}", "{after.value}")
  [effect.name, request, share, value, gain_text(i128(after.value) - before.value)]
}

// This takes at most 6 lines of 120 characters, however large the sample is.
fn worst_text<G: Goods, R: Request>(
  property: Property,
  worst: WorstCase<G, R>,
  allowance: Amount,
) -> Text {
  example = worst.example
  Effect { name, before, after: holding } = example.effects[example.subject]
  after = holding else panic("a leaver has no size")
  rest = ", among {example.effects.size.with_noun("claimant")} (the rest of the sample isn't shown)"
  (had, has) = ("{before.share}", "{after.share}")
  half = (room - " -> ".size) / 2

  var rows: List<List<Text>> = [["Claimant", excerpt(name, room - rest.size) + rest]]
  rows.append(change_rows(example))
  rows.push(["Share", "{excerpt(had, half, has)} -> {excerpt(has, half, had)}"])
  rows.push(["True value", "{before.value.with_commas()} -> {after.value.with_commas()}"])

  place = "{size_text(worst.size)} in samples[{worst.sample}]"
  excuse = if worst.size <= allowance { ", excused by the allowance" } else { "" }
  "Worst case for \"{property.title}\": {place}{excuse}" + indented(rows)
}

// Says what changed, in one row or two.
fn change_rows<G: Goods, R: Request>(example: Example<G, R>) -> List<List<Text>> {
  (before, after) = (example.before.situation, example.after.situation)
  truth = "{before.claimants[example.subject].request}"
  match example.change {
    :compare(_, envied) => [["Envies", excerpt(before.claimants[envied].name, room)]]
    :reorder(positions) => {
      (best, worst) = (order_text(before), order_text(after))
      [
        ["Best order", place_text(example.subject, best, worst)],
        ["Worst order", place_text(positions[example.subject], worst, best)],
      ]
    }
    :enlarge(_) => contrast("Supply", "{before.supply}", "Larger supply", "{after.supply}")
    :leave(leaver) => [["Who leaves", excerpt(before.claimants[leaver].name, room)]]
    :split(_, first, second) => {
      (half, kept) = ((room - " and ".size) / 2, "{first}")
      [
        ["True request", excerpt(truth, room, kept)],
        ["Split into", "{excerpt(kept, half, truth)} and {excerpt("{second}", half)}"],
      ]
    }
    :lie(_, lie) => contrast("True request", truth, "False request", "{lie}")
  }
}

fn contrast(label: Str, text: Str, other_label: Str, other: Str) -> List<List<Text>> {
  [[label, excerpt(text, room, other)], [other_label, excerpt(other, room, text)]]
}

fn order_text<G, R>(situation: Situation<G, R>) -> Text {
  situation.claimants.map(claimant => claimant.name).join(", ")
}

fn place_text(position: Size, order: Str, other_order: Str) -> Text {
  place = "place {position + 1} in the list "
  place + excerpt(order, room - place.size, other_order)
}

fn gain_text(gain: i128) -> Text {
  if gain > 0 { "gains {gain}" } else if gain < 0 { "loses {-gain}" } else { "" }
}

fn transition(before: Str, after: Str) -> Text {
  if before == after { before } else { "{before} -> {after}" }
}

fn section(headline: Str, supply: Str, rows: [List<Text>]) -> Text {
  // These go through a table too, which makes any control characters in a name harmless.
  heading: List<List<Text>> = [[headline], ["  Supply: {supply}"]]
  unicode.format_table(heading, []).trim_end() + indented(rows)
}

// Each row goes on a new line.
fn indented(rows: [List<Text>]) -> Text {
  var text = ""
  for line in unicode.format_table(rows, []).lines() { text += "\n  {line.trim_end()}" }
  text
}
