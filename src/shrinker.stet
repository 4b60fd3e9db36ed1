// Proposes ever smaller situations. Its caller runs the rule on each, and accepts only those that
// still show the fault, so nothing here can make an example false.

import ./goods { Goods }
import ./outcome { Claimant, Situation }
import ./request { Request, valid_simpler }

type Step<G, R> =
  | halve_everything
  | halve_requests
  | set_supply(G)
  // Removes the claimants from one position up to another, apart from those who are involved.
  | remove_bystanders(Size, Size)
  // The same, and halves the supply, so that it stays scarce.
  | thin_out(Size, Size)
  | remove(Size)
  | set_request(Size, R)

// A stage starts over whenever one of its steps is accepted, and the stages go round until a whole
// round has changed nothing.
type Stage = crowd | scale | claimants | request(Size)

pub type Shrinker<G: Goods, R: Request> {
  smallest: Situation<G, R>,
  // The names of those whom the fault is about. It's least likely to survive their removal.
  involved: List<Text>,
  // The name of a claimant whose request has to stay as it is.
  pinned: Text?,
  stage: Stage = :crowd,
  // What's left of this stage, with the next step last.
  steps: List<Step<G, R>> = [],
  has_round_shrunk: Bool = false,
}

pub fn Shrinker.new(
  take situation: Situation<G, R>,
  take involved: List<Text>,
  take pinned: Text? = none,
) -> Shrinker<G, R> {
  var shrinker = Shrinker { smallest: situation, involved, pinned }
  shrinker.begin(:crowd)
  shrinker
}

// Returns none once nothing smaller is left to try.
pub fn Shrinker.propose(edit self) -> Situation<G, R>? {
  loop {
    while @steps.pop() is some(step) {
      smaller = @after(step)
      if smaller is not none { return smaller }
    }

    match @stage {
      :crowd => @begin(:scale)
      :scale => @begin(:claimants)
      :claimants => @begin(:request(0))
      :request(at) if at + 1 < @smallest.claimants.size => @begin(:request(at + 1))
      :request(_) => {
        if not @has_round_shrunk { return none }
        @has_round_shrunk = false
        @begin(:crowd)
      }
    }
  }
}

pub fn Shrinker.accept(edit self, take smaller: Situation<G, R>, take involved: List<Text>) {
  @smallest = smaller
  @involved = involved
  @has_round_shrunk = true
  @begin(@stage)
}

fn Shrinker.begin(edit self, stage: Stage) {
  var steps = List<Step<G, R>>()
  claimants = @smallest.claimants
  match stage {
    // This comes first, because every later step is cheaper with fewer claimants.
    :crowd => {
      middle = claimants.size / 2
      for (from, to) in [(0, claimants.size), (0, middle), (middle, claimants.size)] {
        steps.push(:remove_bystanders(from, to))
        steps.push(:thin_out(from, to))
      }
    }
    :scale => {
      steps = [:halve_everything, :halve_requests]
      for supply in @smallest.supply.smaller() { steps.push(:set_supply(supply)) }
    }
    :claimants => {
      var width = claimants.size / 4
      while width > 1 {
        for from in 0..claimants.size by width {
          steps.push(:remove_bystanders(from, min(from + width, claimants.size)))
        }

        width /= 2
      }

      for at in 0..claimants.size { steps.push(:remove(at)) }
    }
    :request(at) =>
      steps = @simpler_requests(claimants[at]).map(request => :set_request(at, request))
  }

  @stage = stage
  @steps = steps.reversed()
}

// Returns none if the step would change nothing, or would leave nobody to share with.
fn Shrinker.after(self, step: Step<G, R>) -> Situation<G, R>? {
  var smaller = @smallest
  match step {
    :halve_everything => {
      smaller.supply = try @smallest.supply.smaller().first()
      if not @halve_requests(edit smaller) { return none }
    }
    :halve_requests => if not @halve_requests(edit smaller) { return none }
    :set_supply(supply) => smaller.supply = supply
    :remove_bystanders(from, to) => smaller.claimants = try @without_bystanders(from, to)
    :thin_out(from, to) => {
      smaller.claimants = try @without_bystanders(from, to)
      smaller.supply = try @smallest.supply.smaller().first()
    }
    :remove(at) => {
      if smaller.claimants.size <= 2 { return none }
      _ = smaller.claimants.remove(at)
    }
    :set_request(at, request) => smaller.claimants[at].request = request
  }

  smaller
}

fn Shrinker.without_bystanders(self, from: Size, to: Size) -> List<Claimant<R>>? {
  all = @smallest.claimants
  kept = all[..from] + all[from..to].filter(claimant => @involved.has(claimant.name)) + all[to..]
  if 2 <= kept.size < all.size { kept } else { none }
}

// Returns whether any request changed.
fn Shrinker.halve_requests(self, edit situation: Situation<G, R>) -> Bool {
  var has_changed = false
  for edit claimant in situation.claimants {
    simpler = @simpler_requests(claimant)
    claimant.request = simpler.first() else continue
    has_changed = true
  }

  has_changed
}

fn Shrinker.simpler_requests(self, claimant: Claimant<R>) -> List<R> {
  if @pinned == claimant.name { [] } else { valid_simpler(claimant.request) }
}
