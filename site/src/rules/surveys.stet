// The best ways to fill one side, from half a rosette at one corner to half a rosette at the other.
import ./blocks { Block, Lane }
import ./borders
import ./cloths { Gaps, Length }
import ./corners { is_cut_through_heart }
import ./prints { is_whole }
import ./rows { Laid }

// Keeping one of the player's blocks is worth 1, so an elephant is worth more than all of them.
pub const elephant_worth = 1000

// A side to fill, which way its elephants should march, and the blocks that lie on it now.
pub data Aim {
  length: Length,
  gaps: Gaps,
  blocks: Set<Block>,
  is_clockwise: Bool,
  laid: List<Laid>,
}

pub fn Aim.worth(self, laid: Laid) -> Int {
  marchers = if laid.is_flipped == @is_clockwise { laid.block.elephant_count() } else { 0 }
  elephant_worth * marchers + (if @laid.has(laid) { 1 } else { 0 })
}

pub spec fn Aim.total(self, laid: [Laid]) -> Int { laid.sum(it => @worth(it)) }

// These blocks fill the side from half of the `first` flower to half of the `last`.
pub spec fn Aim.is_run(self, laid: [Laid], first: Block, last: Block) -> Bool {
  laid.first() is some(head)
    and head.block == first
    and corners.is_halved(head)
    and @is_ending(laid, last, @gaps - head.at)
}

// These blocks carry the vine to half of the `last` flower, with no more than this many gaps among
// or after them, and no elephant cut.
pub spec fn Aim.is_ending(self, laid: [Laid], last: Block, gaps: Int) -> Bool {
  claim if result {
    laid.last()?.block == last and @blocks.has(last) and last.is_flower()
  }

  head = laid.first() else return false
  beyond = @length - head.at - head.block.length
  if not (0 <= gaps <= @gaps and @blocks.has(head.block) and head.at >= 0 and beyond >= 0) {
    return false
  }

  if not borders.clears_both_corners(head, @length) { return false }
  next = laid.get(1) else return head.block == last and beyond <= gaps and ends_halved(head, beyond)
  gap = next.at - head.at - head.block.length
  0 <= gap <= 1 and head.exit() == next.entry() and @is_ending(laid[1..], last, gaps - gap)
}

// A corner that's this far beyond the block has its diagonal through the flower's heart.
pub spec fn ends_halved(laid: Laid, beyond: Int) -> Bool {
  laid.block.figure is :flower(along, depth, _)
    and depth == beyond + if laid.is_flipped { along } else { laid.block.length - along }
}

// Every block that's on offer, facing each way.
fn Aim.candidates(self, at: Int) -> List<Laid> {
  claim every laid: Laid {
    if laid.at == at and @blocks.has(laid.block) { result.has(laid) }
  }

  offered = @blocks.keys()
  offered.map(block => Laid { block, at })
    + offered.map(block => Laid { block, at, is_flipped: true })
}

// The blocks along a whole side, and what they're worth together.
pub data Run { laid: List<Laid>, worth: Int }

// The best run between each two flowers, by the last and then the first.
pub type Survey { pub readonly aim: Aim, runs: List<List<Run?>> }
  claim @runs.size == Block.all.size
  claim every last: Block { are_best(@aim, last, @runs[Int(last)]) }

// No run to that flower is overlooked, or is worth more than the one that's listed.
spec fn are_best(aim: Aim, last: Block, runs: [Run?]) -> Bool {
  runs.size == Block.all.size and every first: Block { is_best(aim, first, last, runs[Int(first)]) }
}

pub spec fn is_best(aim: Aim, first: Block, last: Block, run: Run?) -> Bool {
  every rival: List<Laid> {
    if aim.is_run(rival, first, last) { run is some(it) and it.worth >= aim.total(rival) }
  }
}

pub fn Survey.new(take aim: Aim) -> Survey {
  claim identical(result.aim, old aim)

  runs = Block.all.map(last => runs_to(aim, last))
  Survey { aim, runs }
}

pub fn Survey.run(self, first: Block, last: Block) -> read Run? {
  claim is_best(@aim, first, last, result)

  @runs[Int(last)][Int(first)]
}

fn runs_to(aim: Aim, last: Block) -> List<Run?> {
  claim are_best(aim, last, result)

  if not last.is_flower() or not aim.blocks.has(last) { return List.filled(Block.all.size, none) }

  var chart = Chart { aim, last }
  for distance in 0..aim.length {
    invariant chart.steps.size == distance and identical(chart.aim, aim) and chart.last == last

    chart.steps.push(chart.best_steps())
  }

  Block.all.map(first => chart.run_from(first))
}

// A block, how many gaps may still follow it, and the most that it and all those after it can be
// worth.
data Step { laid: Laid, gaps: Gaps, worth: Int }

// The best step from one mark, by the lane that it starts in and then by its gaps.
type Steps = List<List<Step?>>

// It's worked out backward from the `last` flower, so `steps` goes by the distance to that corner.
type Chart { aim: Aim, last: Block, steps: List<Steps> = [] }
  claim every distance, best in @steps { are_best_steps(@aim, @last, distance, best) }

spec fn are_best_steps(aim: Aim, last: Block, distance: Int, best: Steps) -> Bool {
  best.size == 3 and (every by_gaps in best { by_gaps.size == 3 }) and every laid: Laid {
    every gaps: Gaps {
      if laid.at == aim.length - distance {
        is_worth_any_ending(aim, last, laid, gaps, best[laid.entry() - 1][gaps])
      }
    }
  }
}

// The step is worth as much as any ending that starts with that block.
spec fn is_worth_any_ending(aim: Aim, last: Block, laid: Laid, gaps: Int, step: Step?) -> Bool {
  every rival: List<Laid> {
    if rival.first() == laid and aim.is_ending(rival, last, gaps) {
      step is some(it) and it.worth >= aim.total(rival)
    }
  }
}

// The best steps from the next mark that hasn't been charted.
fn Chart.best_steps(self) -> Steps {
  claim are_best_steps(@aim, @last, @steps.size, result)

  candidates = @aim.candidates(@aim.length - @steps.size)
  List.filled_by(3, row => List.filled_by(3, gaps => @best_step(candidates, row + 1, gaps)))
}

fn Chart.best_step(self, candidates: [Laid], lane: Lane, gaps: Gaps) -> Step? {
  claim every laid in candidates {
    if laid.entry() == lane { is_worth_any_ending(@aim, @last, laid, gaps, result) }
  }

  if gaps > @aim.gaps { return none }
  var best: Step? = none
  for laid in candidates {
    if laid.entry() == lane { best = better(best, @step(laid, gaps)) }
  }

  best
}

// This is none if the side can't be finished from that block.
fn Chart.step(self, laid: Laid, gaps: Gaps) -> Step? {
  claim is_worth_any_ending(@aim, @last, laid, gaps, result)

  beyond = @aim.length - laid.end()
  if beyond < 0 or not is_whole(laid, @aim.length) { return none }
  is_last =
    laid.block == @last and beyond <= gaps and is_cut_through_heart(laid.mirrored(@aim.length))
  rest = if is_last { 0 } else { (try @step_after(laid, gaps)).worth }
  Step { laid, gaps, worth: @aim.worth(laid) + rest }
}

// The next block either touches this one, or follows a gap.
fn Chart.step_after(self, laid: Laid, gaps: Gaps) -> Step? {
  beyond = @aim.length - laid.end()
  touching = @steps[beyond][laid.exit() - 1][gaps]
  if gaps == 0 or beyond == 0 { return touching }
  better(touching, @steps[beyond - 1][laid.exit() - 1][gaps - 1])
}

fn Chart.run_from(self, first: Block) -> Run? {
  claim is_best(@aim, first, @last, result)

  if not @aim.blocks.has(first) { return none }
  var best: Step? = none
  for at in 0..=@aim.gaps {
    for is_flipped in [false, true] {
      laid = Laid { block: first, at, is_flipped }
      if is_cut_through_heart(laid) { best = better(best, @step(laid, @aim.gaps - at)) }
    }
  }

  var run = Run { laid: [], worth: (try best).worth }
  while best is some(step) {
    run.laid.push(step.laid)
    best = @step_after(step.laid, step.gaps)
  }

  run
}

fn better(one: Step?, other: Step?) -> Step? {
  challenger = other else return one
  if one is some(step) and step.worth >= challenger.worth { one } else { other }
}
