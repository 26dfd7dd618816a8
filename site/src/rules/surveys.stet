// The best ways to fill one side, from half a rosette at one corner to half a rosette at the other.
import ./blocks { Block }
import ./cloths { Gaps, Length }
import ./corners { is_cut_through_heart }
import ./prints { is_whole }
import ./rows { Laid }

// Keeping one of the player's blocks is worth 1, so an elephant is worth more than all of them.
pub const elephant_worth = 1000

// A side to fill, which way its elephants should march, and the blocks that lie on it now.
pub data Aim {
  length: Length,
  gaps: Gaps,
  blocks: Set<Block>,
  is_clockwise: Bool,
  laid: List<Laid>,
}

pub fn Aim.worth(self, laid: Laid) -> Int {
  marchers = if laid.is_flipped == @is_clockwise { laid.block.elephant_count() } else { 0 }
  elephant_worth * marchers + (if @laid.has(laid) { 1 } else { 0 })
}

// The blocks along a whole side, and what they're worth together.
pub data Run { laid: List<Laid>, worth: Int }

// The best run between each two flowers, by the last and then the first.
pub type Survey { pub readonly aim: Aim, runs: List<List<Run?>> }

pub fn Survey.new(take aim: Aim) -> Survey {
  runs = Block.all.map(last => runs_to(aim, last))
  Survey { aim, runs }
}

pub fn Survey.run(self, first: Block, last: Block) -> read Run? { @runs[Int(last)][Int(first)] }

fn runs_to(aim: Aim, last: Block) -> List<Run?> {
  if last.figure is not :flower(_, _, _) or not aim.blocks.has(last) {
    return List.filled(Block.all.size, none)
  }

  var chart = Chart { aim, last }
  for _ in 0..aim.length { chart.steps.push(chart.best_steps()) }
  Block.all.map(first => chart.run_from(first))
}

// A block, how many gaps may still follow it, and the most that it and all those after it can be
// worth.
data Step { laid: Laid, gaps: Gaps, worth: Int }

// The best step from one mark, by the lane that it starts in and then by its gaps.
type Steps = [[Step?; 3]; 3]

// It's worked out backward from the `last` flower, so `steps` goes by the distance to that corner.
type Chart { aim: Aim, last: Block, steps: List<Steps> = [] }

// The best steps from the next mark that hasn't been charted.
fn Chart.best_steps(self) -> Steps {
  var best: Steps = [[none; 3]; 3]
  for block in @aim.blocks {
    for is_flipped in [false, true] {
      laid = Laid { block, at: @aim.length - @steps.size, is_flipped }
      for gaps in 0..=@aim.gaps {
        best[laid.entry() - 1][gaps] = better(best[laid.entry() - 1][gaps], @step(laid, gaps))
      }
    }
  }

  best
}

// This is none if the side can't be finished from that block.
fn Chart.step(self, laid: Laid, gaps: Gaps) -> Step? {
  beyond = @aim.length - laid.end()
  if beyond < 0 or not is_whole(laid, @aim.length) { return none }
  is_last =
    laid.block == @last and beyond <= gaps and is_cut_through_heart(laid.mirrored(@aim.length))
  rest = if is_last { 0 } else { (try @step_after(laid, gaps)).worth }
  Step { laid, gaps, worth: @aim.worth(laid) + rest }
}

// The next block either touches this one, or follows a gap.
fn Chart.step_after(self, laid: Laid, gaps: Gaps) -> Step? {
  beyond = @aim.length - laid.end()
  touching = @steps[beyond][laid.exit() - 1][gaps]
  if gaps == 0 or beyond == 0 { return touching }
  better(touching, @steps[beyond - 1][laid.exit() - 1][gaps - 1])
}

fn Chart.run_from(self, first: Block) -> Run? {
  if not @aim.blocks.has(first) { return none }
  var best: Step? = none
  for at in 0..=@aim.gaps {
    for is_flipped in [false, true] {
      laid = Laid { block: first, at, is_flipped }
      if is_cut_through_heart(laid) { best = better(best, @step(laid, @aim.gaps - at)) }
    }
  }

  var run = Run { laid: [], worth: (try best).worth }
  while best is some(step) {
    run.laid.push(step.laid)
    best = @step_after(step.laid, step.gaps)
  }

  run
}

fn better(one: Step?, other: Step?) -> Step? {
  challenger = other else return one
  if one is some(step) and step.worth >= challenger.worth { one } else { other }
}
