// Orders a group again and again from resampled finds, on all cores.
import random
import ./axis
import ./bootstrap { Bootstrap }
import ./chance { Chance }
import ./guided { Guide, Search }
import ./precedence { Precedence }
import ./proposal { Proposal }
import ./similarity { Matrix }
import ./timeline
import ./abundance { Table }

pub type TrialCount = Int where it >= 1

pub data Resampling { count: TrialCount, seed: Int }

// The lead cluster runs the same way in every trial as in the proposal, or each range would cover
// its own mirror image. `backs_direction` says whether the relations favored that way.
pub data Trial { order: List<Size> = [], backs_direction: Bool = false }

// The memory that one trial leaves for the next.
type Scratch { table: Table = Table(), matrix: Matrix = Matrix(), search: Search = Search() }

// The style order of a new resample of one cluster.
fn Scratch.order(
  edit self,
  bootstrap: Bootstrap,
  guide: Guide?,
  edit rng: random.Rng,
) -> List<Size> {
  bootstrap.resample(edit @table, edit rng)
  if guide is some(known) and @search.order(@table, known, edit rng) is some(order) { return order }
  axis.main_axis(@table, edit @matrix, edit rng).order
}

const batch_size = 16

pub fn run(precedence: Precedence, proposed: Proposal, resampling: Resampling) -> List<Trial> {
  var bootstraps = List<Bootstrap>()
  for cluster in proposed.clusters { bootstraps.push(Bootstrap(cluster.table)) }

  var trials = List.filled(resampling.count, Trial {})
  trials.parallel_chunks(batch_size, (first, edit batch) => {
    var scratch = Scratch {}
    for at, edit trial in batch {
      rng = random.stream(resampling.seed, first + at)
      trial = run_one(precedence, proposed, bootstraps, edit scratch, rng)
    }
  })

  trials
}

fn run_one(
  precedence: Precedence,
  proposed: Proposal,
  bootstraps: [Bootstrap],
  edit scratch: Scratch,
  take rng: random.Rng,
) -> Trial {
  var chains = List<List<Size>>()
  for at, cluster in proposed.clusters {
    chains.push(
      scratch.order(bootstraps[at], cluster.guide, edit rng).map(row => cluster.members[row])
    )
  }

  if proposed.has_lead()
      and runs_against(chains[0], proposed.clusters[0].chain, proposed.order.size) {
    chains[0].reverse()
  }

  var chance = Chance.drawn(rng)
  arranged = timeline.arrange(precedence, chains, holds_first: proposed.has_lead(), edit chance)
  Trial { order: arranged.order, backs_direction: arranged.leanings is [:forward, ..] }
}

// Whether two orders of the same graves have a negative rank correlation.
fn runs_against(chain: [Size], reference: [Size], group_size: Size) -> Bool {
  var from_middle = List.filled(group_size, 0), covariance: i128 = 0
  for position, grave in reference { from_middle[grave] = 2 * position - (reference.size - 1) }
  for position, grave in chain { covariance += position * from_middle[grave] }
  covariance < 0
}

expect runs_against([4, 1, 2, 0], [0, 1, 2, 4], 5)
expect not runs_against([1, 0, 4, 2], [0, 1, 2, 4], 5)
