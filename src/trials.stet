// Orders a group again and again from resampled finds, on all cores.
import parallel
import random
import ./abundance { Table }
import ./axis
import ./bootstrap { Bootstrap }
import ./chance { Chance }
import ./guided { Guide, Search }
import ./precedence { Precedence }
import ./proposal { Cluster, Proposal }
import ./ranking
import ./similarity { Matrix }
import ./tally { Tally }
import ./timeline
import ./trend
import ./twins { Twins }

pub const most_trials = 100_000

pub type TrialCount = Int where 1 <= it <= most_trials

// `cores` is how many trials may be under way at once, which has no effect on the outcome.
pub data Resampling { count: TrialCount, seed: Int, cores: Int where it >= 1 = 1 }

// `backing` is how many of the trials have relations that favor the lead cluster's direction.
// `following` is, for each cluster, how many of them find the same trend as the proposal.
pub data Outcome { tally: Tally, backing: Size, following: List<Size> }

// `positions` says where each of the shown graves went, among those graves.
//
// The lead cluster runs the same way in every trial as in the proposal, or each range would cover
// its own mirror image. `backs_direction` says whether the relations favored that way.
type Trial { positions: List<u32>, backs_direction: Bool, follows: List<Bool> }

// The memory that one trial leaves for the next.
type Scratch {
  table: Table = Table(),
  matrix: Matrix = Matrix(),
  search: Search = Search(),

  // How many more of its guided searches have succeeded than failed.
  guide_record: Int = 0,
}

// The main axis of a new resample of one cluster.
fn Scratch.scores(
  edit self,
  bootstrap: Bootstrap,
  guide: read Guide?,
  edit rng: random.Rng,
) -> List<F64> {
  bootstrap.resample(edit @table, edit rng)
  if guide is some(known) and not guided.has_many_ties(@table) {
    found = @search.scores(@table, known, edit rng)
    @guide_record += if found is none { -1 } else { 1 }
    if take found is some(scores) { return scores }
  }

  axis.main_axis(@table, edit @matrix, edit rng).scores
}

// What all of a group's trials share.
type Setup {
  precedence: read Precedence,
  proposed: read Proposal,
  bootstraps: List<Bootstrap>,
  twins: Twins,
  traders: List<Traders>,  // for each cluster

  // For each of the group's graves, its proposed position, or `shown_count` if it's unplaced.
  places: List<u32>,
  shown_count: Size,
  tries_guides: Bool = true,
}

// The trials that are done and still to do. A core takes a spare Scratch along with its trials.
type Agenda { outcome: Outcome, handed_out: Size = 0, spares: List<Scratch> = [] }
type Job { first: Size, end: Size, scratch: Scratch }
type Finished { trials: List<Trial>, scratch: Scratch }

// A job has enough trials to be worth handing out, and few enough for the cores to end together.
const graves_in_job = 2048
const most_trials_in_job = 16

// Guides are given up if they mostly fail in this many trials. It's always the same ones, so that
// timing can't change a report.
const pilot_trials = 8

// `shown` is the proposed order, less any graves that are unplaced. `tail` is how many trials the
// tally's bounds are to leave out at each end.
pub fn run(
  precedence: Precedence,
  proposed: Proposal,
  shown: [Size],
  tail: Int,
  resampling: Resampling,
) -> Outcome {
  var bootstraps = List<Bootstrap>()
  for cluster in proposed.clusters { bootstraps.push(Bootstrap(cluster.table)) }

  var places = List.filled(proposed.order.size, u32(shown.size))
  for position, member in shown { places[member] = u32(position) }
  twins = proposal.twins_in(proposed.order.size, proposed.clusters)
  is_related = twins.related_to_others(precedence)
  var setup = Setup {
    precedence,
    proposed,
    bootstraps,
    twins,
    traders: proposed.clusters.map(cluster => Traders.of(cluster, is_related)),
    places,
    shown_count: shown.size,
  }

  following: List<Size> = List.filled(proposed.clusters.size, 0)
  var agenda = Agenda { outcome: Outcome { tally: Tally(shown.size, tail), backing: 0, following } }
  if proposed.clusters.any(cluster => cluster.guide is not none) {
    agenda = setup.run_until(min(pilot_trials, resampling.count), resampling, agenda)
    setup.tries_guides = agenda.spares.sum(scratch => scratch.guide_record) >= 0
  }

  setup.run_until(resampling.count, resampling, agenda).outcome
}

fn Setup.run_until(self, end: Size, resampling: Resampling, take start: Agenda) -> Agenda {
  job_size = (graves_in_job / @places.size).clamp(1, most_trials_in_job)
  parallel.work_through(
    start,
    at_once: resampling.cores,
    next: (edit agenda) => agenda.next_job(job_size, end),
    run: (take job) => @run(job, resampling.seed),
    finish: (edit agenda, take finished) => agenda.add(finished),
  )
}

fn Agenda.next_job(edit self, job_size: Size, trial_count: Size) -> Job? {
  first = @handed_out
  if first == trial_count { return none }
  @handed_out = min(first + job_size, trial_count)
  Job { first, end: @handed_out, scratch: @spares.pop() else Scratch {} }
}

fn Agenda.add(edit self, take finished: Finished) {
  for trial in finished.trials {
    @outcome.tally.add(trial.positions)
    @outcome.backing += Int(trial.backs_direction)
    for cluster, follows in trial.follows { @outcome.following[cluster] += Int(follows) }
  }

  @spares.push(take finished.scratch)
}

fn Setup.run(self, take job: Job, seed: Int) -> Finished {
  var trials = List<Trial>()
  for number in job.first..job.end {
    trials.push(@run_one(edit job.scratch, random.stream(seed, number)))
  }

  Finished { trials, scratch: take job.scratch }
}

fn Setup.run_one(self, edit scratch: Scratch, take rng: random.Rng) -> Trial {
  has_lead = @proposed.has_lead()
  var chains = List<List<Size>>(), follows = List<Bool>()
  for at, cluster in @proposed.clusters {
    guide: read Guide? = if @tries_guides { cluster.guide } else { none }
    scores = scratch.scores(@bootstraps[at], guide, edit rng)
    correlation = cluster.trend.correlation(scores)
    follows.push(trend.is_followed(correlation))

    var chain = ranking.by_score(scores)
    if has_lead and at == 0 and correlation < 0.0 { chain.reverse() }
    members = @traders[at].shuffled(cluster.members, edit rng)
    for edit grave in chain { grave = members[grave] }
    chains.push(chain)
  }

  var chance = Chance.drawn(rng)
  arranged = timeline.arrange(@precedence, chains, @twins, holds_first: has_lead, edit chance)

  // The unplaced graves all write to one spare item.
  var positions = List.filled(@shown_count + 1, u32(0)), position: u32 = 0
  for member in arranged.order {
    positions[@places[member]] = position
    position += u32(@places[member] < @shown_count)
  }

  positions.truncate(@shown_count)
  Trial { positions, backs_direction: arranged.leanings is [:forward, ..], follows }
}

// Resamples tend to put a poor grave on one side of a rich one with the same mix, so relations that
// put a third between them would seem to give a direction. Such graves are *traders*, and change
// places at random. Each set has a cluster's rows for one mix.
type Traders { sets: List<List<Size>> }

// Unlike twins, traders may be a cluster's only mix, and each has to be in a relation. `is_related`
// leaves out the relations between twins, so that adding one changes no draw.
fn Traders.of(cluster: Cluster, is_related: [Bool]) -> Traders {
  rows = List
    .filled_by(cluster.members.size, row => Size(row))
    .filter(row => is_related[cluster.members[row]])
  Traders { sets: rows.group_by(row => cluster.mix_of[row]).values().filter(set => set.size > 1) }
}

// The grave that takes each row's place in one resample.
fn Traders.shuffled(self, members: [Size], edit rng: random.Rng) -> List<Size> {
  var shuffled = copy members
  for rows in @sets {
    var graves = rows.map(row => members[row])
    rng.shuffle(edit graves)
    for at, row in rows { shuffled[row] = graves[at] }
  }

  shuffled
}
