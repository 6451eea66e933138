// Decides all that a report lists as "Barely supported", and in what order. report.stet has the
// words.
import ./directions { Direction }
import ./gaps { Gap }
import ./lineups { Lineup }
import ./phases { Phasing }
import ./spans { Span }
import ./survey { Grave }
import ./thin_links
import ./trials { Outcome }

pub data Doubt { kind: Kind, span: Span }

pub type Kind =
  | few_trials             // There were so few that chance could account for the figures.
  | weak_direction         // Relations often favor the other way round.
  | close_graves           // Only relations between close graves give the direction.
  | other_trend            // A cluster's resamples often find some other trend.
  | rival_branch           // A cluster has a branch that's just like one of its offshoots.
  | weak_gaps              // These neighbors could easily change places.
  | thin_link              // No more than one find ties the graves above to those below.
  | few_firm(phase: Size)  // Few of this phase's graves are firmly in it.
  | offshoot(tie: Int)     // Only this many finds tie these graves to the rest of their cluster.
  | opposed_relation       // The styles have the span's first and last graves the other way round.

// The order that the kinds are listed in.
table rank(kind: Kind) -> Int {
  :few_trials       => 1
  :weak_direction   => 2
  :close_graves     => 3
  :other_trend      => 4
  :rival_branch     => 5
  :weak_gaps        => 6
  :thin_link        => 7
  :few_firm(_)      => 8
  :offshoot(_)      => 9
  :opposed_relation => 10
}

// Whether the resamples' ranges can't be trusted in the span, so that its graves could be in any of
// its phases.
pub fn Doubt.widens_phases(self) -> Bool { @kind is :few_trials | :other_trend | :rival_branch }

// A sequence's doubts, and those about its phases, as they're listed. Phases depend on the others,
// so theirs can only be added now. The sort leaves those of one kind in the order they were found.
pub fn listed(found: [Doubt], phasing: Phasing) -> List<Doubt> {
  (found + about_phases(phasing)).sorted_by(doubt => rank(doubt.kind))
}

// All of a sequence's doubts but those about phases. `shown` has the grave at each position.
pub fn of(
  lineup: Lineup,
  shown: [Grave],
  weighed: [Gap],
  direction: Direction,
  tried: Outcome,
) -> List<Doubt> {
  var found = about_figures(weighed, direction, tried.tally.trial_count)
  if direction is :backed(_) and directions.relates_only_close_graves(lineup) {
    found.push(Doubt { kind: :close_graves, span: Span.whole(shown.size) })
  }

  found.append(about_clusters(lineup, shown, weighed, tried))
  found.append(about_offshoots(lineup))
  found.append(about_relations(lineup))
  found
}

// The doubts that can be read from a sequence's percentages.
pub fn about_figures(weighed: [Gap], direction: Direction, trial_count: Size) -> List<Doubt> {
  var found = List<Doubt>()
  whole = Span.whole(weighed.size + 1)
  if trial_count < gaps.fewest_trials and not gaps.are_all_known(weighed, whole) {
    found.push(Doubt { kind: :few_trials, span: whole })
  }

  if direction is :backed(percent) and percent < gaps.firm_percent {
    found.push(Doubt { kind: :weak_direction, span: whole })
  }

  var first = 0
  for run in weighed.chunks_by(gap => gap.is_weak()) {
    last = first + run.size
    if run[0].is_weak() {
      found.push(Doubt { kind: :weak_gaps, span: Span { first, last } })
    }

    first = last
  }

  found
}

// The doubts about each cluster's style order. There are none if relations order all of it.
fn about_clusters(lineup: Lineup, shown: [Grave], weighed: [Gap], tried: Outcome) -> List<Doubt> {
  var found = List<Doubt>()
  for cluster, positions in lineup.styled {
    [first, .., last] = positions else continue
    span = Span { first, last }
    if gaps.are_all_known(weighed, span) { continue }

    // A resample that finds another trend is still turned to agree with the proposal as best it
    // can, so such a cluster's percentages run too high.
    if tried.following[cluster] * 100 / tried.tally.trial_count < gaps.firm_percent {
      found.push(Doubt { kind: :other_trend, span })
    }

    if lineup.proposed.clusters[cluster].has_rival {
      found.push(Doubt { kind: :rival_branch, span })
    }

    for thin in thin_links.thin_spans(shown, weighed, positions) {
      found.push(Doubt { kind: :thin_link, span: thin })
    }
  }

  found
}

// One for each offshoot that has a grave in the lineup, from the top down.
fn about_offshoots(lineup: Lineup) -> List<Doubt> {
  var found = Map<Size, Doubt>()
  for at in 0..lineup.order.size {
    number = lineup.offshoot_at(at) else continue
    kind = Kind.offshoot(lineup.proposed.offshoots[number].tie)
    found.get_or_insert(number, Doubt { kind, span: Span { first: at, last: at } }).span.last = at
  }

  found.values()
}

// One for each relation that its cluster's styles have the other way round, from the top down. A
// relation that's stated twice is only listed once.
fn about_relations(lineup: Lineup) -> List<Doubt> {
  Lineup { precedence, proposed, mix_of, position_of, .. } = lineup
  var place_of: List<(Size, Size)?> = List.filled(proposed.order.size, none)
  for number, cluster in proposed.clusters {
    if not cluster.has_trend { continue }
    for place, member in cluster.chain { place_of[member] = (number, place) }
  }

  var spans = List<Span>()
  for (earlier, later) in precedence.pairs {
    (some(first), some(last)) = (position_of[earlier], position_of[later]) else continue
    (some((cluster, place)), some((later_cluster, later_place))) =
      (place_of[earlier], place_of[later]) else continue
    if cluster == later_cluster and later_place < place and mix_of[earlier] != mix_of[later] {
      spans.push(Span { first, last })
    }
  }

  spans.sort_by(span => (span.first, span.last))
  spans.dedup()
  spans.map(span => Doubt { kind: :opposed_relation, span })
}

fn about_phases(phasing: Phasing) -> List<Doubt> {
  :divided(division) = phasing else return []
  var found = List<Doubt>()
  for number, phase in division.phases {
    if phase.has_few_firm() {
      found.push(Doubt { kind: :few_firm(number), span: phase.span })
    }
  }

  found
}
