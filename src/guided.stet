// Extracts the main ordering from a large cluster's resample, in far fewer products than axis.stet
// needs. It uses what the recorded finds have shown: which graves are neighbors, so that the matrix
// is a band, roughly where the axis lies, and which weaker axes are hard to tell from it.
//
// The method is conjugate gradients on the Rayleigh quotient, with those weaker axes as its
// preconditioner. Since the band's entries are rounded, an answer only stands once its exact
// residual is within the tolerance of axis.stet.
import math
import random
import ./abundance { Table }
import ./axis { Axis, add_scaled }
import ./band { Band, Outline }
import ./tridiagonal { normalize }
import ./weights { Weights, block_size, squad_size }
import ./wide { lanes, sums_of, zero_lanes }

// The main axis and the next strongest, one in each lane.
const axis_count = lanes

type Axes = [F32; axis_count]

// A smaller cluster's dense matrix is as quick.
pub const fewest_graves = 96

pub type Guide {
  graves: List<Size>,  // the grave at each position
  outline: Outline,
  style_scores: List<Axes>,
  strengths: List<F64>,  // each axis's eigenvalue, strongest first
  most_products: Size,   // what the recorded finds took, with no guide
}

// The tolerance has to pin the axis down to this part of its length. Otherwise a search stops near
// where it started, and one that starts at the proposal would make that look firm.
const most_play = 2e-4

// `found` is the main axis of `recorded`. A small cluster gets no guide, nor does one whose axis
// barely stands out from the next.
pub fn Guide.of(recorded: Table, found: Axis) -> Guide? {
  if recorded.grave_count() < fewest_graves or not found.has_trend { return none }

  // Order within a block makes no difference to the band, so graves of a size share a squad.
  var graves = found.order(), weights = Weights()
  for first in 0..graves.size by block_size {
    graves[first..min(first + block_size, graves.size)].sort_by(grave => recorded.row(grave).size)
  }

  weights.refill(recorded, graves)
  var style_scores: List<Axes> = List.filled(recorded.style_count, [F32(0); axis_count])
  var strengths = List<F64>()
  for rank in 0..min(axis_count, found.basis.size) {
    estimate = found.estimate(rank)

    // An axis this weak is already easy to tell from the main one.
    if rank > 0 and estimate.value < strengths[0] / 8.0 { break }
    strengths.push(estimate.value)
    var vector = graves.map(grave => estimate.vector[grave])
    vector.grow_to(weights.size(), 0.0)
    for style, sum in weights.style_sums(vector) {
      style_scores[style][rank] = F32(sum / weights.abundance[style])
    }
  }

  gap = strengths[0] - (strengths.get(1) else 0.0)
  if axis.tolerance(strengths[0]) > most_play * gap { return none }

  outline = Outline.of(weights)
  Guide { graves, outline, style_scores, strengths, most_products: found.basis.size }
}

// The memory for a search, which the next one reuses.
pub type Search {
  weights: Weights = Weights(),
  band: Band = Band(),

  // A first guess at each axis: every grave goes where the recorded finds put its styles.
  guesses: List<Axes> = [],
}

pub fn Search.new() -> Search { Search {} }

// The scores that `axis.main_axis` gives, apart from rounding, and with the same draws from `rng`.
// If the guide turns out to be no help, it's none, and nothing is drawn.
pub fn Search.scores(edit self, table: Table, guide: Guide, edit rng: random.Rng) -> List<F64>? {
  require table.grave_count() == guide.graves.size

  @weights.refill(table, guide.graves)
  @band.rebuild(@weights, guide.outline)
  squares = guess_axes(@weights, guide.style_scores, edit @guesses)
  vector = try @eigenvector(guide, squares)

  var scores = List.filled(guide.graves.size, 0.0), totals = List.filled(guide.graves.size, 0.0)
  for position, grave in guide.graves {
    richness = @weights.richness[position]
    scores[grave] = vector[position] / richness
    totals[grave] = richness * vector[position]
  }

  // The plain search's axis points the same way as its random start.
  var agreement = 0.0
  for total in totals { agreement += total * (rng.float() - 0.5) }
  if agreement < 0.0 {
    for edit score in scores { score = -score }
  }

  scores
}

// Only rounding orders graves that tie. Where that's more than one grave in this many, rounding in
// another way would show in the report, so it's left to the plain search.
const graves_per_tie = 256

pub fn has_many_ties(table: Table) -> Bool {
  tied_count(table) * graves_per_tie > table.grave_count()
}

// How many graves tie with another, because they both have just the same one style.
fn tied_count(table: Table) -> Int {
  var counts = List.filled(table.style_count, 0)
  for grave in 0..table.grave_count() {
    // Such a grave has at most two cells: its recorded one, and its extra object.
    row = table.row(grave)
    counts[row[0].style] += Int((row.size <= 2) & (row[0].style == row[row.size - 1].style))
  }

  counts.sum(count => if count > 1 { count } else { 0 })
}

// Returns the square of each guess's length.
simd fn guess_axes(weights: Weights, style_scores: [Axes], edit guesses: List<Axes>) -> Axes {
  var scaled = copy style_scores
  for style, edit scores in scaled {
    abundance = F32(weights.abundance[style])
    for k in 0..axis_count { scores[k] *= abundance }
  }

  guesses.clear()
  var squares = [F32(0); axis_count]
  for squad in 0..weights.squad_count() {
    var sums = [[F32(0); axis_count]; squad_size]
    for step in weights.squad(squad) {
      for lane in 0..squad_size {
        scores = scaled[step.styles[lane]]
        value = step.values[lane]
        for k in 0..axis_count { sums[lane][k] = scores[k].mul_add(value, sums[lane][k]) }
      }
    }

    for lane in 0..squad_size {
      for k in 0..axis_count {
        squares[k] = sums[lane][k].mul_add(sums[lane][k], squares[k])
      }

      guesses.push(sums[lane])
    }
  }

  squares
}

// An estimate of an eigenpair. `vector` has length 1, and the matrix takes it to
// `value * vector + residual`.
type Estimate { vector: List<F64>, value: F64 = 0.0, residual: List<F64> }

// Near the end, a correction shrinks the residual about this many times with no product to steer
// it.
const last_gain = 8.0

// Rounding in the band keeps one round of products from shrinking the residual much more than this.
const round_gain = 1e4
const most_rounds = 6

fn Search.eigenvector(self, guide: Guide, squares: Axes) -> List<F64>? {
  var first = copy @weights.richness
  _ = normalize(edit first)
  var estimate = Estimate {
    vector: @guesses.map(axes => F64(axes[0])),
    residual: List.filled(first.size, 0.0),
  }

  var error = estimate.measure(@weights, first), products = 0
  corrector = Corrector.of(guide.strengths, estimate.value, @guesses, squares, first)
  for round in 0..most_rounds {
    // If the last correction has fallen short twice, it isn't counted on again.
    tolerance = axis.tolerance(estimate.value)
    goal = max(if round < 2 { tolerance * last_gain } else { tolerance / 2.0 }, error / round_gain)
    products += @descend(guide, corrector, goal, guide.most_products - products, edit estimate)
    add_scaled_in_vectors(edit estimate.vector, corrector.correction(estimate.residual), 1.0)

    error = estimate.measure(@weights, first)
    if error <= axis.tolerance(estimate.value) { return estimate.vector }
    if products == guide.most_products { break }
  }

  none
}

// Takes all of the first eigenvector out of the estimate, and returns its exact residual's length.
simd fn Estimate.measure(edit self, weights: Weights, first: [F64]) -> F64 {
  add_scaled(edit @vector, first, -math.dot(@vector, first))
  _ = normalize(edit @vector)
  weights.exact_product(@vector, edit @residual)
  @value = math.dot(@vector, @residual)
  add_scaled(edit @residual, @vector, -@value)
  add_scaled(edit @residual, first, -math.dot(@residual, first))
  math.dot(@residual, @residual).sqrt()
}

// Improves the estimate until its residual seems to be down to `goal`, or the products run out.
// Returns how many it took.
simd fn Search.descend(
  self,
  guide: Guide,
  corrector: Corrector,
  goal: F64,
  most_products: Int,
  edit estimate: Estimate,
) -> Int {
  size = estimate.vector.size
  var direction = List.filled(size, 0.0), product = List.filled(size, F32(0))
  var factors = List.filled(size, F32(0)), last_slope = 1.0
  for done in 0..most_products {
    if not (math.dot(estimate.residual, estimate.residual) > goal * goal) { return done }

    correction = corrector.correction(estimate.residual)
    slope = math.dot(correction, estimate.residual)
    kept = slope / last_slope
    last_slope = slope
    for i in 0..size { direction[i] = direction[i].mul_add(kept, correction[i]) }
    add_scaled(edit direction, estimate.vector, -math.dot(direction, estimate.vector))

    scale = 1.0 / math.dot(direction, direction).sqrt()
    for i in 0..size { factors[i] = F32(direction[i] * scale) }
    @band.multiply(guide.outline, factors, edit product)
    estimate.turn_toward(factors.map(x => F64(x)), product.map(x => F64(x)))
  }

  most_products
}

// Moves to the best vector in the plane of this one and `direction`, which is at right angles to it
// and has length 1. The matrix takes `direction` to `product`.
inline fn Estimate.turn_toward(edit self, direction: [F64], product: [F64]) {
  require direction.size == @vector.size, product.size == @vector.size
  require @residual.size == @vector.size

  coupling = math.dot(direction, @residual)
  other_value = math.dot(direction, product)
  angle = (2.0 * coupling).atan2(@value - other_value) / 2.0
  (cos, sin) = (angle.cos(), angle.sin())
  before = @value
  for i in 0..direction.size {
    @residual[i] = cos * before.mul_add(@vector[i], @residual[i]) + sin * product[i]
    @vector[i] = cos * @vector[i] + sin * direction[i]
  }

  @value = cos * cos * before + 2.0 * cos * sin * coupling + sin * sin * other_value
  add_scaled(edit @residual, @vector, -@value)
}

// Guesses what a vector is off by, from its residual. An error along another axis leaves a residual
// that's as small as the gap between their eigenvalues, so each such part is scaled back up.
type Corrector { guesses: [Axes], boosts: Axes, scale: F64, first: [F64] }

fn Corrector.of(
  strengths: [F64],
  value: F64,
  guesses: [Axes],
  squares: Axes,
  first: [F64],
) -> Corrector {
  // The eigenvalues that have no guess lie between 0 and the last that has one.
  rest = min(strengths[strengths.size - 1], value) / 2.5
  scale = 1.0 / (value - rest)

  // A resample's gaps differ from the recorded ones, so a tiny gap isn't to be relied on.
  stretch = (1.0 - value) / (1.0 - strengths[0])
  least_gap = min(1.0 - value, value) / 20.0
  var boosts = [F32(0); axis_count]
  for rank in 1..strengths.size {
    gap = max((strengths[0] - strengths[rank]) * stretch, least_gap)
    boosts[rank] = F32(max(1.0 / gap - scale, 0.0)) / squares[rank]
  }

  Corrector { guesses, boosts, scale, first }
}

simd fn Corrector.correction(self, residual: [F64]) -> List<F64> {
  require residual.size == @guesses.size

  var sums = [[F32(0); axis_count]; squad_size]
  for squad in 0..residual.size / squad_size {
    guesses = @guesses.chunk(squad, squad_size)
    own = residual.chunk(squad, squad_size)
    for lane in 0..squad_size {
      factor = F32(own[lane])
      for k in 0..axis_count {
        sums[lane][k] = guesses[lane][k].mul_add(factor, sums[lane][k])
      }
    }
  }

  var amounts = [F32(0); axis_count]
  for lane in 0..squad_size {
    for k in 0..axis_count { amounts[k] = sums[lane][k].mul_add(@boosts[k], amounts[k]) }
  }

  var correction = List.filled(residual.size, 0.0)
  for first in 0..residual.size by lanes {
    guesses = @guesses[first..first + lanes]
    own = residual[first..first + lanes]
    edit part = correction[first..first + lanes]
    var terms = [zero_lanes; lanes]
    for i in 0..lanes {
      for k in 0..lanes { terms[i][k] = guesses[i][k] * amounts[k] }
    }

    along = sums_of(terms)
    for k in 0..lanes { part[k] = own[k].mul_add(@scale, F64(along[k])) }
  }

  add_scaled(edit correction, @first, -math.dot(correction, @first))
  correction
}

// `add_scaled` is inlined, so it only gets vector and fused instructions inside a `simd fn`. This
// is one, for a caller that isn't.
simd fn add_scaled_in_vectors(edit total: [F64], vector: [F64], factor: F64) {
  add_scaled(edit total, vector, factor)
}
