// The similarity matrix of a large cluster's resample (see similarity.stet).
//
// With the graves in their proposed order, nearly all of the matrix lies in a band along the
// diagonal. The band's lower half is stored in square tiles, and the rest, which comes mostly from
// stray finds, in short runs. A product waits on memory, so the entries are half-precision
// floats, which are good to three digits.
import ./weights { Weights, block_size, squad_size, squads_in_block }
import ./wide { Lanes, lanes, sum_of, sums_of, zero_lanes }

const parts = block_size / lanes

// No entry is above 1, so this moves them all well up into the range of a half-precision float.
const tile_scale = 32768.0

type Row = [F32; block_size]
type Packed = [u16; lanes]
type PackedRow = [Packed; parts]
type Tile = [PackedRow; block_size]

const zero_row: Row = [F32(0); block_size]

// A tile's row costs about as much as this many entries outside the band.
const entries_worth_a_row = 7

// For each block of columns, the first block of rows that's below the band, and for each block of
// rows, the first block of columns that's inside it. Neither list ever falls.
pub type Outline { ends: List<Size>, begins: List<Size> }

// The band that's cheapest for tables like this one.
pub fn Outline.of(weights: Weights) -> Outline {
  block_count = weights.size() / block_size
  var holders = Holders {}
  holders.refill(weights)

  // For each style, the blocks that hold it and how many times.
  counts = List.filled_by(weights.style_count(), style => {
    holders.positions[holders.starts[style]..holders.ends[style]]
      .chunks_by(position => position / block_size)
      .map(run => (Int(run[0]) / block_size, run.size))
  })

  var held = List.filled(block_count, List<(Size, Size)>())
  for style, blocks in counts {
    for at in 0..blocks.size { held[blocks[at].0].push((style, at)) }
  }

  var ends = List<Size>(), entries = List.filled(block_count, 0), end = 0
  for block in 0..block_count {
    entries.fill(0)
    for (style, at) in held[block] {
      for (other, count) in counts[style][at..] { entries[other] += count * counts[style][at].1 }
    }

    end = max(end, block + 1)
    var gain = 0
    for other in end..block_count {
      gain += entries[other] - entries_worth_a_row * block_size
      if gain > 0 { (end, gain) = (other + 1, 0) }
    }

    ends.push(end)
  }

  Outline {
    ends,
    begins: List.filled_by(block_count, row => Size(ends.partition_point(e => e <= row))),
  }
}

// The graves that have each style, block by block. Style s has those from `starts[s]` up to
// `ends[s]`.
type Holders {
  positions: List<u32> = [],
  values: List<F32> = [],
  starts: List<Size> = [],
  ends: List<Size> = [],
}

fn Holders.refill(edit self, weights: Weights) {
  @ends.clear()
  @ends.grow_to(weights.style_count(), 0)
  for step in weights.steps {
    for style in step.styles { @ends[style] += 1 }
  }

  @starts.clear()
  var total = 0
  for edit end in @ends {
    @starts.push(total)
    (end, total) = (total, total + end)
  }

  @positions.grow_to(total, 0)

  // The last style's values are read a whole vector at a time too.
  @values.grow_to(total + lanes, F32(0))
  for squad in 0..weights.squad_count() {
    for step in weights.squad(squad) {
      for lane in 0..squad_size {
        edit end = @ends[step.styles[lane]]
        @positions[end] = u32(squad * squad_size + lane)
        @values[end] = step.values[lane]
        end += Int(step.values[lane] > 0.0)
      }
    }
  }
}

// A style's entries outside the band, which are in the corners of the square that its holders make.
// It has the runs up to `runs_end` that no earlier style has.
type Corners { style: Size, runs_end: Size }

// The entries that one style gives the grave at `position`. They're in whole vectors of that
// style's holders, from number `first` up to `end`.
type Run { position: u32, first: u32, end: u32 }

pub type Band {
  // Each block of columns has its tiles together, from the diagonal down.
  tiles: List<Tile> = [],
  corners: List<Corners> = [],
  runs: List<Run> = [],
  run_entries: List<Packed> = [],
  holders: Holders = Holders {},
  most_holders: Size = 0,
}

pub fn Band.new() -> Band { Band {} }

// Replaces the matrix with that of `weights`, in the memory that it already has.
pub fn Band.rebuild(edit self, weights: Weights, outline: Outline) {
  require weights.size() == outline.ends.size * block_size

  @holders.refill(weights)
  @corners.clear()
  @runs.clear()
  @run_entries.clear()
  @add_corners(outline)

  var tile_count = 0
  for block, end in outline.ends { tile_count += end - block }
  if @tiles.size != tile_count {
    @tiles = List.filled(tile_count, [[[u16(0); lanes]; parts]; block_size])
  }

  fill_tiles(weights, outline, edit @tiles)
}

// A style's outermost holders have most of its entries outside the band. So taking holders from
// each end in turn makes the runs few and long.
simd fn Band.add_corners(edit self, outline: Outline) {
  for style, start in @holders.starts {
    positions = @holders.positions[start..@holders.ends[style]]
    values = @holders.values[start..]
    var low = 0, high = positions.size
    while low < high {
      below_band = outline.ends[positions[low] / block_size] * block_size
      if positions[high - 1] < below_band { break }
      near = positions[low..high].partition_point(row => row < below_band)
      @runs.push(add_run(positions[low], values, low, low + near, high, edit @run_entries))
      low += 1

      high -= 1
      inside_band = outline.begins[positions[high] / block_size] * block_size
      far = positions[low..high].partition_point(column => column < inside_band)
      if far > 0 {
        @runs.push(add_run(positions[high], values, high, low, low + far, edit @run_entries))
      }
    }

    if low > 0 {
      @corners.push(Corners { style, runs_end: @runs.size })
      @most_holders = max(@most_holders, positions.size)
    }
  }
}

// Adds the entries between one of a style's holders and those from `first` up to `end`.
inline fn add_run(
  position: u32,
  values: [F32],
  holder: Int,
  first: Int,
  end: Int,
  edit entries: List<Packed>,
) -> Run {
  run = Run { position, first: u32(first / lanes), end: u32(end.ceil_div(lanes)) }
  own = values[holder] * tile_scale
  for number in run.first..run.end {
    others = values.chunk(number, lanes)
    (from, to) = (F32(first - Int(number) * lanes), F32(end - Int(number) * lanes))
    var products = zero_lanes, packed = [u16(0); lanes]
    for k in 0..lanes {
      products[k] = if (from <= F32(k)) & (F32(k) < to) { own * others[k] } else { 0.0 }
    }

    for k in 0..lanes { packed[k] = products[k].half_bits() }
    entries.push(packed)
  }

  run
}

fn fill_tiles(weights: Weights, outline: Outline, edit tiles: [Tile]) {
  // For each style, its weight in each grave of the current block of columns.
  var panel: List<Row> = List.filled(weights.style_count(), zero_row), at = 0
  for block, end in outline.ends {
    for squad in 0..squads_in_block {
      for step in weights.squad(block * squads_in_block + squad) {
        for lane in 0..squad_size {
          panel[step.styles[lane]][squad * squad_size + lane] += step.values[lane] * tile_scale
        }
      }
    }

    fill_strip(weights, block, panel, edit tiles[at..at + end - block])
    at += end - block

    for squad in 0..squads_in_block {
      for step in weights.squad(block * squads_in_block + squad) {
        for lane in 0..squad_size { panel[step.styles[lane]][squad * squad_size + lane] = 0.0 }
      }
    }
  }
}

simd fn fill_strip(weights: Weights, block: Int, panel: [Row], edit tiles: [Tile]) {
  for depth, edit tile in tiles { fill_tile(weights, block + depth, panel, edit tile) }
}

inline fn fill_tile(weights: Weights, block: Int, panel: [Row], edit tile: Tile) {
  for squad in 0..squads_in_block {
    var sums = [zero_row; squad_size]
    for step in weights.squad(block * squads_in_block + squad) {
      for lane in 0..squad_size {
        others = panel[step.styles[lane]]
        value = step.values[lane]
        for k in 0..block_size { sums[lane][k] = others[k].mul_add(value, sums[lane][k]) }
      }
    }

    for lane in 0..squad_size {
      for part in 0..parts {
        for k in 0..lanes {
          tile[squad * squad_size + lane][part][k] = sums[lane][part * lanes + k].half_bits()
        }
      }
    }
  }
}

// The product of the matrix and a vector. `outline` is the one that the matrix was built with.
pub fn Band.multiply(self, outline: Outline, vector: [F32], edit product: [F32]) {
  require vector.size == outline.ends.size * block_size, product.size == vector.size

  multiply_tiles(@tiles, outline, vector, edit product)
  @add_corner_products(vector, edit product)
}

fn Band.add_corner_products(self, vector: [F32], edit product: [F32]) {
  // A style's holders are copied out to be side by side, so that its runs are vector code.
  size = @most_holders.round_up(lanes)
  var factors = List.filled(size, F32(0)), sums = List.filled(size, F32(0)), runs_done = 0, at = 0
  for corners in @corners {
    positions = @holders.positions[@holders.starts[corners.style]..@holders.ends[corners.style]]
    edit gathered = factors[..positions.size]
    for i, position in positions { gathered[i] = vector[position] }

    runs = @runs[runs_done..corners.runs_end]
    runs_done = corners.runs_end
    at += multiply_runs(runs, @run_entries[at..], factors, edit sums, vector, edit product)

    edit found = sums[..positions.size]
    for i, position in positions { product[position] += found[i] }
    found.fill(0.0)
  }
}

// Returns how many vectors of `entries` the runs took.
simd fn multiply_runs(
  runs: [Run],
  entries: [Packed],
  factors: [F32],
  edit sums: [F32],
  vector: [F32],
  edit product: [F32],
) -> Size {
  require factors.size == sums.size, vector.size == product.size

  var at: Size = 0
  for run in runs {
    own = vector[run.position] / tile_scale
    var across = zero_lanes
    for number in run.first..run.end {
      others = factors.chunk(number, lanes)
      edit down = sums.chunk(number, lanes)
      packed = entries[at]
      var unpacked = zero_lanes
      for k in 0..lanes { unpacked[k] = F32.from_half_bits(packed[k]) }
      for k in 0..lanes { across[k] = unpacked[k].mul_add(others[k], across[k]) }
      for k in 0..lanes { down[k] = unpacked[k].mul_add(own, down[k]) }
      at += 1
    }

    product[run.position] += sum_of(across) / tile_scale
  }

  at
}

// Each entry is used twice: down its column, and across its row for its mirror image. The sums
// across stay in lanes until their row is finished, so the hot loop never adds one lane to another.
simd fn multiply_tiles(tiles: [Tile], outline: Outline, vector: [F32], edit product: [F32]) {
  var depth = 0
  for block, end in outline.ends { depth = max(depth, end - block) }

  // The blocks of rows that are under way take turns with these, so that they stay in the cache.
  var across = List.filled(depth, [[F32(0); lanes]; block_size]), at = 0
  for block, end in outline.ends {
    own = vector.chunk(block, block_size)
    var column_factors = zero_row, down = zero_row, slot = block % depth
    for k in 0..block_size { column_factors[k] = own[k] }

    // The tile on the diagonal is stored whole, so it has no mirror image. Its rows' sums across
    // are taken before it adds to them.
    edit finished = product.chunk(block, block_size)
    for part in 0..parts {
      var rows = [zero_lanes; lanes]
      for row in 0..lanes { rows[row] = across[slot][part * lanes + row] }
      sums = sums_of(rows)
      for k in 0..lanes { finished[part * lanes + k] = sums[k] }
    }

    diagonal = slot
    for below in block..end {
      factors = vector.chunk(below, block_size)
      upcoming = tiles[min(at + 2, tiles.size - 1)]
      multiply_tile(tiles[at], upcoming, factors, column_factors, edit down, edit across[slot])
      at += 1
      slot = if slot + 1 == depth { 0 } else { slot + 1 }
    }

    across[diagonal].fill(zero_lanes)
    for k in 0..block_size { finished[k] = (finished[k] + down[k]) / tile_scale }
  }
}

inline fn multiply_tile(
  tile: Tile,
  upcoming: Tile,
  row_factors: [F32],
  column_factors: Row,
  edit down: Row,
  edit across: [Lanes; block_size],
) {
  require row_factors.size == block_size

  for row in 0..block_size {
    upcoming[row][0].prefetch(0)
    factor = row_factors[row]
    var sums = across[row]
    for part in 0..parts {
      var entries = [F32(0); lanes]
      for k in 0..lanes { entries[k] = F32.from_half_bits(tile[row][part][k]) }
      for k in 0..lanes {
        column = part * lanes + k
        down[column] = entries[k].mul_add(factor, down[column])
        sums[k] = entries[k].mul_add(column_factors[column], sums[k])
      }
    }

    across[row] = sums
  }
}
