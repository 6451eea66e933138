// The similarity matrix of a large cluster's resample (see similarity.stet).
//
// With the graves in their proposed order, nearly all of the matrix lies in a band along the
// diagonal. The band's lower half is stored in square tiles, and the rest, which comes mostly from
// stray finds, in runs of single entries. A product waits on memory, so a tile's entries are
// half-precision floats, which are good to three digits.
import ./wide { Lanes, lanes, sums_of, zero_lanes }
import ./weights { Weights, block_size, squad_size, squads_in_block }

const parts = block_size / lanes

// No entry is above 1, so this moves them all well up into the range of a half-precision float.
const tile_scale = 32768.0

type Row = [F32; block_size]
type PackedRow = [[u16; lanes]; parts]
type Tile = [PackedRow; block_size]

const zero_row: Row = [F32(0); block_size]

// A tile's row costs about as much as this many single entries.
const entries_worth_a_row = 3

// For each block of columns, the first block of rows that's below the band. They never fall.
pub type Outline { ends: List<Size> }

// The band that's cheapest for tables like this one.
pub fn Outline.of(weights: Weights) -> Outline {
  block_count = weights.size() / block_size
  var holders = Holders {}
  holders.refill(weights)

  // For each style, the blocks that hold it and how many times.
  counts = List.filled_by(weights.style_count(), style => {
    holders.positions[holders.starts[style]..holders.ends[style]]
      .chunks_by(position => position / block_size)
      .map(run => (Int(run[0]) / block_size, run.size))
  })

  var held = List.filled(block_count, List<(Size, Size)>())
  for style, blocks in counts {
    for at in 0..blocks.size { held[blocks[at].0].push((style, at)) }
  }

  var ends = List<Size>(), entries = List.filled(block_count, 0), end = 0
  for block in 0..block_count {
    entries.fill(0)
    for (style, at) in held[block] {
      for (other, count) in counts[style][at..] { entries[other] += count * counts[style][at].1 }
    }

    end = max(end, block + 1)
    var gain = 0
    for other in end..block_count {
      gain += entries[other] - entries_worth_a_row * block_size
      if gain > 0 { (end, gain) = (other + 1, 0) }
    }

    ends.push(end)
  }

  Outline { ends }
}

// Whether the entry in this column, and in this row below it, is outside the band.
fn Outline.leaves_out(self, column: u32, row: u32) -> Bool {
  row / block_size >= @ends[column / block_size]
}

// The graves that have each style, block by block. Style s has those from `starts[s]` up to
// `ends[s]`.
type Holders {
  positions: List<u32> = [],
  values: List<F32> = [],
  starts: List<Size> = [],
  ends: List<Size> = [],
}

fn Holders.refill(edit self, weights: Weights) {
  @ends.clear()
  @ends.grow_to(weights.style_count(), 0)
  for step in weights.steps {
    for style in step.styles { @ends[style] += 1 }
  }

  @starts.clear()
  var total = 0
  for edit end in @ends {
    @starts.push(total)
    (end, total) = (total, total + end)
  }

  @positions.grow_to(total, 0)
  @values.grow_to(total, F32(0))
  for squad in 0..weights.squad_count() {
    for step in weights.squad(squad) {
      for lane in 0..squad_size {
        edit end = @ends[step.styles[lane]]
        @positions[end] = u32(squad * squad_size + lane)
        @values[end] = step.values[lane]
        end += Int(step.values[lane] > 0.0)
      }
    }
  }
}

// The entries that one style gives the grave at `position`, with the holders from `first` up to
// `end`.
type Run { position: u32, first: Size, end: Size }

pub type Band {
  // Each block of columns has its tiles together, from the diagonal down.
  tiles: List<Tile> = [],
  runs: List<Run> = [],
  run_entries: List<F32> = [],
  holders: Holders = Holders {},
}

pub fn Band.new() -> Band { Band {} }

// Replaces the matrix with that of `weights`, in the memory that it already has.
pub fn Band.rebuild(edit self, weights: Weights, outline: Outline) {
  require weights.size() == outline.ends.size * block_size

  @holders.refill(weights)
  @runs.clear()
  @run_entries.clear()
  for style in 0..weights.style_count() { @add_runs(style, outline) }

  var tile_count = 0
  for block, end in outline.ends { tile_count += end - block }
  if @tiles.size != tile_count {
    @tiles = List.filled(tile_count, [[[u16(0); lanes]; parts]; block_size])
  }

  fill_tiles(weights, outline, edit @tiles)
}

// A style's outermost holders have most of its entries outside the band. So taking holders from
// each end in turn makes the runs few and long.
fn Band.add_runs(edit self, style: Size, outline: Outline) {
  var low = @holders.starts[style], high = @holders.ends[style]
  while low < high and outline.leaves_out(@holders.positions[low], @holders.positions[high - 1]) {
    lowest = @holders.positions[low]
    near = @holders.positions[low..high].partition_point(row => not outline.leaves_out(lowest, row))
    @add_run(low, low + near, high)
    low += 1

    high -= 1
    highest = @holders.positions[high]
    far = @holders.positions[low..high].partition_point(col => outline.leaves_out(col, highest))
    if far > 0 { @add_run(high, low, low + far) }
  }
}

simd fn Band.add_run(edit self, holder: Size, first: Size, end: Size) {
  @runs.push(Run { position: @holders.positions[holder], first, end })
  own = @holders.values[holder]
  for value in @holders.values[first..end] { @run_entries.push(own * value) }
}

fn fill_tiles(weights: Weights, outline: Outline, edit tiles: [Tile]) {
  // For each style, its weight in each grave of the current block of columns.
  var panel: List<Row> = List.filled(weights.style_count(), zero_row), at = 0
  for block, end in outline.ends {
    for squad in 0..squads_in_block {
      for step in weights.squad(block * squads_in_block + squad) {
        for lane in 0..squad_size {
          panel[step.styles[lane]][squad * squad_size + lane] += step.values[lane] * tile_scale
        }
      }
    }

    fill_strip(weights, block, panel, edit tiles[at..at + end - block])
    at += end - block

    for squad in 0..squads_in_block {
      for step in weights.squad(block * squads_in_block + squad) {
        for lane in 0..squad_size { panel[step.styles[lane]][squad * squad_size + lane] = 0.0 }
      }
    }
  }
}

simd fn fill_strip(weights: Weights, block: Int, panel: [Row], edit tiles: [Tile]) {
  for depth, edit tile in tiles { fill_tile(weights, block + depth, panel, edit tile) }
}

inline fn fill_tile(weights: Weights, block: Int, panel: [Row], edit tile: Tile) {
  for squad in 0..squads_in_block {
    var sums = [zero_row; squad_size]
    for step in weights.squad(block * squads_in_block + squad) {
      for lane in 0..squad_size {
        others = panel[step.styles[lane]]
        value = step.values[lane]
        for k in 0..block_size { sums[lane][k] = others[k].mul_add(value, sums[lane][k]) }
      }
    }

    for lane in 0..squad_size {
      for part in 0..parts {
        for k in 0..lanes {
          tile[squad * squad_size + lane][part][k] = sums[lane][part * lanes + k].half_bits()
        }
      }
    }
  }
}

// The product of the matrix and a vector. `outline` is the one that the matrix was built with.
pub fn Band.multiply(self, outline: Outline, vector: [F32], edit product: [F32]) {
  require vector.size == outline.ends.size * block_size, product.size == vector.size

  multiply_tiles(@tiles, outline, vector, edit product)

  var at = 0
  for run in @runs {
    others = @holders.positions[run.first..run.end]
    entries = @run_entries[at..at + others.size]
    at += others.size

    own = vector[run.position]
    var sum = F32(0)
    for i, other in others {
      sum += entries[i] * vector[other]
      product[other] += entries[i] * own
    }

    product[run.position] += sum
  }
}

// Each entry is used twice: down its column, and across its row for its mirror image. The sums
// across stay in lanes until their row is finished, so the hot loop never adds one lane to another.
simd fn multiply_tiles(tiles: [Tile], outline: Outline, vector: [F32], edit product: [F32]) {
  var depth = 0
  for block, end in outline.ends { depth = max(depth, end - block) }

  // The blocks of rows that are under way take turns with these, so that they stay in the cache.
  var across = List.filled(depth, [[F32(0); lanes]; block_size]), at = 0
  for block, end in outline.ends {
    own = vector.chunk(block, block_size)
    var column_factors = zero_row, down = zero_row, slot = block % depth
    for k in 0..block_size { column_factors[k] = own[k] }

    // The tile on the diagonal is stored whole, so it has no mirror image. Its rows' sums across
    // are taken before it adds to them.
    edit finished = product.chunk(block, block_size)
    for part in 0..parts {
      var rows = [zero_lanes; lanes]
      for row in 0..lanes { rows[row] = across[slot][part * lanes + row] }
      sums = sums_of(rows)
      for k in 0..lanes { finished[part * lanes + k] = sums[k] }
    }

    diagonal = slot
    for below in block..end {
      factors = vector.chunk(below, block_size)
      upcoming = tiles[min(at + 2, tiles.size - 1)]
      multiply_tile(tiles[at], upcoming, factors, column_factors, edit down, edit across[slot])
      at += 1
      slot = if slot + 1 == depth { 0 } else { slot + 1 }
    }

    across[diagonal].fill(zero_lanes)
    for k in 0..block_size { finished[k] = (finished[k] + down[k]) / tile_scale }
  }
}

inline fn multiply_tile(
  tile: Tile,
  upcoming: Tile,
  row_factors: [F32],
  column_factors: Row,
  edit down: Row,
  edit across: [Lanes; block_size],
) {
  require row_factors.size == block_size

  for row in 0..block_size {
    upcoming[row][0].prefetch(0)
    factor = row_factors[row]
    var sums = across[row]
    for part in 0..parts {
      var entries = [F32(0); lanes]
      for k in 0..lanes { entries[k] = F32.from_half_bits(tile[row][part][k]) }
      for k in 0..lanes {
        column = part * lanes + k
        down[column] = entries[k].mul_add(factor, down[column])
        sums[k] = entries[k].mul_add(column_factors[column], sums[k])
      }
    }

    across[row] = sums
  }
}
