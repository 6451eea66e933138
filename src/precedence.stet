// The known relations within one group of graves, and a sort that always honors them.
import graph { UnionFind }
import ./ranking
import ./spans { Span }
import ./survey

// `earlier[g]` lists the graves that a relation puts before grave g. They all have lower numbers,
// so there are no circles, and one pass follows every chain of relations.
pub type Precedence {
  pub readonly earlier: List<List<Size>>,

  // The same relations as (earlier, later), in order of the later grave. Most graves have none, so
  // these are quicker to visit.
  pub readonly pairs: List<(Size, Size)>,

  // For each grave, whether it's in any relation.
  pub readonly is_related: List<Bool>,
}
  where every grave, others in earlier {
    every other in others { other < grave }
  }
  // `pairs` has every relation, and one pass over it follows every chain of them.
  claim every (other, grave) in @pairs {
    other < grave < @earlier.size and @earlier[grave].has(other)
  }
  claim every j in 0..@pairs.size {
    every i in 0..j { @pairs[i].1 <= @pairs[j].1 }
  }
  claim every grave, others in @earlier {
    every other in others { @pairs.has((other, grave)) }
  }

pub fn Precedence.new(take earlier: List<List<Size>>) -> Precedence {
  claim result.earlier == old earlier

  var pairs = List<(Size, Size)>(), is_related = List.filled(earlier.size, false)
  for grave, others in earlier {
    for other in others {
      pairs.push((other, grave))
      is_related[other] = true
      is_related[grave] = true
    }
  }

  Precedence { earlier, pairs, is_related }
}

pub fn Precedence.grave_count(self) -> Size { @earlier.size }

// Whether `a` is `b`, or a chain of relations leads from `a` to `b`.
pub spec fn Precedence.leads(self, a: Int, b: Int) -> Bool {
  every dates: [Size] {
    if @allows(dates) { survey.date_of(dates, a) <= survey.date_of(dates, b) }
  }
}

pub spec fn Precedence.allows(self, dates: [Size]) -> Bool {
  every grave, others in @earlier {
    every other in others { survey.date_of(dates, other) <= survey.date_of(dates, grave) }
  }
}

// For each grave, the latest of its own time and the times of all that are known to be earlier.
pub fn Precedence.raised(self, take times: List<Int>) -> List<Int> {
  require times.size == @earlier.size
  claim result.size == @earlier.size
  claim every grave, time in result {
    any source, was in old times { was == time and @leads(source, grave) }
  }

  for (other, grave) in @pairs { times[grave] = max(times[grave], times[other]) }

  times
}

// For each grave, the earliest of its own time and the times of all that are known to be later.
pub fn Precedence.lowered(self, take times: List<Int>) -> List<Int> {
  require times.size == @earlier.size

  for (other, grave) in reverse @pairs { times[other] = min(times[other], times[grave]) }
  times
}

// The sets of graves that are linked by the relations whose graves both pass `is_counted`.
pub fn Precedence.linked_sets(self, is_counted: fn(Size) -> Bool) -> UnionFind {
  var sets = UnionFind()
  for (other, grave) in @pairs {
    if is_counted(other) and is_counted(grave) { _ = sets.union(other, grave) }
  }

  sets
}

// For each of `graves`, how many of the others are known to be earlier, and how many later. A pass
// follows 64 of them, with a bit for each.
pub simd fn Precedence.counts_around(self, graves: [Size]) -> List<(Int, Int)> {
  // Each grave will count itself.
  var counts = List.filled(graves.size, (-1, -1))
  for batch in graves.chunks(64) {
    var before = List.filled(@earlier.size, u64(0))
    for bit, grave in batch { before[grave] = u64(1) << bit }
    var after = copy before
    for (other, grave) in @pairs { before[grave] |= before[other] }
    for (other, grave) in reverse @pairs { after[other] |= after[grave] }
    for at, grave in graves {
      counts[at].0 += before[grave].count_ones()
      counts[at].1 += after[grave].count_ones()
    }
  }

  counts
}

// For each grave of `order`, the positions that it could move to without passing one that it's
// known to precede or follow. The order honors the relations, and may leave graves out.
pub fn Precedence.rooms(self, order: [Size]) -> List<Span> {
  var latest = List.filled(@earlier.size, -1)
  var earliest: List<Int> = List.filled(@earlier.size, order.size)
  for position, grave in order { (latest[grave], earliest[grave]) = (position, position) }
  (latest, earliest) = (@raised(latest), @lowered(earliest))

  var firsts = List.filled(@earlier.size, 0), lasts = List.filled(@earlier.size, order.size - 1)
  for (other, grave) in @pairs {
    firsts[grave] = max(firsts[grave], latest[other] + 1)
    lasts[other] = min(lasts[other], earliest[grave] - 1)
  }

  order.map(grave => Span { first: firsts[grave], last: lasts[grave] })
}

// Whether `order` has every grave exactly once, and after all that are known to be earlier.
pub spec fn Precedence.is_honored_by(self, order: [Size]) -> Bool {
  ranking.has_each_once(order, @earlier.size) and every i in 0..order.size {
    every j in 0..order.size {
      if @earlier[order[j]].has(order[i]) { i < j }
    }
  }
}

// Orders the graves by time, except that none comes before a grave that's known to be earlier.
// Where times tie, a larger delay puts a grave later.
pub fn Precedence.sorted(self, times: [Int], delays: [u16]) -> List<Size> {
  require times.size == @earlier.size, delays.size == @earlier.size
  claim @is_honored_by(result)

  keys = @sort_keys(times, delays)
  var order = List.filled_by(keys.size, grave => Size(grave))
  order.sort_by(grave => keys[grave])
  order
}

// A key is a time, and then a turn among the graves that have that time.
fn Precedence.sort_keys(self, times: [Int], delays: [u16]) -> List<(Int, Int)> {
  require times.size == @earlier.size, delays.size == @earlier.size
  claim result.size == @earlier.size
  claim every grave, others in @earlier {
    every other in others { result[other] < result[grave] }
  }

  var keys = List<(Int, Int)>()
  for grave, others in @earlier {
    var latest = (times[grave], 0)
    for other in others {
      if latest < keys[other] { latest = keys[other] }
    }

    keys.push((latest.0, latest.1 + 1 + delays[grave]))
  }

  keys
}

// What `sorted` gives, but several times faster, for the resamples. It's quickest if the times are
// spread from 0 to 2^50.
pub simd fn Precedence.sorted_quickly(self, times: [Int], delays: [u16]) -> List<Size> {
  require times.size == @earlier.size, delays.size == @earlier.size
  claim @is_honored_by(result)

  var keys = List.filled_by(times.size, grave => (times[grave], 1 + Int(delays[grave])))
  for at, (other, grave) in @pairs {
    invariant every pair in @pairs[..at] { keys[pair.0] < keys[pair.1] }

    keys[grave] = max(keys[grave], (keys[other].0, keys[other].1 + 1 + delays[grave]))
  }

  ranking.ranked(keys, keys.map(key => u32((key.0 >> 18).clamp(0, 0xffff_ffff))))
}
