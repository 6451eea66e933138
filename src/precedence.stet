// The known relations within one group of graves, and a sort that always honors them.
import ./ranking

// `earlier[g]` lists the graves that a relation puts before grave g. They all have lower numbers,
// so there are no circles, and one pass follows every chain of relations.
pub type Precedence {
  pub readonly earlier: List<List<Size>>,

  // The same relations as (earlier, later), in order of the later grave. Most graves have none, so
  // these are quicker to visit.
  pairs: List<(Size, Size)>,

  // For each grave, whether it's in any relation.
  pub readonly is_related: List<Bool>,
}
  where every grave, others in earlier {
    every other in others { other < grave }
  }

pub fn Precedence.new(take earlier: List<List<Size>>) -> Precedence {
  var pairs = List<(Size, Size)>(), is_related = List.filled(earlier.size, false)
  for grave, others in earlier {
    for other in others {
      pairs.push((other, grave))
      is_related[other] = true
      is_related[grave] = true
    }
  }

  Precedence { earlier, pairs, is_related }
}

pub fn Precedence.grave_count(self) -> Size { @earlier.size }

// For each grave, the latest of its own time and the times of all that are known to be earlier.
pub fn Precedence.raised(self, take times: List<Int>) -> List<Int> {
  require times.size == @earlier.size

  for (other, grave) in @pairs { times[grave] = max(times[grave], times[other]) }
  times
}

// For each grave, the earliest of its own time and the times of all that are known to be later.
pub fn Precedence.lowered(self, take times: List<Int>) -> List<Int> {
  require times.size == @earlier.size

  for (other, grave) in reverse @pairs { times[other] = min(times[other], times[grave]) }
  times
}

// Orders the graves by time, except that none comes before a grave that's known to be earlier.
// Where times tie, a larger delay puts a grave later.
pub fn Precedence.sorted(self, times: [Int], delays: [u16]) -> List<Size> {
  require times.size == @earlier.size, delays.size == @earlier.size

  // Every grave is there exactly once.
  claim result.size == @earlier.size
  claim every grave in 0..@earlier.size { result.has(grave) }

  // Every relation is honored, whatever the times.
  claim every i in 0..result.size {
    every j in 0..result.size {
      if @earlier[result[j]].has(result[i]) { i < j }
    }
  }

  keys = @sort_keys(times, delays)
  var order = List.filled_by(keys.size, grave => Size(grave))
  order.sort_by(grave => keys[grave])
  order
}

// A key is a time, and then a turn among the graves that have that time.
fn Precedence.sort_keys(self, times: [Int], delays: [u16]) -> List<(Int, Int)> {
  require times.size == @earlier.size, delays.size == @earlier.size
  claim result.size == @earlier.size
  claim every grave, others in @earlier {
    every other in others { result[other] < result[grave] }
  }

  var keys = List<(Int, Int)>()
  for grave, others in @earlier {
    var latest = (times[grave], 0)
    for other in others {
      if latest < keys[other] { latest = keys[other] }
    }

    keys.push((latest.0, latest.1 + 1 + delays[grave]))
  }

  keys
}

// What `sorted` gives, but several times faster and only tested, so it's used for the resamples.
// The times run from 0 to `end`.
pub simd fn Precedence.sorted_quickly(self, times: [Int], delays: [u16], end: Int) -> List<Size> {
  require times.size == @earlier.size, delays.size == @earlier.size, end > 0

  var keys = List.filled_by(times.size, grave => (times[grave], 1 + Int(delays[grave])))
  for (other, grave) in @pairs {
    keys[grave] = max(keys[grave], (keys[other].0, keys[other].1 + 1 + delays[grave]))
  }

  scale = 1.0 / F64(end)
  ranking.ranked(keys.map(key => F64(key.0) * scale), grave => keys[grave])
}
