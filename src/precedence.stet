// The known relations within one group of graves, and a sort that always honors them.

// `earlier[g]` lists the graves that a relation puts before grave g. They all have lower numbers,
// so there are no circles, and one pass follows every chain of relations.
pub data Precedence { earlier: List<List<Size>> }
  where every grave, others in earlier {
    every other in others { other < grave }
  }

pub fn Precedence.grave_count(self) -> Size { @earlier.size }

// For each grave, the latest of its own time and the times of all that are known to be earlier.
pub fn Precedence.raised(self, take times: List<Int>) -> List<Int> {
  require times.size == @earlier.size

  for grave, others in @earlier {
    for other in others { times[grave] = max(times[grave], times[other]) }
  }

  times
}

// For each grave, the earliest of its own time and the times of all that are known to be later.
pub fn Precedence.lowered(self, take times: List<Int>) -> List<Int> {
  require times.size == @earlier.size

  for grave, others in reverse @earlier {
    for other in others { times[other] = min(times[other], times[grave]) }
  }

  times
}

// Orders the graves by time, except that none comes before a grave that's known to be earlier.
// Where times tie, a larger delay puts a grave later.
pub fn Precedence.sorted(self, times: [Int], delays: [u16]) -> List<Size> {
  require times.size == @earlier.size, delays.size == @earlier.size

  // Every grave is there exactly once.
  claim result.size == @earlier.size
  claim every grave in 0..@earlier.size { result.has(grave) }

  // Every relation is honored, whatever the times.
  claim every i in 0..result.size {
    every j in 0..result.size {
      if @earlier[result[j]].has(result[i]) { i < j }
    }
  }

  keys = @sort_keys(times, delays)
  var order = List.filled_by(keys.size, grave => Size(grave))
  order.sort_by(grave => keys[grave])
  order
}

// A key is a time, and then a turn among the graves that have that time.
fn Precedence.sort_keys(self, times: [Int], delays: [u16]) -> List<(Int, Int)> {
  require times.size == @earlier.size, delays.size == @earlier.size
  claim result.size == @earlier.size
  claim every grave, others in @earlier {
    every other in others { result[other] < result[grave] }
  }

  var keys = List<(Int, Int)>()
  for grave, others in @earlier {
    var latest = (times[grave], 0)
    for other in others {
      if latest < keys[other] { latest = keys[other] }
    }

    keys.push((latest.0, latest.1 + 1 + delays[grave]))
  }

  keys
}
