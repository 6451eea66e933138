// Many urns, each of which holds numbered objects to be drawn at random.

// Some objects that all have the same number. `count` is a whole number.
pub data Batch { number: Size, count: F64 }

// A small urn lists its objects one by one from `numbers[first]`, so that a draw is one lookup. A
// large one lists its batches there, and has their running totals.
type Urn { first: Size, total: F64, running_totals: List<F64> }

// An urn is small if its batches have no more than this many objects on average.
const most_listed = 8.0

pub type Urns { urns: List<Urn> = [], numbers: List<u32> = [] }

pub fn Urns.new() -> Urns { Urns {} }

pub fn Urns.add(edit self, batches: [Batch]) {
  require batches.size > 0

  var urn = Urn { first: @numbers.size, total: 0.0, running_totals: [] }
  is_small = batches.sum(batch => batch.count) <= most_listed * F64(batches.size)
  for batch in batches {
    urn.total += batch.count
    if is_small {
      @numbers.grow_by(batch.count.to_int() else panic("the urn is small"), u32(batch.number))
    } else {
      @numbers.push(u32(batch.number))
      urn.running_totals.push(urn.total)
    }
  }

  @urns.push(urn)
}

// The number of the object that's `fraction` of the way through an urn, from 0 up to 1.
pub inline fn Urns.draw(self, which: Size, fraction: F64) -> u32 {
  urn = @urns[which]
  target = fraction * urn.total
  at = if urn.running_totals.is_empty() {
    target.to_int() else panic("the urn is small")
  } else {
    urn.running_totals.partition_point(total => total <= target)
  }

  @numbers[urn.first + at]
}

test "each object has its share of the fractions" {
  var urns = Urns()
  scale = each(1.0, 4.0, 5.0, 1e15)
  urns.add([Batch { number: 9, count: 1.0 }])
  urns.add([Batch { number: 5, count: scale }, Batch { number: 2, count: 3.0 * scale }])
  last = 1.0 - F64.epsilon() / 2.0
  expect [0.0, 0.249, 0.25, last].map(fraction => urns.draw(1, fraction)) == [5, 5, 2, 2]
  expect urns.draw(0, last) == 9
}
