// A stretch of a sequence's positions, which count from 0. It includes both of its ends.
pub data Span { first: Size, last: Size }

// All the positions of a sequence with this many graves.
pub fn Span.whole(grave_count: Size) -> Span { Span { first: 0, last: grave_count - 1 } }

pub fn Span.size(self) -> Int { @last - @first + 1 }

pub fn Span.has(self, position: Int) -> Bool { @first <= position <= @last }

// The shortest span that has all of both.
pub fn Span.joined(self, other: Span) -> Span {
  claim result.first <= @first and @last <= result.last
  claim result.first <= other.first and other.last <= result.last

  Span { first: min(@first, other.first), last: max(@last, other.last) }
}

expect Span { first: 1, last: 2 }.joined(Span { first: 5, last: 7 }) == Span { first: 1, last: 7 }
