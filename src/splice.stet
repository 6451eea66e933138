// Puts a group's offshoots back among its other graves, whose order never changes.
import ./chance { Chance }
import ./groups { Group }
import ./survey { Grave }
import ./timeline
import ./twins { Twins }

// `placed` has the graves whose order is settled. A newcomer's *slot* is how many of them come
// before it. `offshoot_of` numbers the offshoot of each of the group's graves.
pub type Splice { group: read Group, offshoot_of: [Size?], pub readonly placed: List<Size> }

// The slots from `first` to `last`. They lie between positions, and there are none if `last` is
// lower.
type Slots { first: Int, last: Int }

// Settles `order`, apart from the offshoots and any grave that only they tie to a cluster.
pub fn Splice.new(group: Group, offshoot_of: [Size?], order: [Size]) -> Splice {
  labels = group.precedence.linked_sets(grave => offshoot_of[grave] is none).labels(order.size)
  anchors = Set.of(group.clusters.flat_map(members => members.map(member => labels[member])))
  placed = order.filter(grave => offshoot_of[grave] is none and anchors.has(labels[grave]))
  Splice { group, offshoot_of, placed }
}

// Adds an offshoot in one block, as near to its end as relations allow. If they allow no block,
// each grave goes as near as it can. `own` is its order, which has to fit the graves that are
// placed.
pub fn Splice.add(edit self, graves: [Grave], own: [Size]) {
  var allowed = @open_slots(own)
  for at in 1..allowed.size {
    allowed[at].first = max(allowed[at].first, allowed[at - 1].first)
  }

  for at in reverse 1..allowed.size {
    allowed[at - 1].last = min(allowed[at - 1].last, allowed[at].last)
  }

  block = Slots { first: allowed[allowed.size - 1].first, last: allowed[0].last }
  if block.first <= block.last { allowed = allowed.map(_ => block) }

  is_top = @is_nearer_top(graves, own)
  @insert(
    own,
    allowed.map(slots => @clear_of_blocks(if is_top { slots.first } else { slots.last }, slots)),
  )
}

// The whole group's order. Each grave that's left goes in the middle of its room.
pub fn Splice.finish(edit self) -> List<Size> {
  claim @group.precedence.is_honored_by(result)

  var chance = Chance.typical
  no_twins = Twins(@offshoot_of.size)
  order =
    timeline.arrange(@group.precedence, [@placed], no_twins, holds_first: true, edit chance).order
  var left = List<Size>(), slots = List<Int>()
  for position, grave in order {
    if @placed.get(position - left.size) == grave { continue }
    slots.push(position - left.size)
    left.push(grave)
  }

  allowed = @open_slots(left)
  @insert(left, List.filled_by(left.size, at => @clear_of_blocks(slots[at], allowed[at])))

  // The slots honor the relations already. This sort is what's proved to.
  var times = List.filled(order.size, 0)
  for position, grave in @placed { times[grave] = position }
  @group.precedence.sorted(times, chance.delays(times.size))
}

// Whether the placed finds of an offshoot's styles lie above the middle, on average. Other
// offshoots take up no positions here, so that one can't send another to the other end.
fn Splice.is_nearer_top(self, graves: [Grave], own: [Size]) -> Bool {
  styles =
    Set.of(own.flat_map(member => graves[@group.graves[member]].finds.map(find => find.style)))
  var above = 0, below: Int = @placed.count(member => @offshoot_of[member] is none), lean: i128 = 0
  for member in @placed {
    width = Int(@offshoot_of[member] is none)
    below -= width
    for find in graves[@group.graves[member]].finds {
      if styles.has(find.style) { lean += i128(find.count) * (above - below) }
    }

    above += width
  }

  lean < 0
}

// The slots that relations leave open to each newcomer.
fn Splice.open_slots(self, newcomers: [Size]) -> List<Slots> {
  var firsts = List.filled(@offshoot_of.size, 0)
  var lasts: List<Int> = List.filled(@offshoot_of.size, @placed.size)
  for position, grave in @placed { (firsts[grave], lasts[grave]) = (position + 1, position) }
  (firsts, lasts) = (@group.precedence.raised(firsts), @group.precedence.lowered(lasts))
  newcomers.map(grave => Slots { first: firsts[grave], last: lasts[grave] })
}

// Moves a slot that would part an offshoot to just below or above it, if that's allowed.
fn Splice.clear_of_blocks(self, slot: Int, allowed: Slots) -> Int {
  var above = slot, below = slot
  while @parts_block(above) { above -= 1 }
  while @parts_block(below) { below += 1 }
  if below <= allowed.last { below } else if above >= allowed.first { above } else { slot }
}

fn Splice.parts_block(self, slot: Int) -> Bool {
  0 < slot < @placed.size
    and @offshoot_of[@placed[slot]] is not none
    and @offshoot_of[@placed[slot]] == @offshoot_of[@placed[slot - 1]]
}

fn Splice.insert(edit self, newcomers: [Size], slots: [Int]) {
  var slotted = List<(Int, Size)>()
  for at, grave in newcomers { slotted.push((slots[at], grave)) }
  for position, grave in @placed { slotted.push((position, grave)) }
  slotted.sort_by_int(entry => entry.0)
  @placed = slotted.map(entry => entry.1)
}
