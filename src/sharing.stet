// Which styles are *shared*. A style that only one grave has says nothing of order, so it counts
// toward no axis, mix, offshoot or phase. Each caller says among which graves that's judged.
import ./survey { Find, Grave }

// `holders` has how many of the graves have each style.
pub type Sharing { holders: Map<Size, Int> = Map() }

pub fn Sharing.new() -> Sharing { Sharing {} }

pub fn Sharing.among(graves: [Grave]) -> Sharing {
  var sharing = Sharing()
  for grave in graves { sharing.add(grave) }
  sharing
}

pub fn Sharing.add(edit self, grave: Grave) {
  for find in grave.finds { @holders.increment(find.style) }
}

pub fn Sharing.is_shared(self, find: Find) -> Bool {
  @holders.get(find.style) is some(count) and count >= 2
}
