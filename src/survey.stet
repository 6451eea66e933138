// What the survey team recorded. Graves and styles are known by their positions in a Survey's
// lists.

pub type Count = Int where it >= 1

// All of one grave's objects in one style.
pub data Find { style: Size, count: Count }

// A grave has at most one Find for each style.
pub data Grave { name: Text, finds: List<Find> = [] }

// `line` is where the relations file states it.
pub data Relation { earlier: Size, later: Size, line: Size }

pub data Survey { graves: List<Grave>, styles: List<Text>, relations: List<Relation> = [] }

pub fn Survey.find_count(self) -> Int { @graves.sum(grave => grave.finds.sum(find => find.count)) }
