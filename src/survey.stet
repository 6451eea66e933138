// What the survey team recorded. Graves and styles are known by their positions in a Survey's
// lists.
import ./rules

pub type Count = Int where it >= 1

// All of one grave's objects in one style.
pub data Find { style: Size, count: Count }

// A grave has at most one Find for each style.
pub data Grave { name: Text, finds: List<Find> = [] }

// `line` is where the relations file states it.
pub data Relation { earlier: Size, later: Size, line: Size }

// A grave with under `min_finds` finds is *left out*.
pub data Survey {
  graves: List<Grave>,
  styles: List<Text>,
  relations: List<Relation> = [],
  min_finds: Int = 0,
}

pub fn Grave.find_count(self) -> Int { @finds.sum(find => find.count) }

pub fn Survey.find_count(self) -> Int { @graves.sum(grave => grave.find_count()) }

pub fn Survey.leaves_out(self, grave: Grave) -> Bool { grave.find_count() < @min_finds }

// The survey with each left-out grave emptied. It leaves out the same graves.
pub fn Survey.without_left_out_finds(self) -> Survey {
  claim result.graves == rules.evidence(self) and rules.evidence(result) == result.graves
  claim result.relations == @relations
  claim every grave: Int {
    rules.is_left_out(result, grave) == rules.is_left_out(self, grave)
  }

  graves = @graves.map(grave => if @leaves_out(grave) { Grave { name: grave.name } } else { grave })
  Survey { graves, styles: @styles, relations: @relations, min_finds: @min_finds }
}

pub spec fn says_earlier(relations: [Relation], a: Int, b: Int) -> Bool {
  any relation in relations { relation.earlier == a and relation.later == b }
}

// Whether these dates put no relation's graves the wrong way round. They may tie.
pub spec fn allows(relations: [Relation], dates: [Size]) -> Bool {
  every relation in relations {
    date_of(dates, relation.earlier) <= date_of(dates, relation.later)
  }
}

pub spec fn date_of(dates: [Size], grave: Int) -> Int { dates.get(grave) else 0 }

// Whether the relations leave no way for grave `a` to be later than `b`. That's so just if they're
// the same grave, or a chain of relations leads from `a` to `b`.
pub spec fn implies(relations: [Relation], a: Int, b: Int) -> Bool {
  every dates: [Size] {
    if allows(relations, dates) { date_of(dates, a) <= date_of(dates, b) }
  }
}

// Whether the relations imply the opposite of this one, which puts it on a circle.
pub spec fn is_contradicted(relations: [Relation], relation: Relation) -> Bool {
  implies(relations, relation.later, relation.earlier)
}

// Whether no grave of `order` comes twice, or after one that a chain of relations makes later.
pub spec fn honors(order: [Size], relations: [Relation]) -> Bool {
  every j in 0..order.size {
    every i in 0..j { not implies(relations, order[j], order[i]) }
  }
}
