// The rules that every seriation keeps, for claims to name. NOTES.md has them in words.
import ./contradictions { is_on_circle, uncontradicted }
import ./groups
import ./phases { Phasing }
import ./seriation { Seriation }
import ./support { Sequence }
import ./survey { Grave, Relation, Survey, date_of }

pub spec fn all_hold(found: Survey, outcome: Seriation) -> Bool {
  has_every_grave_once(found, outcome)
    and honors_relations(found, outcome)
    and contradictions.blames_rightly(outcome.contradictions, found.relations)
    and joins_just_linked_graves(found, outcome)
    and places_all_it_can(found, outcome)
    and has_fair_support(found, outcome)
    and lists_left_out_graves(found, outcome)
}

pub spec fn is_left_out(found: Survey, grave: Int) -> Bool {
  0 <= grave < found.graves.size
    and found.graves[grave].finds.sum(find => find.count) < found.min_finds
}

// The graves with just the finds that may link them, which a left-out grave's don't.
pub spec fn evidence(found: Survey) -> [Grave] {
  found.graves.map(grave => if grave.finds.sum(find => find.count) < found.min_finds {
    Grave { name: grave.name }
  } else {
    grave
  })
}

// A grave with too few finds is in no sequence, and is among the unplaced for that reason.
pub spec fn lists_left_out_graves(found: Survey, outcome: Seriation) -> Bool {
  every grave in 0..found.graves.size {
    if is_left_out(found, grave) {
      (every sequence in outcome.sequences { not sequence.graves().has(grave) })
        and any entry in outcome.unplaced { entry.grave == grave and entry.reason is :left_out }
    }
  }
}

pub spec fn has_every_grave_once(found: Survey, outcome: Seriation) -> Bool {
  every grave in 0..found.graves.size {
    outcome.sequences.sum(sequence => sequence.graves().count_of(grave))
        + outcome.unplaced.count(entry => entry.grave == grave)
      == 1
  }
}

// No sequence runs against a chain of relations, unless one of them is contradicted.
pub spec fn honors_relations(found: Survey, outcome: Seriation) -> Bool {
  every sequence in outcome.sequences {
    survey.honors(sequence.graves(), uncontradicted(found.relations))
  }
}

// A sequence has all the graves that can be placed with any one of its own, and no others.
pub spec fn joins_just_linked_graves(found: Survey, outcome: Seriation) -> Bool {
  every sequence in outcome.sequences { is_whole(found, sequence.graves()) }
}

pub spec fn is_whole(found: Survey, graves: [Size]) -> Bool {
  graves.size >= 2 and every a in graves {
    a < found.graves.size
      and every b in 0..found.graves.size { graves.has(b) == can_join(found, a, b) }
  }
}

// A grave is only unplaced if it's left out, it's on a circle, or no other grave can be placed with
// it.
pub spec fn places_all_it_can(found: Survey, outcome: Seriation) -> Bool {
  every entry in outcome.unplaced {
    match entry.reason {
      :left_out => is_left_out(found, entry.grave)
      :contradicted => is_on_circle(found.relations, entry.grave)
      else => is_alone(found, entry.grave)
    }
  }
}

pub spec fn is_alone(found: Survey, grave: Int) -> Bool {
  0 <= grave < found.graves.size
    and every other in 0..found.graves.size { can_join(found, grave, other) == (other == grave) }
}

// The gaps and ranges claim no order where plainly nothing gives one. How firmly styles order two
// graves that differ is for the resamples to say, and that's only tested.
pub spec fn has_fair_support(found: Survey, outcome: Seriation) -> Bool {
  every sequence in outcome.sequences {
    sequence.has_fair_ranges()
      and sequence.has_fair_gaps(found.graves, uncontradicted(found.relations))
  }
}

pub spec fn phases_hold(sequences: [Sequence], phasings: [Phasing]) -> Bool {
  phasings.size == sequences.size and every at, phasing in phasings {
    if phasing is :divided(division) {
      division.is_partition_of(sequences[at]) and division.is_fair_to(sequences[at])
    }
  }
}

// Whether `other` is linked to `grave`, and is neither on a circle nor left out.
spec fn can_join(found: Survey, grave: Int, other: Int) -> Bool {
  groups.are_linked(evidence(found), uncontradicted(found.relations), grave, other)
    and not is_on_circle(found.relations, other)
    and not is_left_out(found, other)
}

// What those rules come to for one relation. It would show up a slip in their definitions.
pub proof fn relation_is_kept(found: Survey, outcome: Seriation, relation: Relation) {
  require all_hold(found, outcome)
  require found.relations.has(relation), relation.later < found.graves.size

  // Unless its later grave is on a circle or left out, that comes after the earlier one, in the
  // same sequence.
  claim every sequence in outcome.sequences {
    every i, entry in sequence.entries {
      if entry.grave == relation.earlier
          and not is_on_circle(found.relations, relation.later)
          and not is_left_out(found, relation.later) {
        any j in i + 1..sequence.entries.size { sequence.entries[j].grave == relation.later }
      }
    }
  } by {
    prove if not is_on_circle(found.relations, relation.later)
        and not is_left_out(found, relation.later) {
      uncontradicted(found.relations).has(relation)
        and survey.implies(uncontradicted(found.relations), relation.earlier, relation.later)
        and can_join(found, relation.earlier, relation.later)
    }
  }

  // It's reported if its opposite is stated too, and never if some dates make all relations true.
  spec is_reported = outcome.contradictions.any(circle => circle.has(relation))
  claim if survey.says_earlier(found.relations, relation.later, relation.earlier) { is_reported }
  claim every dates: [Size] {
    if found.relations.all(each => date_of(dates, each.earlier) < date_of(dates, each.later)) {
      not is_reported
    }
  }
}

// No grave is in an earlier phase than one that a chain of relations puts before it.
pub proof fn phases_keep_relations(found: Survey, outcome: Seriation, phasings: [Phasing]) {
  require all_hold(found, outcome), phases_hold(outcome.sequences, phasings)

  claim every at, sequence in outcome.sequences {
    if phasings[at] is :divided(division) {
      every i, earlier in sequence.entries {
        every j, later in sequence.entries {
          if survey.implies(uncontradicted(found.relations), earlier.grave, later.grave) {
            division.standings[i].phase <= division.standings[j].phase
          }
        }
      }
    }
  }
}
