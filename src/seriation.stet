// Decides where each of a survey's graves goes: into one of the sequences, or among the unplaced.
import ./contradictions
import ./groups
import ./support { Sequence }
import ./survey { Relation, Survey }
import ./trials { Resampling }

pub table Reason | text: Str {
  no_finds       | "no finds, and no known relation"
  unshared       | "shares no style, and has no known relation"
  contradicted   | "its known relations contradict each other"
  cut_off        | "linked only to graves whose relations contradict each other"
}

pub data Unplaced { grave: Size, reason: Reason }

pub data Seriation {
  sequences: List<Sequence>,
  unplaced: List<Unplaced>,
  contradictions: List<List<Relation>>,
}

pub fn seriate(found: Survey, resampling: Resampling) -> Seriation {
  claim is_sound(found, result)

  sifted = contradictions.sift(found.graves.size, found.relations)
  var sequences = List<Sequence>(), unplaced = List<Unplaced>()
  for group in groups.split(found.graves, sifted.sound) {
    // A disputed grave is ordered with the rest and then left out, so that its finds and its sound
    // relations still tie the others together.
    placeable = group.graves.filter(grave => not sifted.is_disputed[grave])
    if placeable is [grave] {
      reason = lone_reason(group.graves.size > 1, found.graves[grave].finds.size > 0)
      unplaced.push(Unplaced { grave, reason })
    } else if placeable.size > 1 {
      sequences.push(support.sequence_of(found.graves, group, sifted.is_disputed, resampling))
    }
  }

  for grave, is_disputed in sifted.is_disputed {
    if is_disputed { unplaced.push(Unplaced { grave, reason: :contradicted }) }
  }

  unplaced.sort_by(entry => entry.grave)
  seriation = Seriation { sequences, unplaced, contradictions: sifted.circles }
  if not is_sound(found, seriation) { panic("a grave was lost or repeated, or a relation broken") }
  seriation
}

table lone_reason(is_linked: Bool, has_finds: Bool) -> Reason {
  true  | _     => :cut_off
  false | true  => :unshared
  false | false => :no_finds
}

type Place = missing | unplaced | placed(sequence: Size, position: Size)

// Whether every grave appears exactly once, and every relation between two placed graves has them
// in one sequence, the right way round.
fn is_sound(found: Survey, seriation: Seriation) -> Bool {
  var places = List.filled(found.graves.size, Place.missing)
  for entry in seriation.unplaced { places[entry.grave] = :unplaced }
  for number, sequence in seriation.sequences {
    for position, entry in sequence.entries { places[entry.grave] = :placed(number, position) }
  }

  appearances = seriation.unplaced.size + seriation.sequences.sum(sequence => sequence.entries.size)
  appearances == places.size and not places.has(:missing) and found.relations.all(relation => {
    :placed(earlier_sequence, earlier) = places[relation.earlier] else return true
    :placed(later_sequence, later) = places[relation.later] else return true
    earlier_sequence == later_sequence and earlier < later
  })
}
