// Decides where each of a survey's graves goes: into one of the sequences, or among the unplaced.
import ./contradictions
import ./groups
import ./rules
import ./support { Sequence }
import ./survey { Relation, Survey }
import ./trials { Resampling }

pub table Reason  | text: Str {
  no_finds        | "no finds, and no known relation"
  unshared        | "shares no style, and has no known relation"
  contradicted    | "its known relations contradict each other"
  cut_off         | "linked only to graves whose relations contradict each other"
  left_out        | "under the minimum"
  lost_styles     | "shares styles only with graves that are left out"
  lost_links      | "linked only to graves that are left out"
  lost_or_cut_off | "linked only to graves that are left out or whose relations contradict each other"
}

pub data Unplaced { grave: Size, reason: Reason }

pub data Seriation {
  sequences: List<Sequence>,
  unplaced: List<Unplaced>,
  contradictions: List<List<Relation>>,
}

pub fn seriate(found: Survey, resampling: Resampling) -> Seriation {
  claim rules.all_hold(found, result)
  claim is_sound(found, result)

  seriation = if found.graves.any(grave => found.leaves_out(grave)) {
    place_without_left_out_finds(found, resampling)
  } else {
    place_graves(found, resampling)
  }

  // The rules are proved without this check. It would catch a fault in what their proofs assume.
  if not is_sound(found, seriation) { panic("a grave was lost or repeated, or a relation broken") }
  seriation
}

// The left-out graves' styles are only looked at afterward, to say why another grave is alone.
fn place_without_left_out_finds(found: Survey, resampling: Resampling) -> Seriation {
  claim rules.all_hold(found, result)

  var seriation = place_graves(found.without_left_out_finds(), resampling)
  lost = Set.of(
    found.graves
      .filter(grave => found.leaves_out(grave))
      .flat_map(grave => grave.finds.map(find => find.style))
  )
  for edit entry in seriation.unplaced {
    if entry.reason is :unshared
        and found.graves[entry.grave].finds.any(find => lost.has(find.style)) {
      entry.reason = :lost_styles
    }
  }

  seriation
}

// The survey's left-out graves have to be empty.
fn place_graves(found: Survey, resampling: Resampling) -> Seriation {
  proved require rules.evidence(found) == found.graves
  claim rules.has_every_grave_once(found, result)
  claim rules.honors_relations(found, result)
  claim contradictions.blames_rightly(result.contradictions, found.relations)
  claim rules.joins_just_linked_graves(found, result)
  claim rules.places_all_it_can(found, result)
  claim rules.has_fair_support(found, result)
  claim rules.lists_left_out_graves(found, result)

  sifted = contradictions.sift(found.graves.size, found.relations)
  is_left_out = found.graves.map(grave => found.leaves_out(grave))
  is_barred =
    List.filled_by(found.graves.size, grave => is_left_out[grave] or sifted.is_disputed[grave])
  linked = groups.split(found.graves, sifted.sound)
  var sequences = List<Sequence>(), unplaced = List<Unplaced>()
  for at, group in linked {
    invariant every grave in 0..found.graves.size {
      sequences.sum(sequence => sequence.graves().count_of(grave))
          + unplaced.count(entry => entry.grave == grave)
        == if is_barred[grave] { 0 } else { linked[..at].sum(done => done.graves.count_of(grave)) }
    }

    // A barred grave is ordered with the rest and then removed, so that its sound relations, and
    // any finds that it still has, tie the others together.
    placeable = group.graves.filter(grave => not is_barred[grave])
    prove every grave: Size {
      placeable.has(grave) == (group.graves.has(grave) and is_barred.get(grave) == false)
    }

    proof counts_once(group.graves)
    if placeable is [grave] {
      others = group.graves.filter(other => other != grave)
      reason = lone_reason(
        is_linked: others.size > 0,
        are_all_disputed: others.all(other => sifted.is_disputed[other]),
        are_all_left_out: others.all(other => is_left_out[other]),
        has_finds: found.graves[grave].finds.size > 0,
      )

      prove rules.is_alone(found, grave)
      unplaced.push(Unplaced { grave, reason })
    } else if placeable.size > 1 {
      sequence = support.sequence_of(found.graves, group, is_barred, resampling)
      proof counts_once(sequence.graves())
      prove sequence.graves().has(placeable[0]) and sequence.graves().has(placeable[1])
      prove rules.is_whole(found, sequence.graves())
      sequences.push(sequence)
    }
  }

  spec alone = unplaced
  for grave in 0..found.graves.size {
    invariant every other in 0..found.graves.size {
      unplaced.count(entry => entry.grave == other)
        == alone.count(entry => entry.grave == other) + Int(other < grave and is_barred[other])
    }

    if is_left_out[grave] {
      unplaced.push(Unplaced { grave, reason: :left_out })
    } else if sifted.is_disputed[grave] {
      unplaced.push(Unplaced { grave, reason: :contradicted })
    }
  }

  unplaced.sort_by(entry => entry.grave)
  Seriation { sequences, unplaced, contradictions: sifted.circles }
}

proof fn counts_once(graves: [Size]) {
  require graves.all_distinct(grave => grave)
  claim every grave: Size { graves.count_of(grave) == Int(graves.has(grave)) }
}

// The middle two columns are about the graves that it's linked to.
table lone_reason(
  is_linked: Bool,
  are_all_disputed: Bool,
  are_all_left_out: Bool,
  has_finds: Bool,
) -> Reason {
  true  | true  | _     | _     => :cut_off
  true  | false | true  | _     => :lost_links
  true  | false | false | _     => :lost_or_cut_off
  false | _     | _     | true  => :unshared
  false | _     | _     | false => :no_finds
}

type Place = missing | unplaced | placed(sequence: Size, position: Size)

// Whether every grave appears exactly once, and every relation between two placed graves has them
// in one sequence, the right way round.
fn is_sound(found: Survey, seriation: Seriation) -> Bool {
  var places = List.filled(found.graves.size, Place.missing)
  for entry in seriation.unplaced { places[entry.grave] = :unplaced }
  for number, sequence in seriation.sequences {
    for position, entry in sequence.entries { places[entry.grave] = :placed(number, position) }
  }

  appearances = seriation.unplaced.size + seriation.sequences.sum(sequence => sequence.entries.size)
  appearances == places.size and not places.has(:missing) and found.relations.all(relation => {
    :placed(earlier_sequence, earlier) = places[relation.earlier] else return true
    :placed(later_sequence, later) = places[relation.later] else return true
    earlier_sequence == later_sequence and earlier < later
  })
}
