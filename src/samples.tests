// Surveys for the other tests, and plain models of what their finds and relations imply.
import random
import ./input
import ./survey { Grave, Relation, Survey }

// With so few graves and styles, generated surveys often have shared styles, ties and circles.
pub type GraveNumber = Int where 0 <= it < 9
pub type StyleNumber = Int where 0 <= it < 8

pub data Sample {
  finds: List<(GraveNumber, StyleNumber, u32)>,
  relations: List<(GraveNumber, GraveNumber)>,
}

// Its graves are called G0 to G8.
pub fn Sample.survey(self) -> Survey {
  var finds = "grave,style,count\n", relations = "earlier,later\n"
  for grave in 0..9 { finds.add("G{grave},,\n") }
  for (grave, style, count) in @finds { finds.add("G{grave},s{style},{count}\n") }
  for (earlier, later) in @relations { relations.add("G{earlier},G{later}\n") }
  read_survey(finds, relations)
}

// `is_consistent` turns every relation one way, since most generated sets of them have a circle.
pub fn survey_of(sample: Sample, is_consistent: Bool) -> Survey {
  one_way =
    sample.relations.filter(((a, b)) => a != b).map(((a, b)) => if a > b { (a, b) } else { (b, a) })
  relations = if is_consistent { one_way } else { sample.relations }
  Sample { ..sample, relations }.survey()
}

// Small counts put many graves near a small minimum, and few relations leave some of them alone.
pub fn poor_sample(sample: Sample, relation_count: Size) -> Sample {
  Sample {
    finds: sample.finds.map(((grave, style, count)) => (grave, style, 1 + count % 3)),
    relations: sample.relations.first_items(relation_count),
  }
}

pub type Few = Int where 0 <= it <= 5

// The survey with each grave named by its number, as a Sample's are.
pub fn numbered(take found: Survey) -> Survey {
  for number, edit grave in found.graves { grave.name = "G{number}" }
  found
}

// In `finds`, "A:xxy B:" gives grave A two helpings of style x and one of y, and leaves B empty. In
// `relations`, "A<B" says that A is earlier than B.
pub fn sketch(finds: Str, relations: Str = "", helping: Int = 50) -> Survey {
  var finds_file = "grave,style,count\n"
  for word in finds.words() {
    (grave, some(styles)) = word.cut(':') else panic("a grave's name ends with a colon")
    finds_file.add("{grave},,\n")
    for style in styles.chars { finds_file.add("{grave},{style},{helping}\n") }
  }

  read_survey(finds_file, relations_file(relations))
}

fn relations_file(relations: Str) -> Text {
  var file = "earlier,later\n"
  for word in relations.words() { file.add("{word.replace("<", ",")}\n") }
  file
}

fn read_survey(finds: Str, relations: Str) -> Survey {
  var found = input.read_finds(finds)
  found.relations = input.read_relations(relations, found.graves)
  found
}

// `result[a][b]` says whether one or more steps lead from a to b.
pub fn closure(size: Size, is_step: fn(Int, Int) -> Bool) -> List<List<Bool>> {
  var leads = List.filled_by(size, a => List.filled_by(size, b => is_step(a, b)))
  for via in 0..size {
    for a in 0..size {
      for b in 0..size {
        if leads[a][via] and leads[via][b] { leads[a][b] = true }
      }
    }
  }

  leads
}

pub fn share_style(a: Grave, b: Grave) -> Bool {
  a.finds.any(find => b.finds.any(other => other.style == find.style))
}

// How many finds the graves have in a style.
pub fn count_in(graves: [Grave], style: Int) -> Int {
  graves.sum(grave => grave.finds.sum(find => if find.style == style { find.count } else { 0 }))
}

// Whether two of the graves have the same proportions of the styles that more than one grave has.
pub fn have_same_mix(graves: [Grave], a: Grave, b: Grave) -> Bool {
  counts = (a.finds + b.finds)
    .map(find => find.style)
    .filter(style => graves.count(grave => grave.finds.any(find => find.style == style)) > 1)
    .map(style => (i128(count_in([a], style)), i128(count_in([b], style))))
  counts.all(s => (s.0 > 0) == (s.1 > 0) and counts.all(t => s.0 * t.1 == s.1 * t.0))
}

// How many objects the grave has, if that's too few for it to stay.
pub fn too_few(found: Survey, grave: Int) -> Int? {
  var total = 0
  for find in found.graves[grave].finds { total += find.count }
  if total >= found.min_finds { none } else { total }
}

pub fn says_earlier(relations: [Relation], a: Int, b: Int) -> Bool {
  relations.any(relation => relation.earlier == a and relation.later == b)
}

// `result[a][b]` says whether a chain of the survey's relations leads from a to b.
pub fn stated_order(found: Survey) -> List<List<Bool>> {
  closure(found.graves.size, (a, b) => says_earlier(found.relations, a, b))
}

// The relations whose opposite doesn't follow from the others.
pub fn uncontradicted(found: Survey) -> List<Relation> {
  implied = stated_order(found)
  found.relations.filter(relation => not implied[relation.later][relation.earlier])
}

// What `stated_order` gives for just those.
pub fn known_order(found: Survey) -> List<List<Bool>> {
  stated_order(Survey { ..found, relations: uncontradicted(found) })
}

// Graves that are numbered at random, each with up to `most_finds` objects from the `span` styles
// of its day. One object in a hundred is a stray.
pub fn regional(graves: Int, styles: Int, span: Int, most_finds: Int, seed: Int) -> Survey {
  var rng = random.new(seed), rows = "grave,style\n", names = List.filled_by(graves, age => age)
  rng.shuffle(edit names)
  for age, name in names {
    for _ in 0..rng.between(1, most_finds) {
      in_fashion = age * styles / graves + rng.below(span)
      rows.add("G{name},s{if rng.chance(0.01) { rng.below(styles) } else { in_fashion }}\n")
    }
  }

  input.read_finds(rows)
}

// The rows of a clear order. Grave k has 5, 10, 15, 10 and 5 helpings of the styles from number k
// on. The graves are named on from `first`, which is a letter and then 1 or 01.
pub fn chain_rows(grave_count: Int, helping: Int, first: Str, style: Str) -> Text {
  var rows = ""
  for grave in 1..=grave_count {
    name = "{first[..1]}{grave.zero_pad(first.size - 1)}"
    for step, count in [5, 10, 15, 10, 5] {
      rows.add("{name},{style}{grave + step},{count * helping}\n")
    }
  }

  rows
}

// A finds file that has such a chain.
pub fn clear_rows(
  grave_count: Int,
  helping: Int = 1,
  first: Str = "G01",
  style: Str = "s",
) -> Text {
  "grave,style,count\n" + chain_rows(grave_count, helping, first, style)
}

// A clear order with more graves beside it. "X:x=40,s6=1 E:" gives X those finds, and E none.
pub fn clear_with(grave_count: Int, others: Str, relations: Str = "", helping: Int = 1) -> Survey {
  var rows = clear_rows(grave_count, helping)
  for word in others.words() {
    (grave, some(finds)) = word.cut(':') else panic("a grave's name ends with a colon")
    for find in finds.split(',') {
      rows.add("{grave},{if find == "" { "," } else { find.replace("=", ",") }}\n")
    }
  }

  read_survey(rows, relations_file(relations))
}

// Twenty clear graves, a second cluster, three empty graves, and up to three odd groups that hang
// on an earlier one or on the twenty. The relations pay no heed to styles, and may run in a circle.
pub fn with_odd_groups(seed: Int) -> Survey {
  var rng = random.new(seed), others = "P:p=50 Q:p=50,q=50 R:q=50 D: E: F:"
  var hosts = List.filled_by(20, at => "s{at + 3}")
  for name in ["X", "Y", "Z"].first_items(rng.between(1, 3)) {
    size = rng.between(2, 3)
    for at in 0..size {
      others.add(
        " {name}{at}:{name}{at}={rng.between(100, 900)},{name}{at + 1}={rng.between(100, 900)}"
      )
    }

    for _ in 0..rng.between(1, 3) {
      others.add(" {name}{rng.below(size)}:{hosts[rng.below(hosts.size)]}=1")
    }

    hosts.push("{name}1")
  }

  var found = clear_with(20, others, helping: 40)
  all = List.filled_by(found.graves.size, grave => Size(grave))
  choices = all + all.filter(grave => not found.graves[grave].name.starts_with("G"))
  for line in 0..rng.between(0, 12) {
    (earlier, later) = (choices[rng.below(choices.size)], choices[rng.below(choices.size)])
    found.relations.push(Relation { earlier, later, line })
  }

  found
}

// `periods` has the numbers of each period's graves, earliest period first.
pub data Periods { survey: Survey, periods: List<List<Size>> }

// Three to five periods in a clear order, each with one to four graves of one mix. A grave has
// `fewest` to 200 finds of each style, and its name says nothing of its age. `others` is as in
// `clear_with`, and their names have to sort before P.
pub fn periods(edit rng: random.Rng, fewest: Int, clear_count: Int, others: Str) -> Periods {
  var numbers = List.filled_by(20, number => number), words = "{others}", names = List<List<Text>>()
  rng.shuffle(edit numbers)
  for period in 0..rng.between(3, 5) {
    names.push(numbers[4 * period..][..rng.between(1, 4)].map(number => "P{number}"))
    for name in names[period] {
      count = if rng.chance(0.5) { fewest } else { 200 }
      words.add(" {name}:p{period}={count},p{period + 1}={count}")
    }
  }

  found = clear_with(clear_count, words, helping: 40)
  Periods { periods: names.map(own => own.map(name => number_of(found, name))), survey: found }
}

// Two clusters, either of which may lead, with empty graves, graves of one mix and perhaps an
// offshoot. The relations pay no heed to styles, and some graves may be left out or on a circle.
pub fn tangled_survey(seed: Int) -> Survey {
  var rng = random.new(seed)
  (clear_count, others) = if rng.chance(0.3) {
    (12, "A: B: C:x=40,s6=1 D:x=40,y=40 E:y=40")
  } else {
    (rng.below(10), "A: B:")
  }

  var found = periods(edit rng, 20, clear_count, others).survey
  size = found.graves.size
  for _ in 0..rng.between(1, 9) {
    (earlier, later) = (rng.below(size), rng.below(size))
    relate(edit found, earlier, later)
  }

  for _ in 0..rng.below(3) {
    grave = rng.below(size)
    found.relations.push(Relation { earlier: grave, later: grave, line: found.relations.size + 2 })
  }

  if rng.chance(0.3) { found.min_finds = 50 }
  numbered(found)
}

pub fn number_of(found: Survey, name: Str) -> Size {
  found.graves.find_where(grave => grave.name == name) else panic("the survey has that grave")
}

// Adds the relation, unless it would close a circle.
pub fn relate(edit found: Survey, earlier: Size, later: Size) {
  if earlier == later or stated_order(found)[later][earlier] { return }
  found.relations.push(Relation { earlier, later, line: found.relations.size + 2 })
}

pub fn one_of(graves: [Size], edit rng: random.Rng) -> Size { graves[rng.below(graves.size)] }
