import ./samples { Sample }
import ./thin_links { Span }
import ./trials { Resampling }

test "runs of weak gaps, thin gaps and a weak direction are listed" {
  weighed: List<Gap> = [:open, :styles(60), :known, :styles(99), :styles(99), :open]
  thin: List<Span> = [Span { first: 3, last: 4 }]
  sequence = Sequence { entries: [], gaps: weighed, thin, direction: :backed(74), trial_count: 100 }
  expect barely_supported(sequence) == [
    ("1-7", "the styles could run the other way"),
    ("1-3", "neighbors could easily change places"),
    ("6-7", "neighbors could easily change places"),
    ("4-5", "no more than one find ties the graves above to those below"),
  ]
}

test "too few resamples put a whole sequence in doubt, unless relations order all of it" {
  firm = Sequence {
    entries: [],
    gaps: [:known, :styles(100)],
    thin: [],
    direction: :backed(75),
    trial_count: 100,
  }

  expect barely_supported(firm) == []
  expect barely_supported(Sequence { ..firm, trial_count: 99 })
    == [("1-3", "with under 100 resamples, the ranges and percentages may be chance")]
  expect barely_supported(Sequence { ..firm, gaps: [:known, :known], trial_count: 1 }) == []
}

test "a long sequence's bars are scaled down" {
  expect range_bar(Entry { grave: 0, first: 200, last: 239 }, 215, 240)
    == "|                    -o--|"
}

fn report_of(found: Survey, seed: Int = 1) -> Text {
  var report = List<u8>()
  write(
    found,
    seriation.seriate(found, Resampling { count: 20, seed }),
    piece => report.extend(piece),
  )
  report.into_text() else panic("the report is text")
}

// A grave's line in a report. An unplaced grave has no sequence.
type Line { grave: Int, sequence: Int? }

// Reads a Sample's report back, as a person would.
fn grave_lines(report: Str) -> List<Line> {
  var lines = List<Line>(), sequence = 0
  for text in report.lines() {
    [first, second, ..] = text.words().list() else continue
    if first == "Sequence" { sequence += 1 }
    if grave_number(first) is some(grave) { lines.push(Line { grave, sequence: none }) }
    if grave_number(second) is some(grave) { lines.push(Line { grave, sequence }) }
  }

  lines
}

fn grave_number(word: Str) -> Int? { (try word.strip_prefix("G")).to_int() }

// `is_consistent` turns every relation one way, since most generated sets of them have a circle.
test "the printed report keeps the rules" (sample: Sample, is_consistent: Bool) {
  one_way =
    sample.relations.filter(((a, b)) => a != b).map(((a, b)) => if a > b { (a, b) } else { (b, a) })
  relations = if is_consistent { one_way } else { sample.relations }
  found = Sample { ..sample, relations }.survey()
  report = report_of(found)
  lines = grave_lines(report)
  size = found.graves.size
  expect lines.map(line => line.grave).sorted() == List.filled_by(size, grave => grave)

  sound = samples.uncontradicted(found)
  for relation in found.relations {
    expect report.contains("line {relation.line} ") == not sound.has(relation)
  }

  implied = samples.closure(size, (a, b) => samples.says_earlier(found.relations, a, b))
  earlier = samples.closure(size, (a, b) => samples.says_earlier(sound, a, b))
  linked = samples.closure(size, (a, b) => {
    samples.share_style(found.graves[a], found.graves[b]) or earlier[a][b] or earlier[b][a]
  })

  for at, below in lines {
    for above in lines[..at] {
      (a, b) = (above.grave, below.grave)
      are_together = above.sequence is not none and above.sequence == below.sequence
      expect are_together == (linked[a][b] and not implied[a][a] and not implied[b][b])
      expect not (are_together and earlier[b][a])
    }
  }
}

test "the seed doesn't change the sequences" (sample: Sample, seed: Int) {
  found = sample.survey()
  expect grave_lines(report_of(found, seed)) == grave_lines(report_of(found))
}

test "the order of the files' rows changes only the line numbers" (sample: Sample) {
  turned = Sample { finds: sample.finds.reversed(), relations: sample.relations.reversed() }
  expect report_of(turned.survey()).lines().filter(line => not line.starts_with("  line "))
    == report_of(sample.survey()).lines().filter(line => not line.starts_with("  line "))
}

// The plain version, which makes every cell of the chart and lays the whole table out at once.
fn plain_table(found: Survey, sequence: Sequence, styles: [Size]) -> Text {
  var counts: List<List<Int>> = [List.filled_by(styles.size, at => at + 1)]
  for entry in sequence.entries {
    finds = found.graves[entry.grave].finds
    counts.push(styles.map(style => finds.sum(find => if find.style == style {
      find.count
    } else {
      0
    })))
  }

  widths = List.filled_by(styles.size, at => counts.map(row => "{row[at]}".size).max() else 0)
  chart = counts.map(row => {
    List
      .filled_by(
        row.size,
        at => (if row[at] == 0 { "." } else { "{row[at]}" }).pad_start(widths[at]),
      )
      .join(" ")
  })

  var rows: List<List<Text>> = [["#", "grave", "range", "", "next", chart[0]]]
  for position, entry in sequence.entries {
    rows.push([
      "{position + 1}",
      found.graves[entry.grave].name,
      span(entry.first, entry.last),
      range_bar(entry, position, sequence.entries.size),
      sequence.gaps.get(position).map(gap => gap_text(gap)) else "",
      chart[position + 1],
    ])
  }

  unicode.format_table(rows, [:right, :left, :right, :left, :right])
}

fn expect_plain_tables(found: Survey) {
  for sequence in seriation.seriate(found, Resampling { count: 3, seed: 1 }).sequences {
    finds = Chart.of(found.graves, sequence.entries.map(entry => entry.grave))
    var table = List<u8>()
    write_table(found, sequence, finds, piece => table.extend(piece))
    expect table.utf8() == plain_table(found, sequence, finds.styles)
  }
}

test "any survey's tables are the plain version's" (sample: Sample, name: Text) {
  var found = sample.survey()
  found.graves[0].name.add(name)
  expect_plain_tables(found)
}

test "a table of several pieces is the plain version's" {
  expect_plain_tables(samples.regional(200, 150, 12, 9, 1))
}

test "a table with no chart is the plain version's" {
  expect_plain_tables(samples.sketch("A: B: C:", "A<B A<C"))
}
