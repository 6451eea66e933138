// Tests of how a report is laid out. The report_*.tests files check what it says, a subject each.
import ./printed { report_of }
import ./samples { Sample }
import ./trials { Resampling }

fn doubt(kind: doubts.Kind, first: Size, last: Size) -> Doubt {
  Doubt { kind, span: Span { first, last } }
}

// The lines under "Barely supported" for sequence 2, whose graves are A to I.
fn lines_for(found: [Doubt], phasing: Phasing = :not_asked) -> List<(Text, Text)> {
  entries = List.filled_by(9, grave => support.Entry { grave, range: Span.whole(9) })
  sequence = Sequence { entries, gaps: [], direction: :unknown, doubts: found }
  barely_supported(samples.sketch("A: B: C: D: E: F: G: H: I:"), 2, sequence, phasing)
}

test "runs of weak gaps, thin gaps and a weak direction are listed" {
  weighed: List<Gap> = [:open, :styles(60), :known, :styles(99), :styles(99), :open]
  expect lines_for([doubt(:thin_link, 3, 4)] + doubts.about_figures(weighed, :backed(74), 100)) == [
    ("1-7", "the styles could run the other way"),
    ("1-3", "neighbors could easily change places"),
    ("6-7", "neighbors could easily change places"),
    ("4-5", "no more than one find ties the graves above to those below"),
  ]
}

test "too few resamples put a whole sequence in doubt, unless relations order all of it" {
  firm: List<Gap> = [:known, :styles(100)]
  expect doubts.about_figures(firm, :backed(75), 100) == []
  expect lines_for(doubts.about_figures(firm, :backed(75), 99))
    == [("1-3", "with under 100 resamples, the ranges and percentages may be chance")]
  expect doubts.about_figures([:known, :known], :backed(75), 1) == []
}

test "every kind of doubt has its place in the list, and so do phases with few firm graves" {
  found = [
    doubt(:opposed_relation, 1, 2),
    doubt(:offshoot(1), 0, 0),
    doubt(:thin_link, 7, 8),
    doubt(:weak_gaps, 3, 4),
    doubt(:rival_branch, 1, 8),
    doubt(:other_trend, 1, 8),
    doubt(:close_graves, 0, 8),
    doubt(:weak_direction, 0, 8),
    doubt(:few_trials, 0, 8),
  ]

  listed = [(0, 1, 0), (2, 4, 1), (5, 8, 1)].map(((first, last, firm)) => Phase {
    span: Span { first: Size(first), last: Size(last) },
    firm_count: Size(firm),
    marks: Map(),
  })

  expect lines_for(found, :divided(phases.Division { phases: listed, standings: [] })) == [
    ("1-9", "with under 100 resamples, the ranges and percentages may be chance"),
    ("1-9", "the styles could run the other way"),
    ("1-9", "only relations between close graves give the direction"),
    ("2-9", "resamples often find a different main trend"),
    ("2-9", "another branch could as well have been set aside"),
    ("4-5", "neighbors could easily change places"),
    ("8-9", "no more than one find ties the graves above to those below"),
    ("1-2", "phase 2a has few firm graves"),
    ("6-9", "phase 2c has few firm graves"),
    ("1", "an offshoot, tied to the rest by only 1 find"),
    ("2-3", "the styles would put C before B"),
  ]
}

test "a long sequence's bars are scaled down" {
  expect range_bar(Span { first: 200, last: 239 }, 215, 240) == "|                    -o--|"
}

test "a report of two sequences says that they aren't in order" {
  warning = "their numbers say nothing about age"
  expect report_of(samples.sketch("A:a B:a X:x Y:x")).contains(warning)
  expect not report_of(samples.sketch("A:a B:a X:x")).contains(warning)
}

// The plain version, which makes every cell of the chart and lays the whole table out at once.
fn plain_table(found: Survey, sequence: Sequence, styles: [Size]) -> Text {
  var counts: List<List<Int>> = [List.filled_by(styles.size, at => at + 1)]
  for entry in sequence.entries {
    finds = found.graves[entry.grave].finds
    counts.push(styles.map(style => finds.sum(find => if find.style == style {
      find.count
    } else {
      0
    })))
  }

  widths = List.filled_by(styles.size, at => counts.map(row => "{row[at]}".size).max() else 0)
  chart = counts.map(row => {
    List
      .filled_by(
        row.size,
        at => (if row[at] == 0 { "." } else { "{row[at]}" }).pad_start(widths[at]),
      )
      .join(" ")
  })

  var rows: List<List<Text>> = [["#", "grave", "range", "", "next", chart[0]]]
  for position, entry in sequence.entries {
    rows.push([
      "{position + 1}",
      found.graves[entry.grave].name,
      span_text(entry.range),
      range_bar(entry.range, position, sequence.entries.size),
      sequence.gaps.get(position).map(gap => gap_text(gap)) else "",
      chart[position + 1],
    ])
  }

  unicode.format_table(rows, [:right, :left, :right, :left, :right])
}

fn expect_plain_tables(found: Survey) {
  for sequence in seriation.seriate(found, Resampling { count: 3, seed: 1 }).sequences {
    finds = Chart.of(found.graves, sequence.entries.map(entry => entry.grave))
    var table = List<u8>()
    write_table(found, sequence, [], finds, piece => table.extend(piece))
    expect table.utf8() == plain_table(found, sequence, finds.styles)
  }
}

test "any survey's tables are the plain version's" (sample: Sample, name: Text) {
  var found = sample.survey()
  found.graves[0].name.add(name)
  expect_plain_tables(found)
}

test "a table of several pieces is the plain version's" {
  expect_plain_tables(samples.regional(200, 150, 12, 9, 1))
}

test "a table with no chart is the plain version's" {
  expect_plain_tables(samples.sketch("A: B: C:", "A<B A<C"))
}
