import random

fn listing(text: Str) -> Text {
  found = read_finds(text)
  found.graves
    .map(grave => {
      finds = grave.finds.map(find => " {found.styles[find.style]}={find.count}")
      "{grave.name}:{finds.join("")}"
    })
    .join("; ")
}

fn finds_mistake(text: Str) -> Text {
  _ = read_finds(text) catch Mistake(mistake) {
    return "{mistake.line}: {mistake.problem.message()}"
  }

  "accepted"
}

test "repeated rows add up, and graves and styles are sorted by name" {
  expect listing("grave,style,count\nB,pot,2\nA,pot,1\nB,bit,1\nB,pot,3\n")
    == "A: pot=1; B: bit=1 pot=5"
}

test "without counts, each row is one object" {
  expect listing("grave,style\nA,pot\nA,pot\nB,\n") == "A: pot=2; B:"
}

test "a grave with no style or a count of 0 is kept, with no finds" {
  expect listing("grave,style,count\nA,,\nB,pot,0\nC,,0\n") == "A:; B:; C:"
}

test "names match whatever their case, spacing or Unicode form" {
  expect listing("grave,style\nАлтай 1,Дөрөө\n алтаи\u{306} 1 ,ДӨРӨӨ\n") == "Алтай 1: Дөрөө=2"
}

test "a spreadsheet's export is read" {
  expect listing("\u{feff}Count;Note; Style;GRAVE\r\n2;worn;\"pot; grey\";A\r\n;;;\r\n")
    == "A: pot; grey=2"
}

test "a mistake in the finds is refused, with its line" {
  header = "grave,style,count\n"
  expect finds_mistake("") == `1: the header has no column called "grave"`
  expect finds_mistake("grave,style,quantity\n") == `1: the header has no column called "count"`
  expect finds_mistake("{header}A,pot,1\n,pot,1\n") == "3: a grave's name is missing"
  expect finds_mistake("{header}A,,2\n") == "2: there's a count but no style"
  expect finds_mistake("{header}A,pot,{Int.max_value()}\nB,bit,1\n")
    == "3: the counts are too large to add up"

  cell = each("", "-1", "1.5", "many", "99999999999999999999")
  expect finds_mistake("{header}A,pot,{cell}\n")
    == "2: expected a count of 0 or more, but got \"{cell}\""
}

test "relations name graves from the finds" {
  graves = read_finds("grave,style\nA,\nB,\n").graves
  expect read_relations("later,earlier\n\na,B\n", graves)
    == [Relation { earlier: 1, later: 0, line: 3 }]
  expect read_relations("earlier,later\nA,C\n", graves) fails Mistake {
    line: 2,
    problem: :unknown_grave("C"),
  }

  expect read_relations("earlier,later\nA,\n", graves) fails Mistake { line: 2, problem: :no_grave }
  expect read_relations("A,B\n", graves) fails Mistake {
    line: 1,
    problem: :missing_column("earlier"),
  }
}

test "a spreadsheet's empty row of relations is skipped, and still counts as a line" {
  graves = read_finds("grave,style\nA,\nB,\n").graves
  expect read_relations("earlier,later\n, \nA,B\n", graves)
    == [Relation { earlier: 0, later: 1, line: 3 }]
}

test "damaged finds are read or refused, with no panic" (position: u8, new_byte: u8?) {
  var bytes = copy "grave,style,count\nA,\"pot\",12\r\nB,,\n".bytes
  at = Int(position) % bytes.size
  if new_byte is some(byte) { bytes[at] = byte } else { bytes.truncate(at) }
  found = read_finds(bytes.utf8_lossy()) catch _ { return }
  expect found.graves.all(grave => grave.finds.all(find => find.style < found.styles.size))
}

test "a cell is refused just if it has a line break and a row's worth of separators" {
  (header, refusal) = ("grave,style,count,note\n", Problem.stray_quote.message())
  expect finds_mistake("{header}A,x,1,\"a,b,\nc\"\n") == "accepted"
  expect finds_mistake("{header}A,x,1,\"a,b,c,d\"\n") == "accepted"
  expect finds_mistake("{header}A,x,1,\"a;b;\nc;d\"\n") == "accepted"
  expect finds_mistake("{header}A,x,1,\"a\nb\"\n\nB,x,1,\"a,b,\nc,d\"\n") == "5: {refusal}"
  expect finds_mistake("grave,style,count,\"\nA,x,1,\"\nB,x,1,\n") == "1: {refusal}"
  expect finds_mistake("{header}A,x,\"\nB,x,1,\"\n") == "2: {refusal}"
}

// A header and five rows, with up to three quote marks strewn among the cells' edges. Its columns
// come in any order, and up to two are empty notes. A # in a cell is the row's number.
fn with_stray_quotes(columns: [(Str, Str)], seed: Int) -> Text {
  var rng = random.new(seed)
  var shuffled = columns + [("note", ""), ("more", "")].first_items(rng.below(3))
  rng.shuffle(edit shuffled)
  var rows: List<List<Text>> = [shuffled.map(((heading, _)) => "{heading}")]
  for row in 0..5 {
    rows.push(shuffled.map(((_, cell)) => cell.replace("#", "{row}")))
  }

  // Marks in one column are the likeliest to pass for good CSV.
  usual = rng.below(shuffled.size)
  for _ in 0..rng.between(1, 3) {
    (row, at) =
      (rng.below(rows.size), if rng.chance(0.7) { usual } else { rng.below(shuffled.size) })
    rows[row][at] = if rng.chance(0.5) { "\"{rows[row][at]}" } else { "{rows[row][at]}\"" }
  }

  separator = [",", ";", "\t"][rng.below(3)]
  rows.map(row => row.join(separator)).join(if rng.chance(0.5) { "\n" } else { "\r\n" })
}

test "stray quote marks never silently lose a row of finds" (seed: u32) {
  for attempt in 0..50 {
    text = with_stray_quotes([("grave", "G#"), ("style", "x"), ("count", "1")], Int(seed) + attempt)
    found = read_finds(text) catch _ { continue }
    expect found.graves.size == 5
  }
}

test "nor a relation" (seed: u32) {
  graves = read_finds("grave,style\nA,\nG0,\nG1,\nG2,\nG3,\nG4,\n").graves
  for attempt in 0..50 {
    text = with_stray_quotes([("earlier", "A"), ("later", "G#")], Int(seed) + attempt)
    relations = read_relations(text, graves) catch _ { continue }
    expect relations.size == 5
  }
}
