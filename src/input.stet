// Reads a survey from its two CSV files.
import csv
import unicode
import ./survey { Count, Find, Grave, Relation, Survey }

pub data Mistake { line: Size, problem: Problem }

pub type Problem =
  | missing_column(Text)
  | no_grave
  | no_style
  | bad_count(Text)
  | too_many_finds
  | unknown_grave(Text)

pub fn Problem.message(self) -> Text {
  match self {
    :missing_column(name) => "the header has no column called \"{name}\""
    :no_grave => "a grave's name is missing"
    :no_style => "there's a count but no style"
    :bad_count(cell) => "expected a count of 0 or more, but got \"{cell}\""
    :too_many_finds => "the counts are too large to add up"
    :unknown_grave(name) =>
      "grave \"{name}\" isn't in the finds file (if it's empty, list it there with no style)"
  }
}

// Gives each name a number, whatever its case and however its accents were typed.
type Names { numbers: Map<Text, Size> = Map(), spellings: List<Text> = [] }

fn Names.number(edit self, name: Str) -> Size {
  number = @numbers.get_or_insert(unicode.name_key(name), @spellings.size)
  if number == @spellings.size { @spellings.push(name) }
  number
}

fn Names.alphabetical(self) -> List<Size> {
  @numbers.entry_list().sorted_by(entry => entry.key[..]).map(entry => entry.value)
}

fn open_table(text: Str) -> csv.Reader {
  var reader = csv.named_reader(text, csv.guess_separator(text))
  reader.rename_columns(name => name.trim().lower_ascii())
  reader
}

fn column(reader: csv.Reader, name: Str) -> Size {
  reader.names.find_where(heading => heading == name)
    else fail Mistake { line: reader.line, problem: :missing_column(name) }
}

fn is_blank_row(reader: csv.Reader) -> Bool { reader.row.all(cell => unicode.trim(cell) == "") }

fn grave_name(reader: csv.Reader, at: Size) -> Str {
  name = unicode.trim(reader.row[at])
  if name == "" { fail Mistake { line: reader.line, problem: :no_grave } }
  name
}

// How many objects a row records. `cell` is none if the file has no counts.
fn row_count(style: Str, cell: Str?) -> Int {
  digits = cell else return if style == "" { 0 } else { 1 }
  if style == "" and digits == "" { return 0 }
  count = digits.to_int() else fail Problem.bad_count(digits)
  if count < 0 { fail Problem.bad_count(digits) }
  if style == "" and count > 0 { fail Problem.no_style }
  count
}

// Reads rows of `grave,style,count`. The survey that it returns has no relations.
pub fn read_finds(text: Str) -> Survey {
  var reader = open_table(text)
  grave_at = column(reader, "grave")
  style_at = column(reader, "style")

  // A wider file has to have counts, so that a column called "quantity" isn't silently ignored.
  count_at: Size? = if reader.names.size > 2 { column(reader, "count") } else { none }

  var graves = Names {}, styles = Names {}, counts = Map<(Size, Size), Int>(), total = 0
  while reader.next() {
    if is_blank_row(reader) { continue }
    line = reader.line
    grave = graves.number(grave_name(reader, grave_at))
    style = unicode.trim(reader.row[style_at])
    cell: Str? = if count_at is some(at) { unicode.trim(reader.row[at]) } else { none }
    count = row_count(style, cell) catch problem { fail Mistake { line, problem } }

    // Since the total fits, so does every later sum of counts.
    total = total.checked_add(count) else fail Mistake { line, problem: :too_many_finds }
    if count > 0 {
      counts.get_or_insert((grave, styles.number(style)), 0) += count
    }
  }

  alphabetical_survey(graves, styles, counts)
}

// Numbers graves and styles by name, so that the order of a file's rows can't sway the result.
fn alphabetical_survey(graves: Names, styles: Names, counts: Map<(Size, Size), Int>) -> Survey {
  style_order = styles.alphabetical()
  var renumbered: List<Size> = List.filled(style_order.size, 0)
  for position, style in style_order { renumbered[style] = position }

  var finds = List.filled(graves.spellings.size, List<Find>())
  for (grave, style), count in counts {
    finds[grave].push(Find { style: renumbered[style], count: Count(count) })
  }

  Survey {
    graves: graves.alphabetical().map(grave => Grave {
      name: graves.spellings[grave],
      finds: finds[grave].sorted_by(find => find.style),
    }),
    styles: style_order.map(style => styles.spellings[style]),
  }
}

// Reads rows of `earlier,later`.
pub fn read_relations(text: Str, graves: [Grave]) -> List<Relation> {
  var numbers = Map<Text, Size>()
  for number, grave in graves { numbers[unicode.name_key(grave.name)] = number }

  var reader = open_table(text), relations = List<Relation>()
  earlier_at = column(reader, "earlier")
  later_at = column(reader, "later")
  while reader.next() {
    if is_blank_row(reader) { continue }
    earlier = known_grave(reader, earlier_at, numbers)
    later = known_grave(reader, later_at, numbers)
    relations.push(Relation { earlier, later, line: reader.line })
  }

  relations
}

fn known_grave(reader: csv.Reader, at: Size, numbers: Map<Text, Size>) -> Size {
  name = grave_name(reader, at)
  numbers.get(unicode.name_key(name))
    else fail Mistake { line: reader.line, problem: :unknown_grave(name) }
}
