// Reads a survey from its two CSV files.
import csv
import unicode
import ./survey { Count, Find, Grave, Relation, Survey }

pub data Mistake { line: Size, problem: Problem }

pub type Problem =
  | missing_column(Text)
  | stray_quote
  | no_grave
  | no_style
  | bad_count(Text)
  | too_many_finds
  | unknown_grave(Text)

pub fn Problem.message(self) -> Text {
  match self {
    :missing_column(name) => "the header has no column called \"{name}\""
    :stray_quote => "a cell seems to hold other rows, so a quote mark may be stray"
    :no_grave => "a grave's name is missing"
    :no_style => "there's a count but no style"
    :bad_count(cell) => "expected a count of 0 or more, but got \"{cell}\""
    :too_many_finds => "the counts are too large to add up"
    :unknown_grave(name) =>
      "grave \"{name}\" isn't in the finds file (if it's empty, list it there with no style)"
  }
}

// Gives each name a number, whatever its case and however its accents were typed.
type Names {
  numbers: Map<Text, Size> = Map(),
  spellings: List<Text> = [],

  // Each name as it was typed, since most come many times and a key is slow to make.
  typed: Map<Text, Size> = Map(),
}

fn Names.number(edit self, name: Str) -> Size {
  if @typed.get(name) is some(known) { return known }

  number = @numbers.get_or_insert(unicode.name_key(name), @spellings.size)
  if number == @spellings.size { @spellings.push(name) }
  @typed[name] = number
  number
}

fn Names.alphabetical(self) -> List<Size> {
  @numbers.entry_list().sorted_by(entry => entry.key[..]).map(entry => entry.value)
}

fn open_table(text: Str) -> csv.Reader {
  separator = csv.guess_separator(text)
  if text.has('"') { refuse_swallowed_rows(text, separator) }
  var reader = csv.named_reader(text, separator)
  reader.rename_columns(name => name.trim().lower_ascii())
  reader
}

// Two stray quote marks, such as ditto marks, make one cell of all that lies between them. This has
// a reader of its own, to see the header and the rows of the wrong length too. It leaves bad CSV
// for the other to report.
fn refuse_swallowed_rows(text: Str, separator: csv.Separator) {
  var reader = csv.reader(text, separator), header_size: Size? = none
  while reader.next() catch _ { return } {
    columns = header_size else reader.row.size
    header_size = columns
    for cell in reader.row {
      has_break = cell.has('\n') or cell.has('\r')
      if has_break and cell.bytes.count(byte => byte == separator) >= columns - 1 {
        fail Mistake { line: reader.line, problem: :stray_quote }
      }
    }
  }
}

fn column(reader: csv.Reader, name: Str) -> Size {
  reader.names.find_where(heading => heading == name)
    else fail Mistake { line: reader.line, problem: :missing_column(name) }
}

fn is_blank_row(reader: csv.Reader) -> Bool { reader.row.all(cell => unicode.trim(cell) == "") }

fn grave_name(reader: csv.Reader, at: Size) -> Str {
  name = unicode.trim(reader.row[at])
  if name == "" { fail Mistake { line: reader.line, problem: :no_grave } }
  name
}

// How many objects a row records. `cell` is none if the file has no counts.
fn row_count(style: Str, cell: Str?) -> Int {
  digits = cell else return if style == "" { 0 } else { 1 }
  if style == "" and digits == "" { return 0 }
  count = digits.to_int() else fail Problem.bad_count(digits)
  if count < 0 { fail Problem.bad_count(digits) }
  if style == "" and count > 0 { fail Problem.no_style }
  count
}

// Reads rows of `grave,style,count`. The survey that it returns has no relations.
pub fn read_finds(text: Str) -> Survey {
  var reader = open_table(text)
  grave_at = column(reader, "grave")
  style_at = column(reader, "style")

  // A wider file has to have counts, so that a column called "quantity" isn't silently ignored.
  count_at: Size? = if reader.names.size > 2 { column(reader, "count") } else { none }

  var graves = Names {}, styles = Names {}, rows = List<(Size, Find)>(), total = 0
  while reader.next() {
    if is_blank_row(reader) { continue }
    line = reader.line
    grave = graves.number(grave_name(reader, grave_at))
    style = unicode.trim(reader.row[style_at])
    cell: Str? = if count_at is some(at) { unicode.trim(reader.row[at]) } else { none }
    count = row_count(style, cell) catch problem { fail Mistake { line, problem } }

    // Since the total fits, so does every later sum of counts.
    total = total.checked_add(count) else fail Mistake { line, problem: :too_many_finds }
    if count > 0 {
      rows.push((grave, Find { style: styles.number(style), count: Count(count) }))
    }
  }

  alphabetical_survey(graves, styles, rows)
}

// Numbers graves and styles by name, so that the order of a file's rows can't sway the result.
fn alphabetical_survey(graves: Names, styles: Names, rows: [(Size, Find)]) -> Survey {
  style_order = styles.alphabetical()
  var renumbered: List<Size> = List.filled(style_order.size, 0)
  for position, style in style_order { renumbered[style] = position }

  var row_counts = List.filled(graves.spellings.size, 0)
  for (grave, _) in rows { row_counts[grave] += 1 }

  var finds = List.filled(graves.spellings.size, List<Find>())
  for grave, edit list in finds { list.reserve(row_counts[grave]) }
  for (grave, find) in rows {
    finds[grave].push(Find { ..find, style: renumbered[find.style] })
  }

  Survey {
    graves: graves.alphabetical().map(grave => Grave {
      name: graves.spellings[grave],
      finds: added_up(replace(edit finds[grave], [])),
    }),
    styles: style_order.map(style => styles.spellings[style]),
  }
}

// Sorts one grave's rows by style, and makes one Find of those that have the same style.
fn added_up(take finds: List<Find>) -> List<Find> {
  finds.sort_by(find => find.style)
  var size = 0
  for at in 0..finds.size {
    if size > 0 and finds[size - 1].style == finds[at].style {
      finds[size - 1].count += finds[at].count
    } else {
      finds[size] = finds[at]
      size += 1
    }
  }

  finds.truncate(size)
  finds
}

// Reads rows of `earlier,later`.
pub fn read_relations(text: Str, graves: [Grave]) -> List<Relation> {
  var numbers = Map<Text, Size>()
  for number, grave in graves { numbers[unicode.name_key(grave.name)] = number }

  var reader = open_table(text), relations = List<Relation>()
  earlier_at = column(reader, "earlier")
  later_at = column(reader, "later")
  while reader.next() {
    if is_blank_row(reader) { continue }
    earlier = known_grave(reader, earlier_at, numbers)
    later = known_grave(reader, later_at, numbers)
    relations.push(Relation { earlier, later, line: reader.line })
  }

  relations
}

fn known_grave(reader: csv.Reader, at: Size, numbers: Map<Text, Size>) -> Size {
  name = grave_name(reader, at)
  numbers.get(unicode.name_key(name))
    else fail Mistake { line: reader.line, problem: :unknown_grave(name) }
}
