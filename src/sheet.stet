// What the input files have in common: rows of CSV cells, names and percentages.
import csv
import unicode
import ./matchups { Points }

// Why a file is refused, with a line of text for each problem.
pub data Refusal { problems: List<Text> }

// In a tweak, this stands for every opponent, so it can't be a faction's name.
pub const everyone = "*"

pub data Row { line: Size, cells: List<Text> }

pub fn refusal(problem: Str) -> Refusal { Refusal { problems: [problem] } }

pub fn Row.refusal(self, problem: Str) -> Refusal { refusal("line {@line}: {problem}") }

// Returns the first row and the rest, with every cell trimmed. Rows of empty cells, which
// spreadsheets leave behind, are dropped. Every other row has to be as long as the first.
pub fn read(text: Str) -> (Row, List<Row>) {
  // The marks go first, since one can be outside a cell's quotes.
  unmarked = unicode.split_where(text, char => is_direction_mark(char)).join("")
  strict = csv.repair(unmarked, ',', csv.Leniency { trim_around_quotes: true })
  var reader = csv.reader(strict, ','), rows = List<Row>()
  while reader.next() catch e { fail refusal("line {e.line}: {e.kind.message()}") } {
    cells = reader.row.map(cell => Text(unicode.trim(cell)))
    if cells.any(cell => not cell.is_empty()) { rows.push(Row { line: reader.line, cells }) }
  }

  if rows.is_empty() { fail refusal("the file is empty") }
  header = rows.remove(0)
  if header.cells.size < 2 {
    fail header.refusal("expected a header with commas between its cells")
  }

  for row in rows {
    if row.cells.size != header.cells.size {
      fail row.refusal("expected {header.cells.size} cells, but found {row.cells.size}")
    }
  }

  (header, rows)
}

// Text that's pasted from Hebrew or Arabic often has these, and they can't be seen.
fn is_direction_mark(char: Char) -> Bool {
  Int(char) is 0x61c | 0x200e | 0x200f | 0x202a..=0x202e | 0x2066..=0x2069
}

// Returns the name in this column, which is then safe to print.
pub fn Row.name(self, column: Size) -> Text {
  claim if succeeds { result == @cells[column] }

  name = @cells[column]
  if name_key(name).is_empty() { fail @refusal("the name in column {column + 1} is empty") }
  if name.char_list().any(char => char.is_unsafe_to_print()) {
    fail @refusal("the name in column {column + 1} has a line break or a control character")
  }

  name
}

// What a reader sees of a name: its words, whatever their case and whichever spaces part them.
pub fn name_key(name: Str) -> Text {
  visible = unicode.split_where(name, char => unicode.is_default_ignorable(char)).join("")
  unicode.name_key(unicode.words(visible).join(" "))
}

pub spec fn is_same_name(a: Str, b: Str) -> Bool { name_key(a) == name_key(b) }

// The row begins with the name.
pub spec fn Row.is_for(self, name: Str) -> Bool {
  @cells.size > 0 and is_same_name(name, @cells[0])
}

pub spec fn are_distinct(names: [Text]) -> Bool {
  every a in 0..names.size {
    every b in 0..a { not is_same_name(names[a], names[b]) }
  }
}

pub fn find_name(names: [Text], name: Str) -> Size? {
  claim if result is some(at) { at < names.size and is_same_name(names[at], name) }
  claim if result is none {
    every known in names { not is_same_name(known, name) }
  }

  key = name_key(name)
  names.find_where(known => name_key(known) == key)
}

// Reads a cell such as 55, 52.5% or -3.
pub fn read_points(cell: Str) -> Points? { Points.read(unicode.trim(cell.trim_suffix("%"))) }
