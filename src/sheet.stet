// Reads the rows of a CSV file, and words what's wrong with one.
import csv
import unicode
import zone { Zone }
import ./local_time

pub data Sheet { name: Text, text: Text }

pub data InputError { file: Text, line: Int, problem: Text }

pub fn InputError.message(self) -> Text { "{@file}, line {@line}: {@problem}" }

pub fn Sheet.decode(name: Str, contents: [u8]) -> Sheet {
  text = contents.utf8() else {
    index = contents.split('\n').list().find_where(line => line.utf8() is none)
      else panic("one of the lines is at fault")
    fail InputError {
      file: name,
      line: index + 1,
      problem: "this isn't UTF-8, so save the file as CSV UTF-8",
    }
  }

  Sheet { name, text }
}

pub fn Sheet.error(self, line: Int, problem: Str) -> InputError {
  InputError { file: @name, line, problem }
}

pub type Row { sheet: read Sheet, header: [Text], reader: read csv.Reader }

pub fn Row.line(self) -> Int { @reader.line }

pub fn Row.error(self, problem: Str) -> InputError { @sheet.error(@line(), problem) }

// Returns a cell without the spaces around it. No cell may be empty.
pub fn Row.cell(self, column: Str) -> Str {
  position = @header.find_where(name => name == column) else panic("each_row was given this column")
  cell = unicode.trim(@reader.row[position])
  if cell.is_empty() { fail @error("the {column} is empty") }
  cell
}

pub fn Row.time(self, column: Str, local: Zone) -> Moment {
  cell = @cell(column)
  local_time.parse(cell, local) catch problem { fail @error("\"{cell}\" {problem.message()}") }
}

// The header has to have these columns once each, in any order. Other columns and blank rows are
// passed over.
pub fn Sheet.each_row(self, columns: [Str], handle: fn(Row) fails InputError) {
  @read_rows(columns, handle) catch csv.ParseError(e) { fail @error(e.line, "{e.kind.message()}") }
}

// Says whether the header that has the columns `beside` has this one too. It's for `each_row` to
// refuse a header that can't be read.
pub fn Sheet.has_column(self, column: Str, beside: [Str]) -> Bool {
  var reader = csv.reader(@text, @separator(beside))
  header = read_header(edit reader) catch _ { return false }
  header.any(name => name == column)
}

fn read_header(edit reader: csv.Reader) -> List<Text> {
  if reader.next() { reader.row.map(name => name.trim().lower_ascii()) } else { [] }
}

// A tab comes first, since it would otherwise be trimmed from the end of a lone heading.
const separators: List<csv.Separator> = ['\t', ';', ',', '|']

// Nobody types this control character, so it leaves each row of a one-column file whole.
const no_separator: csv.Separator = '\u{1f}'

// Only the header can show the separator, since a spreadsheet leaves the others unquoted in a cell.
fn Sheet.separator(self, columns: [Str]) -> csv.Separator {
  for separator in separators {
    var reader = csv.reader(@text, separator)
    header = read_header(edit reader) catch _ { continue }
    if columns.all(column => header.any(name => name == column)) {
      return if header.size == 1 { no_separator } else { separator }
    }
  }

  // The header will be refused, and this only helps to say what's wrong with it.
  csv.guess_separator(@text)
}

// `csv.named_reader` isn't used, since it refuses a repeated name even among the other columns.
fn Sheet.read_rows(self, columns: [Str], handle: fn(Row) fails InputError) {
  var reader = csv.reader(@text, @separator(columns))
  header = read_header(edit reader)
  for column in columns {
    count = header.count(name => name == column)
    if count == 0 {
      fail @error(reader.line, "the header has no column \"{column}\"")
    }

    if count > 1 { fail @error(reader.line, "two columns have the same name") }
  }

  while reader.next() {
    if reader.row.size != header.size {
      fail @error(reader.line, "a row has a different number of cells than the header")
    }

    if not reader.row.all(cell => cell.is_blank()) { handle(Row { sheet: self, header, reader }) }
  }
}
