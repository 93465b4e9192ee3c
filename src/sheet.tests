// Extra columns often have the same heading, or none. Any cell may have another file's separator.
const headings: List<Text> = ["note", "Note", "", " ", "l, w, h, d", "a;b;c;d", "a|b|c|d"]

const cells: List<Text> = [
  "Weld",
  "Måling",
  "7",
  `5" pipe`,
  "Arm, left",
  "a, b, c, d",
  "a;b;c;d",
  "a|b|c|d",
  "a\tb",
]

// These are positions in the lists above, and wrap around.
data Column { heading: u8, cells: [u8; 3] }

// A spreadsheet quotes a cell only if it has a quote, or that file's own separator.
fn saved(rows: [List<Text>], separator: Str) -> Text {
  var text = ""
  for row in rows {
    written = row.map(cell => {
      if cell.has('"') or cell.contains(separator) {
        `"` + cell.replace(`"`, `""`) + `"`
      } else {
        cell
      }
    })

    text.add("{written.join(separator)}\r\n")
  }

  text
}

test "the wanted cells are read back as they were saved, whatever is beside them" (
  drawn: [Column; 6],
  place: u8,
) {
  wanted: List<Text> = each(["station"], ["time", "station", "state"])
  columns = drawn[..wanted.size + each(0..=3)]
  first = place % (columns.size - wanted.size + 1)
  var header = columns.map(column => headings[column.heading % headings.size])
  for index, name in wanted { header[first + index] = name }
  rows = List.filled_by(3, row => columns.map(column => cells[column.cells[row] % cells.size]))
  sheet = Sheet { name: "f", text: saved([header] + rows, each(",", ";", "\t", "|")) }

  var found = List<List<Text>>()
  sheet.each_row(
    wanted.map(name => name[..]),
    row => found.push(wanted.map(name => "{row.cell(name)}")),
  )
  expect found == rows.map(row => copy row[first..first + wanted.size])
}
