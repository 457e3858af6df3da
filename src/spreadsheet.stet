// The whole chart, as a CSV file for a spreadsheet.
import csv
import ./claim_file
import ./coverage
import ./draft { Draft }

// Without this, a spreadsheet may not take the file for UTF-8.
const byte_order_mark = "\u{feff}"

// A writer "for people" would quote more cells than need it, to keep them from running as formulas.
// None can here, since the user's words always follow a label or a number.
pub fn write(contents: Draft) -> Text {
  var writer = csv.Writer.for_programs(',')
  writer.write_row(heading(contents))
  for row in claim_rows(contents) { writer.write_row(row) }
  byte_order_mark + writer.take_text()
}

fn heading(contents: Draft) -> List<Text> {
  var cells: List<Text> = ["Claim"]
  for index, label in contents.labels() { cells.push("{label} {contents.examples[index].name}") }
  cells + ["Remarks"]
}

// Each row has a claim, whether it matches each example, and an empty cell for remarks.
fn claim_rows(contents: Draft) -> List<List<Text>> {
  claim result.size == contents.tree.claims.size
  claim every at in 0..result.size { is_row_of(result[at], contents, at) }

  columns = List.filled_by(contents.examples.size, example => contents.column(example))
  List.filled_by(contents.tree.size(), at => {
    answers: List<Text> = columns.map(column => if column[at] { "yes" } else { "no" })
    [claim_file.printed(at, contents.tree.claims[at])] + answers + [""]
  })
}

// The screen's cells come from `Draft.matches`, which is held to the same `covers`.
spec fn is_row_of(cells: [Text], contents: Draft, at: Size) -> Bool {
  cells.size == contents.examples.size + 2
    and cells[cells.size - 1] == ""
    and every index in 0..contents.examples.size {
      if coverage.covers(contents.tree.claims, at, contents.examples[index].features) {
        cells[index + 1] == "yes"
      } else {
        cells[index + 1] == "no"
      }
    }
}
