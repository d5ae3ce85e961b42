// Reads the CSV files that the photographer keeps by hand or in a spreadsheet.
import csv

pub data Invalid { line: Int, message: Text }

// Returns each row with its line number. The columns in `optional` may be left out.
pub fn rows<T: csv.Csv + Owned>(text: Str, optional: [Str]) -> List<(Int, T)> {
  read_rows<T>(text, optional) catch failure {
    fail match failure {
      csv.ParseError(e) => Invalid { line: e.line, message: "{e.kind.message()}" }
      csv.RecordError(e) => Invalid { line: e.line, message: "{e.column}: {e.message}" }
      Invalid(e) => e
    }
  }
}

fn read_rows<T: csv.Csv + Owned>(text: Str, optional: [Str]) -> List<(Int, T)> {
  var reader = csv.named_reader(text, csv.guess_separator(text))
  reader.rename_columns(name => name.trim().lower_ascii())

  // Without this, a file of one row and no header would pass for an empty list.
  for column in csv.column_names<T>() {
    if not reader.names.has(column) and not optional.has(column) {
      fail Invalid { line: 1, message: "the header has no column named {column}" }
    }
  }

  options = csv.RecordOptions { allow_missing: optional, trim_cells: true }
  var found = List<(Int, T)>()
  while reader.next() {
    // A spreadsheet writes an empty row as its separators alone.
    if reader.row.all(cell => cell.is_blank()) { continue }
    found.push((reader.line, reader.decode<T>(options)))
  }

  found
}
