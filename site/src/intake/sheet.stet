// Cells that were copied from a spreadsheet, saved as CSV, or typed with bars between them.
import csv
import text_search
import unicode

// Something that the reader has to mend, in a sentence that says how.
pub data Problem { message: Text }

// `number` is the one that a spreadsheet shows beside the row.
pub data Row { number: Int, cells: List<Text> }

pub fn Row.cell(self, column: Size) -> Str {
  claim if column < @cells.size { result == @cells[column] }

  @cells.get(column) else ""
}

pub fn separator(text: Str) -> csv.Separator {
  lines = text.lines()
  first_line = lines.first_where(line => not line.is_blank()) else return ','
  if first_line.has('\t') { return '\t' }
  guess = csv.guess_separator(text)
  if not first_line.contains(" | ") { return guess }

  // The bar is only part of a heading if another row is split without one.
  is_file = first_line.has(guess) and lines.any(line => line.has(guess) and not line.has('|'))
  if is_file { guess } else { '|' }
}

// The rows that have anything in them, with their cells trimmed.
pub fn rows(text: Str) -> List<Row> fails Problem {
  between = separator(text)

  // On the clipboard, a spreadsheet leaves the quotes in a cell of one line as they were typed.
  repaired = csv.repair(text, between, csv.Leniency { quotes: :allow_stray })
  var reader = csv.reader(repaired, between), found = List<Row>()
  loop {
    has_row = reader.next() catch e {
      fail Problem { message: "Line {e.line} can't be read, because {e.kind.message()}." }
    }

    if not has_row { return found }
    cells: List<Text> = reader.row.map(cell => unicode.trim(cell))
    if cells.any(cell => not cell.is_empty()) {
      found.push(Row { number: reader.row_number, cells })
    }
  }
}

// A heading as it can be written in a guide, on one line and with no bars.
pub fn plain_heading(heading: Str) -> Text { heading.replace("|", " ").words().list().join(" ") }

pub fn is_same_heading(a: Str, b: Str) -> Bool {
  text_search.equals_no_case(plain_heading(a), plain_heading(b))
}
