// Cells that were copied from a spreadsheet, saved as CSV, or typed with bars between them.
import csv
import text_search
import unicode

// Something that the reader has to mend, in a sentence that says how.
pub data Problem { message: Text }

// `number` is the one that a spreadsheet shows beside the row.
pub data Row { number: Int, cells: List<Text> }

pub fn Row.cell(self, column: Size) -> Str {
  claim if column < @cells.size { result == @cells[column] }

  @cells.get(column) else ""
}

fn top_line(text: Str) -> Str {
  text.lines().first_where(line => not line.is_blank()) else ""
}

pub fn separator(text: Str) -> csv.Separator {
  (lines, first_line) = (text.lines(), top_line(text))
  guess = csv.guess_separator(text)
  if first_line.has('\t') and not has_tabs_only_inside_cells(text, guess) { return '\t' }
  if not first_line.contains(" | ") { return guess }

  // The bar is only part of a heading if another row is split without one.
  is_file = first_line.has(guess) and lines.any(line => line.has(guess) and not line.has('|'))
  if is_file { guess } else { '|' }
}

// It's a whole file with this other separator, and one of its rows has no tab to be split at.
fn has_tabs_only_inside_cells(text: Str, between: csv.Separator) -> Bool {
  if between == '\t' { return false }
  grid = csv.rows(text, between) catch _ { return false }
  grid.all(row => row.size > 1 and row.size == grid[0].size)
    and grid.any(row => not row.any(cell => cell.has('\t')))
}

pub fn rows(text: Str) -> List<Row> fails Problem { split(text, separator(text)) }

// The rows that have anything in them, with their cells trimmed.
pub fn split(text: Str, between: csv.Separator) -> List<Row> fails Problem {
  // On the clipboard, a spreadsheet leaves the quotes in a cell of one line as they were typed.
  // Between bars that were typed by hand, every quote is only text.
  is_typed = between == '|' and top_line(text).contains(" | ")
  quotes: csv.QuoteMode = if is_typed { :off } else { :allow_stray }
  repaired = csv.repair(text, between, csv.Leniency { quotes })
  var reader = csv.reader(repaired, between), found = List<Row>()
  loop {
    has_row = reader.next() catch e {
      if between == '\t' and e.kind is :unclosed_quote | :text_after_quote {
        fail stray_quote(reader.row_number)
      }

      fail Problem { message: "Line {e.line} can't be read, because {e.kind.message()}." }
    }

    if not has_row { return found }
    width = found.first()?.cells.size else reader.row.size
    if between == '\t' and has_swallowed_rows(reader.row, width) {
      fail stray_quote(reader.row_number)
    }

    cells: List<Text> = reader.row.map(cell => unicode.trim(cell))
    if cells.any(cell => not cell.is_empty()) {
      found.push(Row { number: reader.row_number, cells })
    }
  }
}

// A quote that someone left open runs on to the next one in its column. That shows as a cell whose
// lines would each be a whole row, if the quotes were only text.
fn has_swallowed_rows(cells: [Text], width: Size) -> Bool {
  for column, cell in cells {
    if not (cell.has('\t') and cell.has('\n')) { continue }
    in_place = "\t".repeat(column) + cell + "\t".repeat(cells.size - 1 - column)
    if in_place.split('\n').all(line => line.split('\t').list().size == width) { return true }
  }

  false
}

// The clipboard can't say whether a quote was typed or was added, but a file can.
fn stray_quote(row_number: Int) -> Problem {
  Problem {
    message: "Row {row_number} has a cell that begins with a quote, and it isn't clear where that cell ends. Take the quote out, or save the sheet as “CSV UTF-8” and open that file.",
  }
}

// A heading as it can be written in a guide, on one line and with no bars.
pub fn plain_heading(heading: Str) -> Text { heading.replace("|", " ").words().list().join(" ") }

pub fn is_same_heading(a: Str, b: Str) -> Bool {
  text_search.equals_no_case(plain_heading(a), plain_heading(b))
}
