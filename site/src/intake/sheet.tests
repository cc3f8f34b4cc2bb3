// The claims on matching a question to its column take this function's word for it.
test is_same_heading {
  "Need", "nEED"                               => true
  "Études", "ÉTUDES"                           => true
  "Work | study\r\nplans", "Work  study plans" => true
  "Need", "Needs"                              => false
  "Financial need", "Need"                     => false
  "Essay 1", "Essay 2"                         => false
  "Résumé", "Resume"                           => false
  "", "Need"                                   => false
}

// What a cell can have between two words that could be taken for the end of it.
table Snag  | text: Str {
  space     | " "
  comma     | ", "
  semicolon | ";"
  bar       | " | "
  quote     | "\""
  new_line  | "\n"
  tab       | "\t"
}

table Format | between: csv.Separator {
  clipboard  | '\t'
  commas     | ','
}

// As spreadsheets do, this leaves a quote alone on the clipboard unless the cell has several lines.
fn written(cell: Str, format: Format) -> Text {
  needs_quotes = cell.has('\n') or cell.has(format.between) or (format == :commas and cell.has('"'))
  if needs_quotes { "\"{cell.replace("\"", "\"\"")}\"" } else { cell }
}

test "every cell reads back in its own place, from the clipboard or a file" (
  snags: [[Snag; 2]; 3],
  format: Format,
  has_first_heading: Bool,
) {
  var grid = List.filled_by(3, row => List.filled_by(2, at => "R{row}{snags[row][at].text}C{at}"))
  if not has_first_heading { grid[0][0] = "" }

  // If every row had a bar as well as a comma, nothing could tell which was the separator.
  grid.push(["Ada", "Rent"])
  lines = grid.map(row => row.map(cell => written(cell, format)).join("{Char(format.between)}"))
  found = rows(lines.join("\r\n"))
  expect found.map(row => row.cells) == grid and found.map(row => row.number) == [1, 2, 3, 4]
}

fn cells(text: Str) -> List<List<Text>> { rows(text).map(row => row.cells) }

test "a blank first heading doesn't hide that the cells are from the clipboard" {
  expect cells("\n\tNeed, in full, please\nAda\tRent, food, books")
    == [["", "Need, in full, please"], ["Ada", "Rent, food, books"]]
}

test "a bar in a file's heading isn't taken for the separator" {
  expect cells("Name,Work | study\nAda,Both") == [["Name", "Work | study"], ["Ada", "Both"]]
}

test "an essay with indents or bullets isn't taken for several rows" {
  essay = each("One\n\tTwo\n\tThree", "Costs:\n•\tRent\n•\tFood", "Rent\t5\nFood\t2\nBus\t1")
  expect cells("Name\tNeed\tPlan\nAda\t\"{essay}\"\tLaw")[1] == ["Ada", essay, "Law"]
}

test "an open quote's row is the spreadsheet's, counting blank rows and not an essay's lines" {
  expect rows("Name\tNeed\nAda\t\"One\nTwo\nThree\"\n\nBen\t\"Fees") fails Problem { message }
    and message == stray_quote(4).message
}

test "text that could be one applicant or two is refused, and the file that it asks for is read" {
  essay = "Rent\t500\nFood\t200"
  expect rows("Name\tNeed\tPlan\nAda\t\"{essay}\"\tLaw") fails Problem { .. }
  expect cells("Name,Need,Plan\nAda,\"{essay}\",Law")[1] == ["Ada", essay, "Law"]
}

test "a tab in a file's heading isn't taken for the separator" {
  expect cells("Name,1.\tNeed\nAda,Rent") == [["Name", "1.\tNeed"], ["Ada", "Rent"]]
}
