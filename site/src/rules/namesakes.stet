// Finds the rows that have the same name, which may be one person who has applied twice.
import unicode
import ./competition { Person }

// Names are the same if they differ only in case, or in how much space is between their words.
fn plain_name(person: Person) -> Text { unicode.name_key(unicode.words(person.name).join(" ")) }

// For each name that's on several rows, those rows, in the sheet's order. Blank names never match.
pub fn groups(people: [Person]) -> List<List<Int>> {
  var found = List<List<Int>>()
  for name, group in people.sorted_by(person => person.row).group_by(plain_name) {
    if not name.is_empty() and group.size > 1 { found.push(group.map(person => person.row)) }
  }

  found
}

// The note for a winner, if their name is showing and their row is in one of the groups.
pub fn note(shared_names: [List<Int>], winner: Person?) -> Text? {
  row = try winner?.row
  others = shared_names.filter(rows => rows.has(row)).flat_map(rows => rows.filter(it => it != row))
  if others.is_empty() { none } else { "The same name is also on {describe_rows(others)}." }
}

pub fn describe_rows(rows: [Int]) -> Text {
  require not rows.is_empty()

  (numbers, last) = (rows.map(row => "{row}"), rows.size - 1)
  if last == 0 {
    "row {numbers[0]}"
  } else {
    "rows {numbers[..last].join(", ")} and {numbers[last]}"
  }
}
