// Finds the rows that have the same name, which may be one person who has applied twice.
import unicode
import ./competition { Person }

// Names are the same if they differ only in case, or in how much space is between their words.
fn plain_name(person: Person) -> Text {
  key = unicode.name_key(unicode.words(person.name).join(" "))

  // In Turkish, I is the capital of ı, and İ is that of i, which name_key doesn't allow for.
  key.replace("ı", "i").replace("i\u{307}", "i")
}

spec fn have_same_name(one: Person, other: Person) -> Bool {
  plain_name(one) == plain_name(other) and not plain_name(one).is_empty()
}

spec fn all_share_name(rows: [Int], one: Person, people: [Person]) -> Bool {
  every row in rows {
    any other in people { other.row == row and have_same_name(one, other) }
  }
}

// For each name that's on several rows, those rows, in the sheet's order. Blank names never match.
pub fn groups(people: [Person]) -> List<List<Int>> {
  // No two rows with the same name go unnoticed.
  claim every one in people {
    every other in people {
      if one.row != other.row and have_same_name(one, other) {
        any rows in result { rows.has(one.row) and rows.has(other.row) }
      }
    }
  }

  // No row is pointed out by itself, or beside one with another name.
  claim every rows in result {
    rows.size > 1 and any one in people { all_share_name(rows, one, people) }
  }

  shared = by_name(people).filter(group => group.size > 1)
  prove every one in people {
    every other in people {
      if one.row != other.row and have_same_name(one, other) {
        any group in shared { group.has(one) and group.has(other) }
      }
    }
  }

  prove every group in shared {
    people.has(group[0]) and all_share_name(rows_of(group), group[0], people)
  }

  shared.map(rows_of)
}

fn by_name(people: [Person]) -> List<List<Person>> {
  claim every one in people {
    every other in people {
      if have_same_name(one, other) {
        any group in result { group.has(one) and group.has(other) }
      }
    }
  }

  claim every group in result {
    every person in group { people.has(person) and have_same_name(group[0], person) }
  }

  named = people.filter(person => not plain_name(person).is_empty()).sorted_by(person => person.row)
  prove every person: Person {
    named.has(person) == (people.has(person) and not plain_name(person).is_empty())
  }

  found = named.group_by(plain_name)
  prove every person in named {
    found.get(plain_name(person)) is some(group) and group.has(person)
  }

  found.values()
}

fn rows_of(people: [Person]) -> List<Int> {
  claim every person in people { result.has(person.row) }
  claim every row in result {
    any person in people { person.row == row }
  }

  people.map(person => person.row)
}

// The note for a winner, if their name is showing and their row is in one of the groups.
pub fn note(shared_names: [List<Int>], winner: Person?) -> Text? {
  row = try winner?.row
  others = shared_names.filter(rows => rows.has(row)).flat_map(rows => rows.filter(it => it != row))
  if others.is_empty() { none } else { "The same name is also on {describe_rows(others)}." }
}

pub fn describe_rows(rows: [Int]) -> Text {
  require not rows.is_empty()

  (numbers, last) = (rows.map(row => "{row}"), rows.size - 1)
  if last == 0 {
    "row {numbers[0]}"
  } else {
    "rows {numbers[..last].join(", ")} and {numbers[last]}"
  }
}
