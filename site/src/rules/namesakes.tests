fn on_rows(names: [Text]) -> List<Person> {
  List.filled_by(names.size, at => Person { name: names[at], row: at + 2 })
}

test "names are the same whatever their case, and however much space is between their words" {
  (one, other) = each(
    ("Ada Lee", "ada  lee"),
    ("Ada Lee", " ADA\u{a0}\n\tLEE "),
    ("Émile Strauß", "éMILE STRAUSS"),
    ("İpek Yılmaz", "ipek YILMAZ"),
    ("Zoë", "Zoe\u{308}"),
    ("山田 花子", "山田\u{3000}花子"),
  )
  expect groups(on_rows([one, "Ben Osei", other])) == [[2, 4]]
}

test "other spellings, and blank names, don't match" {
  names: List<Text> = [
    "Ada Lee", "AdaLee", "Lee Ada", "Adá Lee", "Ada-Lee", "Ada", "", "", " ", " ",
  ]
  expect groups(on_rows(names)) == [] and groups([]) == []
}

// Each pair is one name, and the first is blank.
const spellings: List<Text> = ["", " ", "Ada Lee", "ada  lee", "Ben", "BEN", "Ada", "ada"]

type Spelling = Int where 0 <= it <= 7

test "each shared name's rows are found in order, however the people are shuffled" (
  chosen: List<Spelling>,
) {
  var expected = List<List<Int>>()
  for name in 1..=3 {
    rows = List.filled_by(chosen.size, at => at + 2).filter(row => chosen[row - 2] / 2 == name)
    if rows.size >= 2 { expected.push(rows) }
  }

  people = on_rows(chosen.map(at => spellings[at])).reversed().sorted_by(it => it.name.size)
  expect groups(people) == expected.sorted()
}

expect describe_rows([4]) == "row 4"
expect describe_rows([2, 4]) == "rows 2 and 4"
expect describe_rows([2, 4, 10]) == "rows 2, 4 and 10"

test "a note has the other rows of the winner's own group" {
  shared_names: List<List<Int>> = [[2, 6], [3, 5, 7]]
  notes = on_rows(["A", "B", "C"]).map(person => note(shared_names, person))
  expect notes
    == ["The same name is also on row 6.", "The same name is also on rows 5 and 7.", none]
}
