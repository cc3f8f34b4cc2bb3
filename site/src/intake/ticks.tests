fn at_first(headings: Str) -> List<Size> {
  Ticks(headings.split(',').list().map(it => "{it}")).columns
}

expect at_first("Email,nAmE,Need") == [1]

test "nothing starts ticked unless one heading is Name, and no other contains it" {
  headings =
    each("Student,Need", "Full name,Need", "Name,name", "USERNAME,Name", "Name,Tournaments")
  expect at_first(headings).is_empty()
}
