// Three applicants for one award. The first question is worth 15 points, and the second 4.
fn contest(first_marks: [Mark]) -> Scores {
  var scores =
    Scores([Scale { weight: 3, full_marks: 5 }, Scale { weight: 2, full_marks: 2 }], 3, 1)
  for applicant, mark in first_marks { scores.set(Cell { applicant, question: 0 }, mark) }

  scores
}

test "a range runs from zero to full marks on what's unread" {
  expect contest([4, 0]).field().map(reach => (reach.low, reach.high))
    == [(12, 16), (0, 4), (0, 19)]
}

test "correcting someone's own mark restores them" {
  var scores = contest([5, 4, 2])
  expect scores.standings() == [:open, :open, :out]
  scores.set(Cell { applicant: 2, question: 0 }, 4)
  expect scores.standings() == [:open, :open, :open]
}

test "correcting the leader's mark restores others" {
  var scores = contest([5, 3, 1])
  expect scores.standings() == [:safe, :out, :out]
  scores.set(Cell { applicant: 0, question: 0 }, 4)
  expect scores.standings() == [:open, :open, :out]
}

test "saved scores with a mark above the scale aren't read" {
  saved = json.encode(contest([4]))
  expect json.try_decode<Scores>(saved) == contest([4])
  expect json.try_decode<Scores>(saved.replace("[4,", "[6,")) is none
}
