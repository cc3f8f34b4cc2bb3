import ./scores { Cell, Mark, Scale }

// There's one award, and three questions out of 5. Each row has an applicant's marks so far.
fn marked(rows: [List<Mark>], last_weight: Int = 2) -> Scores {
  scales = [2, 2, last_weight].map(weight => Scale { weight, full_marks: 5 })
  var scores = Scores(scales, rows.size, 1)
  for applicant, row in rows {
    for question, mark in row { scores.set(Cell { applicant, question }, mark) }
  }

  scores
}

test "there's no batch during the first round, or once the reading is over" {
  expect draw(marked([[5], [4], []]), 2) is none
  expect draw(marked([[5, 5, 5], [4], [3]]), 2) is none
}

test "the first round is that of the question worth the most" {
  var scores = marked([[1], [4], [3]], last_weight: 3)
  expect draw(scores, 2) is none
  for applicant in 0..3 { scores.set(Cell { applicant, question: 2 }, 3) }
  expect draw(scores, 2) == Batch { question: 1, members: [1, 2] }
}

test "the ranking goes by highest total, then by lowest total, and then by number" {
  expect draw(marked([[3], [4], [3], [5]]), 3) == Batch { question: 1, members: [3, 1, 0] }
  expect draw(marked([[3], [5, 3]]), 3) == Batch { question: 2, members: [1] }
  expect draw(marked([[5, 3], [4]]), 3) == Batch { question: 1, members: [1] }
}

test "a batch passes over anyone who's read in full, who's out, or whose next question differs" {
  scores = marked([[4, 4, 4], [2], [2, 5], [1, 5], [3, 4]])
  expect draw(scores, 100) == Batch { question: 2, members: [2, 4] }
  expect draw(scores, 1) == Batch { question: 2, members: [2] }
}

test "a member is skipped only while they're out" {
  batch = Batch { question: 2, members: [0, 1] }
  expect batch.left(marked([[5, 5], [4, 2], [3, 5]])) == [0, 1]
  expect batch.left(marked([[5, 5, 2], [4, 2], [3, 5]])) == []
  expect batch.left(marked([[5, 5, 1], [4, 2], [3, 5]])) == [1]
}
