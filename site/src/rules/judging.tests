import ./scores { Scale }

fn only_answer(applicant: Size) -> Cell { Cell { applicant, question: 0 } }

// Five applicants for two awards, with one question.
fn judged(marks: [Mark]) -> Judging {
  var judging = Judging(Scores([Scale { weight: 2, full_marks: 5 }], 5, 2))
  for applicant, mark in marks { judging.give(only_answer(applicant), mark) }

  judging
}

test "a tie at the cutoff waits for the reader" {
  var judging = judged([3, 5, 3, 1, 3])
  expect judging.stage() == :tie and judging.winners() == [1] and judging.tied() == [0, 2, 4]
  judging.pick(4)
  expect judging.stage() == :decided and judging.winners() == [1, 4]
  judging.unpick(4)
  expect judging.stage() == :tie
}

test "a tie that fits inside the awards needs no decision" {
  judging = judged([4, 1, 4, 1, 0])
  expect judging.stage() == :decided and judging.winners() == [0, 2] and judging.tied() == []
}

test "a pick is ignored if it's early, outside the tie or one too many" {
  var early = judged([3, 5, 3])
  early.pick(0)
  expect early.picks == []

  var judging = judged([3, 5, 3, 1, 3])
  tries: List<Size> = [1, 3, 99, 2, 2, 0]
  for who in tries { judging.pick(who) }

  expect judging.picks == [2]
}

test "picks outlast a correction only if it leaves the tie as it was" {
  var judging = judged([3, 5, 3, 1, 3])
  judging.pick(2)
  judging.give(only_answer(3), 2)
  expect judging.picks == [2]
  judging.give(only_answer(3), 3)
  expect judging.picks == [] and judging.tied() == [0, 2, 3, 4]
}

test "Undo takes back a correction, and then the mark itself" {
  var judging = judged([3])
  judging.give(only_answer(0), 5)
  judging.give(only_answer(0), 5)
  judging.give(only_answer(0), 6)
  judging.undo()
  expect judging == judged([3])
  judging.undo()
  judging.undo()
  expect judging == judged([])
}

test "picks go when the number of awards changes" {
  var judging = judged([3, 5, 3, 1, 3])
  judging.pick(2)
  judging.set_awards(2)
  expect judging.picks == [2]
  judging.set_awards(3)
  expect judging.picks == [] and judging.stage() == :tie
}

test "a number of awards that leaves nothing to decide changes nothing" {
  var judging = judged([3, 5, 3, 1, 3])
  judging.pick(2)
  before = judging
  judging.set_awards(each(-1, 0, 5, 6))
  expect judging == before
}

test "picks go if Undo leaves something to read, even though no standing changes" {
  var judging = judged([3, 3, 3, 3, 3])
  judging.pick(2)
  standings = judging.scores.standings()
  judging.undo()
  expect judging.scores.standings() == standings and judging.picks == []
}

test "Undo doesn't bring back the picks that a correction cleared" {
  var judging = judged([3, 5, 3, 1, 3])
  judging.pick(2)
  judging.give(only_answer(3), 3)
  judging.undo()
  expect judging == judged([3, 5, 3, 1, 3])
}
