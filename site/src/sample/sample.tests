test "the stand-in reaches a tie for the last award, and skips over a third of the reading" {
  var judged = start(1)
  while judged.next_answer() is some(cell) {
    judged.apply(:give(cell, stand_in_mark(judged.answer(cell))))
  }

  expect judged.judging.stage() == :tie
  expect judged.judging.history.size < 800 * 2 / 3
}
