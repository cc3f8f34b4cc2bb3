import ./scores { Cell, Mark, Scale }

// The first question is worth 15 points, and the second 4.
fn judged(rows: [List<Mark>], awards: Int) -> Judging {
  scales = [Scale { weight: 3, full_marks: 5 }, Scale { weight: 2, full_marks: 2 }]
  var judging = Judging(Scores(scales, rows.size, awards))
  for applicant, row in rows {
    for question, mark in row { judging.give(Cell { applicant, question }, mark) }
  }

  judging
}

fn reasons(judging: Judging) -> List<Text> {
  of(judging).map(it => "{it.who} ({it.total()}) {it.reason(judging.scores.awards)}")
}

test "each early exit is explained with its figures" {
  judging = judged([[1], [3, 1], [5], [3], [2, 0]], 2)
  expect reasons(judging) == [
    "2 (15–19) Has 15 points even with zero on the unread answer. Nobody else can reach that, and there are 2 awards.",
    "3 (9–13) Has 9 points, and could reach 13 with the unread answer.",
    "1 (11) Read in full, for 11 points. The result depends on others' unread answers.",
    "0 (3–7) Full marks on the unread answer would raise 3 points to 7, but 3 others have more than that already, and there are 2 awards.",
    "4 (6) Read in full, for 6 points. 3 others have more, and there are 2 awards.",
  ]
  expect of(judging).map(it => it.is_early_exit()) == [true, false, false, true, false]
}

test "a tie is put down to the reader" {
  var judging = judged([[3, 1], [3, 1], [3, 2]], 2)
  expect reasons(judging)[1] == "0 (11) Tied at the cutoff with 11 points. The reader decides."
  judging.pick(1)
  expect reasons(judging) == [
    "2 (13) Read in full, for 13 points. Nobody else can reach that, and there are 2 awards.",
    "1 (11) Tied at the cutoff with 11 points, and was picked by the reader.",
    "0 (11) Tied at the cutoff with 11 points, and wasn't picked by the reader.",
  ]
}

test "someone who matches a winner counts as a rival" {
  expect reasons(judged([[5, 0], [5, 0], [0]], 2))[0].contains("Only 1 other can reach that")
}

test "a reason counts several unread answers, and a single award" {
  scales = [10, 1, 1].map(weight => Scale { weight, full_marks: 1 })
  var judging = Judging(Scores(scales, 2, 1))
  judging.give(Cell { applicant: 0, question: 0 }, 0)
  judging.give(Cell { applicant: 1, question: 0 }, 1)
  expect reasons(judging) == [
    "1 (10–12) Has 10 points even with zero on the 2 unread answers. Nobody else can reach that, and there is 1 award.",
    "0 (0–2) Full marks on the 2 unread answers would raise 0 points to 2, but 1 other has more than that already, and there is 1 award.",
  ]
}

test "whatever its figures, no explanation has four digits without a comma" (
  status: Status,
  more: u16,
) {
  large = 1000 + Int(more)
  account = Account {
    who: 0,
    standing: :open,
    status,
    reach: Reach { low: large, high: 2 * large },
    unread: each(0, 1, 1000),
    ahead: large,
    rivals: large,
  }

  var digits = 0
  for c in account.reason(large).chars {
    digits = if c.is_digit() { digits + 1 } else { 0 }
    expect digits < 4
  }
}
