import ./scores { Mark }

const light_then_heavy: List<Scale> = [
  Scale { weight: 3, full_marks: 1 },
  Scale { weight: 2, full_marks: 5 },
]

// Reads whatever is asked for, and returns it in order.
fn read_through(edit scores: Scores, seed: u32, mark_for: fn(Cell) -> Mark) -> List<Cell> {
  var asked = List<Cell>()
  while next_answer(scores, seed) is some(cell) {
    expect not scores.is_reading_over()
    scores.set(cell, mark_for(cell))
    asked.push(cell)
  }

  expect scores.is_reading_over()
  asked
}

fn asked_when_all_tie(seed: u32) -> List<Cell> {
  var scores = Scores(light_then_heavy, 12, 3)
  read_through(edit scores, seed, _ => 1)
}

test "the question worth the most points is read first, across everyone" {
  expect asked_when_all_tie(7).map(cell => Int(cell.question))
    == List.filled(12, 1) + List.filled(12, 0)
}

test "each round and each seed has its own order" {
  applicants = asked_when_all_tie(7).map(cell => cell.applicant)
  expect applicants[..12] != applicants[..12].sorted()
  expect applicants[..12] != applicants[12..]
  expect asked_when_all_tie(7) == asked_when_all_tie(7)
  expect asked_when_all_tie(7) != asked_when_all_tie(8)
}

test "a tally tells read, waiting and skipped answers apart" {
  var scores = Scores(light_then_heavy, 6, 1)
  first_marks: List<Mark> = [5, 5, 4, 1, 0, 0]
  for applicant, mark in first_marks { scores.set(Cell { applicant, question: 1 }, mark) }

  scores.set(Cell { applicant: 0, question: 0 }, 0)
  expect tally(scores, scores.standings(), 0) == Tally { read: 1, waiting: 2, skipped: 3 }
}

type Small = Int where 1 <= it <= 3
type Outcome = wins | ties | loses

// The plain way: read everything, add it up, and sort.
fn outcomes(scales: [Scale], marks: [List<Int>], awards: Int) -> List<Outcome> {
  totals = marks.map(row => List.filled_by(row.size, at => row[at] * scales[at].weight).sum())
  ranked = totals.sorted().reversed()
  totals.map(total => {
    if total > ranked[awards] {
      Outcome.wins
    } else if total == ranked[awards - 1] {
      :ties
    } else {
      :loses
    }
  })
}

fn random_marks(scales: [Scale], applicants: Size, seed: u32) -> List<List<Int>> {
  var generator = random.new(seed)
  List.filled_by(applicants, _ => scales.map(scale => generator.between(0, scale.full_marks)))
}

test "skipping ends with the same winners and ties as reading everything" (
  sizes: [(Small, Small); 3],
  awards: Small,
  seed: u32,
) {
  scales = sizes.map(((weight, full_marks)) => Scale { weight: weight * weight, full_marks })
  truth = random_marks(scales, 8, seed)
  var scores = Scores(scales, 8, awards)
  _ = read_through(edit scores, seed, cell => truth[cell.applicant][cell.question])
  expect scores.standings() == outcomes(scales, truth, awards).map(outcome => match outcome {
    :wins => Standing.safe
    :ties => :open
    :loses => :out
  })
}

// Looks for marks on the other unread answers with which this one's mark changes the outcome. It
// starts from the applicant's worst case, and moves one answer at a time to their best.
fn could_alter_awards(scores: Scores, cell: Cell) -> Bool {
  width = scores.scales.size
  for moved in 0..=scores.marks.size * width {
    var marks = List.filled_by(scores.marks.size, who => List.filled_by(width, question => {
      is_full = (who == cell.applicant) == (who * width + question < moved)
      Int(
        scores.marks[who][question]
          else if is_full { scores.scales[question].full_marks } else { 0 }
      )
    }))

    marks[cell.applicant][cell.question] = 0
    with_zero = outcomes(scores.scales, marks, scores.awards)
    marks[cell.applicant][cell.question] = scores.scales[cell.question].full_marks
    if outcomes(scores.scales, marks, scores.awards) != with_zero { return true }
  }

  false
}

test "every answer that's asked for could alter the awards" (
  sizes: [(Small, Small); 3],
  awards: Small,
  seed: u32,
) {
  scales = sizes.map(((weight, full_marks)) => Scale { weight: weight * weight, full_marks })
  truth = random_marks(scales, 5, seed)
  var scores = Scores(scales, 5, awards)
  while next_answer(scores, seed) is some(cell) {
    expect could_alter_awards(scores, cell)
    scores.set(cell, truth[cell.applicant][cell.question])
  }
}
