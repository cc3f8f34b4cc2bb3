// Which answer to read next. A round is one question, read across everyone who is still open.
import random
import ./scores { Cell, Scale, Scores }
import ./standing { Standing }

// The questions in the order they're read. Those worth the most points come first, since they
// narrow the ranges fastest.
pub fn order(scores: Scores) -> List<Size> {
  claim every question in 0..scores.scales.size { result.has(question) }
  claim every question in result { question < scores.scales.size }
  claim result.size == scores.scales.size
  claim every later in 0..result.size {
    every earlier in 0..later { comes_before(scores.scales, result[earlier], result[later]) }
  }

  var questions = List<Size>()
  for question in 0..scores.scales.size { questions.push(question) }

  questions.sorted_by(question => -scores.scales[question].most_points())
}

// Questions that are worth the same go in the guide's order.
pub spec fn comes_before(scales: [Scale], first: Size, second: Size) -> Bool {
  worth = scales.map(scale => scale.weight * scale.full_marks)
  worth[first] > worth[second] or (worth[first] == worth[second] and first < second)
}

// No earlier round has anything left to read.
pub spec fn is_current_round(scores: Scores, question: Size) -> Bool {
  every cell: Cell {
    if needs_reading(scores, cell) {
      cell.question == question or comes_before(scores.scales, question, cell.question)
    }
  }
}

pub spec fn needs_reading(scores: Scores, cell: Cell) -> Bool {
  scores.has(cell) and scores.mark(cell) is none and scores.standings()[cell.applicant] == :open
}

// The applicants whose answer to this question still has to be read.
pub fn waiting(scores: Scores, standings: [Standing], question: Size) -> List<Size> {
  require standings.size == scores.marks.size and question < scores.scales.size
  claim every who: Size {
    result.has(who)
      == (who < standings.size and standings[who] == :open and scores.marks[who][question] is none)
  }

  claim every who: Size { result.count(other => other == who) <= 1 }
  claim result.size == range_list(0, standings.size)
    .count(who => standings[who] == :open and scores.marks[who][question] is none)

  var found = List<Size>()
  for who, row in scores.marks {
    if standings[who] == :open and row[question] is none { found.push(who) }
  }

  found
}

// Each answer draws a lot, and the lowest is read first. That shuffles each round differently, and
// keeps its order through a reload or a correction.
fn lot(seed: u32, cell: Cell) -> u64 {
  var generator = random.stream(i128(seed) + (i128(cell.question) << 32), cell.applicant)
  generator.next()
}

pub fn first_by_lot(applicants: [Size], question: Size, seed: u32) -> Cell? {
  claim (result is none) == applicants.is_empty()
  claim if result is some(cell) { cell.question == question and applicants.has(cell.applicant) }

  first = try applicants.min_by(applicant => lot(seed, Cell { applicant, question }))
  Cell { applicant: first, question }
}

pub fn next_answer(scores: Scores, seed: u32) -> Cell? {
  claim if result is some(cell) { needs_reading(scores, cell) }
  claim if result is some(cell) { is_current_round(scores, cell.question) }
  claim (result is none) == scores.is_reading_over()
  claim if result is none {
    every cell: Cell { not needs_reading(scores, cell) }
  }

  standings = scores.standings()
  questions = order(scores)
  for round, question in questions {
    // The earlier rounds have nothing left to read.
    invariant every cell: Cell {
      if needs_reading(scores, cell) { questions[round..].has(cell.question) }
    }

    first = first_by_lot(waiting(scores, standings, question), question, seed)
    if first is not none { return first }
  }

  // No cell needs reading, so everyone who's still open has been read in full.
  prove every applicant, row in scores.marks {
    every question, _ in row { not needs_reading(scores, Cell { applicant, question }) }
  }

  none
}

// What has become of a number of answers.
pub data Tally { read: Int, waiting: Int, skipped: Int }

pub fn tally(scores: Scores, standings: [Standing], question: Size) -> Tally {
  spec unread = range_list(0, scores.marks.size).filter(who => scores.marks[who][question] is none)
  claim result.read == scores.marks.size - unread.size
  claim result.waiting == unread.count(who => standings[who] == :open)
  claim result.skipped == unread.count(who => standings[who] != :open)

  read = scores.marks.count(row => row[question] is not none)
  to_read = waiting(scores, standings, question).size
  Tally { read, waiting: to_read, skipped: scores.marks.size - read - to_read }
}
