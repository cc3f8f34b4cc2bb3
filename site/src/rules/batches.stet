// Which of the leaders are read together. Their points, banked early, are what put others out.
import json { Json }
import ./rounds { comes_before, needs_reading }
import ./scores { Cell, Scores }
import ./standing { Reach }

pub const max_size = 100

pub type BatchSize = Int where 1 <= it <= max_size

// The members are in the order of their ranks when it was drawn.
pub data Batch is Json { question: Size, members: List<Size> }

// It's the first unread answer, in the order of the rounds, of someone who's in the running.
spec fn is_next(scores: Scores, applicant: Size, question: Size) -> Bool {
  needs_reading(scores, Cell { applicant, question })
    and every other, mark in scores.marks[applicant] {
      if mark is none {
        other == question or comes_before(scores.scales, question, other)
      }
    }
}

spec fn outranks(field: [Reach], one: Size, other: Size) -> Bool {
  if field[one].high != field[other].high { return field[one].high > field[other].high }
  if field[one].low != field[other].low { field[one].low > field[other].low } else { one < other }
}

// Something is left to read, and none of it is in the first round.
pub spec fn is_time_for_batches(scores: Scores) -> Bool {
  not scores.is_reading_over() and every cell: Cell {
    if needs_reading(scores, cell) { cell.question != rounds.order(scores)[0] }
  }
}

// Its first member ranks first of all those who have anything left to read.
spec fn is_led_by_the_best(batch: Batch, scores: Scores) -> Bool {
  leader = batch.members.first() else return false
  every cell: Cell {
    if needs_reading(scores, cell) and cell.applicant != leader {
      outranks(scores.field(), leader, cell.applicant)
    }
  }
}

// Its question is each member's next. Anyone else whose next it is has been left out only because
// the batch is full of different people who outrank them.
spec fn has_the_best(batch: Batch, scores: Scores, size: BatchSize) -> Bool {
  members = batch.members
  members.size <= size
    and (every who in members { is_next(scores, who, batch.question) })
    and is_ranked(scores.field(), members)
    and every other: Size {
      if is_next(scores, other, batch.question) and not members.has(other) {
        members.size == size and every who in members { outranks(scores.field(), who, other) }
      }
    }
}

spec fn is_ranked(field: [Reach], applicants: [Size]) -> Bool {
  every later in 0..applicants.size {
    every earlier in 0..later { outranks(field, applicants[earlier], applicants[later]) }
  }
}

// Each applicant's next question, or none if they aren't to be asked any.
fn next_questions(scores: Scores) -> List<Size?> {
  claim result.size == scores.marks.size
  claim every who, next in result {
    every question: Size { (next == question) == is_next(scores, who, question) }
  }

  claim every cell: Cell {
    if needs_reading(scores, cell) { result[cell.applicant] is not none }
  }

  (standings, questions) = (scores.standings(), rounds.order(scores))
  List.filled_by(scores.marks.size, who => {
    if standings[who] != :open { return none }
    questions.first_where(question => scores.marks[who][question] is none)
  })
}

fn ranking(scores: Scores) -> List<Size> {
  claim every who: Size { result.has(who) == (who < scores.marks.size) }
  claim is_ranked(scores.field(), result)

  field = scores.field()
  everyone: List<Size> = List.filled_by(field.size, who => who)
  everyone.sorted_by(who => (-field[who].high, -field[who].low))
}

// There's no batch during the first round, which is read whole, or once the reading is over.
pub fn draw(scores: Scores, size: BatchSize) -> Batch? {
  claim (result is not none) == is_time_for_batches(scores)
  claim if result is some(batch) { is_led_by_the_best(batch, scores) }
  claim if result is some(batch) { has_the_best(batch, scores, size) }

  if is_in_first_round(scores) { return none }
  (next, ranked) = (next_questions(scores), ranking(scores))
  leader = try ranked.first_where(who => next[who] is not none)
  question = try next[leader]
  prove every cell: Cell {
    if needs_reading(scores, cell) and cell.applicant != leader {
      outranks(scores.field(), leader, cell.applicant)
    }
  } by {
    if needs_reading(scores, cell) { prove ranked.has(cell.applicant) }
  }

  queue = ranked.filter(who => next[who] == question)
  proof filter_stays_ranked(scores.field(), ranked, next, question)
  prove every who: Size { queue.has(who) == is_next(scores, who, question) }
  prove queue.has(leader)
  prove needs_reading(scores, Cell { applicant: queue[0], question })
  prove queue[0] == leader
  Batch { question, members: queue.first_items(size) }
}

fn is_in_first_round(scores: Scores) -> Bool {
  claim result == any cell: Cell {
    needs_reading(scores, cell) and cell.question == rounds.order(scores)[0]
  }

  question = rounds.order(scores).first() else return false
  applicant = rounds.waiting(scores, scores.standings(), question).first() else return false
  prove needs_reading(scores, Cell { applicant, question })
  true
}

proof fn filter_stays_ranked(field: [Reach], ranked: [Size], next: [Size?], question: Size) {
  require next.size == field.size and every who in ranked { who < field.size }
  require is_ranked(field, ranked)
  claim is_ranked(field, ranked.filter(who => next[who] == question))

  if ranked.size > 0 {
    filter_stays_ranked(field, ranked[..ranked.size - 1], next, question)
  }
}

// The members who still have to be read. One is skipped for as long as they're safe or out.
pub fn Batch.left(self, scores: Scores) -> List<Size> {
  claim every who: Size { result.count(other => other == who) <= 1 }
  claim every applicant: Size {
    result.has(applicant)
      == (@members.has(applicant)
        and needs_reading(scores, Cell { applicant, question: @question }))
  }

  rounds.waiting(scores, scores.standings(), @question).filter(who => @members.has(who))
}
