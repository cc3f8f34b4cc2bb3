// Which of the leaders are read together. Their points, banked early, are what put others out.
import json { Json }
import ./rounds
import ./scores { Scores }

pub const max_size = 100

pub type BatchSize = Int where 1 <= it <= max_size

// The members are in the order of their ranks when it was drawn.
pub data Batch is Json { question: Size, members: List<Size> }

// Each applicant's next question, or none if they aren't to be asked any.
fn next_questions(scores: Scores) -> List<Size?> {
  (standings, questions) = (scores.standings(), rounds.order(scores))
  List.filled_by(scores.marks.size, who => {
    if standings[who] != :open { return none }
    questions.first_where(question => scores.marks[who][question] is none)
  })
}

fn ranking(scores: Scores) -> List<Size> {
  field = scores.field()
  everyone: List<Size> = List.filled_by(field.size, who => who)
  everyone.sorted_by(who => (-field[who].high, -field[who].low))
}

// There's no batch during the first round, which is read whole, or once the reading is over.
pub fn draw(scores: Scores, size: BatchSize) -> Batch? {
  (next, ranked) = (next_questions(scores), ranking(scores))
  leader = try ranked.first_where(who => next[who] is not none)
  if next.has(rounds.order(scores)[0]) { return none }
  question = try next[leader]
  Batch { question, members: ranked.filter(who => next[who] == question).first_items(size) }
}

// The members who still have to be read. One is skipped for as long as they're safe or out.
pub fn Batch.left(self, scores: Scores) -> List<Size> {
  rounds.waiting(scores, scores.standings(), @question).filter(who => @members.has(who))
}
