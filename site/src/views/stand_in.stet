// In the sample, a stand-in can score a round, so that nobody has to read 200 answers to see the
// end.
import icons { Icon }
import ../desk
import ../sample/sample

const answers_at_a_time = 4
const pause = 80ms

pub view StandIn() {
  var is_scoring = false

  task score_round {
    run while @is_scoring

    question = desk.next_answer?.question
    while score_a_few(question) { await sleep(pause) }

    @is_scoring = false
  }

  <button class="small" on.click={@is_scoring = not @is_scoring}>
    if @is_scoring {
      <Icon name={icons.pause}/>"Stop the stand-in"
    } else {
      <Icon name={icons.fast_forward}/>"Let a stand-in finish this round"
    }
  </button>
}

// Returns false once this question's round is over.
fn score_a_few(question: Size?) -> Bool {
  for _ in 0..answers_at_a_time {
    (some(competition), some(cell)) = (desk.current, desk.next_answer) else return false
    if cell.question != question { return false }
    desk.apply(:give(cell, sample.stand_in_mark(competition.answer(cell))))
  }

  true
}
