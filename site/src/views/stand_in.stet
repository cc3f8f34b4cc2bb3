// In the sample, a stand-in can score a round or a batch, so that nobody has to read 200 answers to
// see the end.
import icons { Icon }
import ../desk
import ../rules/batches { Batch }
import ../sample/sample

const answers_at_a_time = 4
const pause = 80ms

live batch: Batch? = desk.current?.batch()

pub view StandIn() {
  var is_scoring = false

  task score_round_or_batch {
    run while @is_scoring

    (question, begun) = (desk.next_answer?.question, @batch)
    while score_a_few(question, begun) { await sleep(pause) }

    @is_scoring = false
  }

  <button class="small" on.click={@is_scoring = not @is_scoring}>
    if @is_scoring {
      <Icon name={icons.pause}/>"Stop the stand-in"
    } else {
      <Icon name={icons.fast_forward}/>
      "Let a stand-in finish this {if @batch is none { "round" } else { "batch" }}"
    }
  </button>
}

// Returns false once this round or batch is over. The next batch may be of the same question.
fn score_a_few(question: Size?, begun: Batch?) -> Bool {
  for _ in 0..answers_at_a_time {
    (some(competition), some(cell)) = (desk.current, desk.next_answer) else return false
    if cell.question != question or @batch != begun { return false }
    desk.apply(:give(cell, sample.stand_in_mark(competition.answer(cell))))
  }

  true
}
