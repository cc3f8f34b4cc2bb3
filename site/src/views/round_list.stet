// How far each round has got, and how much of it has been skipped.
import ../desk
import ../rules/competition { Competition }
import ../rules/rounds

pub view RoundList(competition: Competition) {
  scores = competition.judging.scores
  standings = scores.standings()

  <ol class="rounds" aria-label="Rounds">
    for round, question in rounds.order(scores) key question {
      tally = rounds.tally(scores, standings, question)
      <li aria-current={if desk.next_answer?.question == question { "step" }}>
        <span class="title">"{round + 1}. {competition.questions[question].title}"</span>
        <span class="meter" aria-hidden="true">
          <span class="read" style.flex-grow="{tally.read}"></span>
          <span style.flex-grow="{tally.waiting}"></span>
          <span class="skipped" style.flex-grow="{tally.skipped}"></span>
        </span>
        <small class="muted">
          "{tally.read} read · {tally.waiting} left · {tally.skipped} skipped"
        </small>
      </li>
    }
  </ol>
}
