// A tie at the cutoff, with the applications side by side for the reader to choose from.
import icons { Icon }
import ../desk
import ../rules/competition { Competition }
import ../rules/judging { awards_left }
import ../rules/rounds
import ../rules/scores { Cell }
import ./answer { AnswerText }

pub view Tie(competition: Competition) {
  scores = competition.judging.scores
  tied = competition.judging.tied()
  first = tied.first() else return
  total = scores.field()[first].low
  (picked, room) = (competition.judging.picks.size, awards_left(scores))

  <section class="panel tie">
    <hgroup>
      <h2>"A tie at the cutoff"</h2>
      <p>
        "{tied.size.with_commas()} applicants have {total.with_noun("point", "points")} each, with {room.with_noun("award", "awards")} left for them. The choice is yours, and you've picked {picked.with_commas()} of {room.with_commas()}."
      </p>
    </hgroup>
    <div class="contenders">
      for who in tied key who {
        <Contender competition={competition} who={who} has_room={picked < room}/>
      }
    </div>
  </section>
}

view Contender(competition: Competition, who: Size, has_room: Bool) {
  scores = competition.judging.scores
  is_picked = competition.judging.picks.has(who)
  name = competition.label(who)

  <article class="contender" class.picked={is_picked}>
    <div class="row">
      <h3>{name}</h3>
      <button
        class="end"
        class.primary={not is_picked}
        aria-label="{if is_picked { "Unpick" } else { "Pick" }} {name}"
        disabled={not is_picked and not has_room}
        on.click={desk.apply(if is_picked { :unpick(who) } else { :pick(who) })}
      >
        if is_picked { "Unpick" } else { <Icon name={icons.award}/>"Pick" }
      </button>
    </div>
    for question in rounds.order(scores) key question {
      cell = Cell { applicant: who, question }
      mark = scores.mark(cell) else panic("everyone in a tie has been read in full")
      <div>
        <h4>
          "{competition.questions[question].title} "
          <b>"{mark}/{scores.scales[question].full_marks}"</b>
        </h4>
        <AnswerText text={competition.answer(cell)}/>
      </div>
    }
  </article>
}
