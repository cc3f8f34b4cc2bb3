// One answer at a time. Nothing on the card says whose it is, or how they're doing.
import icons { Icon }
import widgets/shortcuts { KeyCaps }
import ../desk
import ../navigation
import ../rules/competition { Competition }
import ../rules/judging { Judging }
import ../rules/rounds
import ../rules/scores { Cell }
import ./answer { AnswerText, Guidance, MarkPicker, most_with_keys }
import ./awards { savings }
import ./field { Field }
import ./order { OrderSwitch }
import ./round_list { RoundList }
import ./stand_in { StandIn }

pub view Reading(competition: Competition) {
  choice = competition.schedule.choice

  <div class="reading">
    <div class="across"><RoundList competition={competition}/></div>
    <CardFace competition={competition}/>
    <section class="panel side" aria-label="Where everyone stands">
      <Field scores={competition.judging.scores}/>
    </section>
    <div class="panel across" tabindex="-1"><OrderSwitch key={choice.size} choice={choice}/></div>
  </div>
}

view CardFace(competition: Competition) {
  <section class="panel card-face" aria-label="The answer to read" tabindex="-1">
    if desk.next_answer is some(cell) {
      <Card competition={competition} cell={cell}/>
    } else {
      <div class="over">
        <Icon name={icons.book_open_check}/>
        <h2>"You can stop reading."</h2>
        <p class="muted">"{savings(competition.judging)} Nothing more could change the awards."</p>
        <button class="primary" on.click={navigation.go_to(:awards)}>
          if competition.judging.stage() == :tie { "Settle the tie" } else { "See the winners" }
        </button>
      </div>
    }
    <footer class="row">
      <UndoButton judging={competition.judging}/>
      if desk.next_answer is some(cell) {
        <KeyHint full_marks={competition.judging.scores.scales[cell.question].full_marks}/>
        if competition.is_sample { <span class="end"><StandIn/></span> }
      }
    </footer>
  </section>
}

view Card(competition: Competition, cell: Cell) {
  scores = competition.judging.scores
  question = competition.questions[cell.question]
  scale = scores.scales[cell.question]
  round = rounds.order(scores).find(cell.question) else panic("every question has a round")

  <hgroup id="question" key={cell.question} class="arrives">
    <p class="eyebrow">
      if competition.batch() is some(batch) {
        "{batch.left(scores).size} left in this batch"
      } else {
        "Round {round + 1} of {scores.scales.size}"
      }
      " · {scale.weight.with_noun("point", "points")} a mark"
    </p>
    <h2>{question.title}</h2>
  </hgroup>
  <div class="text" aria-live="polite">
    <div key={cell} class="arrives">
      <AnswerText text={competition.answer(cell)}/>
    </div>
  </div>
  <Guidance text={question.guidance}/>
  <div class="marks">
    <MarkPicker key={cell} full_marks={scale.full_marks} on.mark={desk.mark_next_answer(value)}/>
  </div>
}

view UndoButton(judging: Judging) {
  entry = judging.history.last() else return
  mark = judging.scores.mark(entry.cell) else return

  <button class="ghost small" on.click={desk.undo()}>
    <Icon name={icons.undo_2}/>
    if entry.before is some(before) {
      "Undo the change from {before} to {mark}"
    } else {
      "Undo the {mark}"
    }
  </button>
}

view KeyHint(full_marks: Int) {
  if full_marks > most_with_keys { return }
  <small class="muted wide-only">
    <KeyCaps keys="0"/>
    " to "
    <KeyCaps keys="{full_marks}"/>
    " marks, and "
    <KeyCaps keys="z"/>
    " undoes"
  </small>
}
