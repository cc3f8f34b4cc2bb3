// One applicant's details, answers and marks, where any mark can be corrected.
import icons { Icon }
import widgets/dialog
import ../navigation
import ../notices
import ../rules/accounts
import ../rules/competition { Competition }
import ../rules/rounds
import ../rules/scores { Cell }
import ./answer { AnswerText, MarkPicker }

pub view Dossier(competition: Competition, who: Size) {
  scores = competition.judging.scores
  account = accounts.of(competition.judging).first_where(it => it.who == who) else return

  <dialog.Dialog
    class="dossier roomy"
    aria-label="Application"
    on.close={navigation.close_applicant()}
  >
    <header>
      <div class="row">
        <h2>{competition.label(who)}</h2>
        <span class="standing {account.standing.name}">{account.status.label}</span>
        <button class="ghost icon end" aria-label="Close" on.click={navigation.close_applicant()}>
          <Icon name={icons.x}/>
        </button>
      </div>
      <p class="muted">{account.reason(scores.awards)}</p>
    </header>
    <Details headings={competition.detail_headings} cells={competition.details(who)}/>
    for question in rounds.order(scores) key question {
      <Part
        competition={competition}
        cell={Cell { applicant: who, question }}
        is_settled={account.standing != :open}
      />
    }
  </dialog.Dialog>
}

view Details(headings: [Text], cells: [Text]) {
  if cells.all(cell => cell.is_empty()) { return }
  <dl class="details">
    for at, cell in cells if not cell.is_empty() key at {
      <dt dir="auto">{headings[at]}</dt>
      <dd dir="auto">{cell}</dd>
    }
  </dl>
}

// An answer that's still waiting isn't shown, so that it's first seen in its own round.
view Part(competition: Competition, cell: Cell, is_settled: Bool) {
  var is_read_anyway = false

  scale = competition.judging.scores.scales[cell.question]
  mark = competition.judging.scores.mark(cell)

  <section class="part">
    <div class="heading">
      <h3>{competition.questions[cell.question].title}</h3>
      <span class="sum muted">
        if mark is some(given) {
          "{given} × {scale.weight} = {given * scale.weight}"
        } else if is_settled {
          "Skipped"
        } else {
          "Not read yet"
        }
      </span>
    </div>
    if mark is not none or (is_settled and @is_read_anyway) {
      <AnswerText text={competition.answer(cell)}/>
      <MarkPicker
        full_marks={scale.full_marks}
        chosen={mark}
        on.mark={notices.correct_and_tell(cell, value)}
      />
    } else if is_settled {
      <div><button class="small" on.click={@is_read_anyway = true}>"Read it anyway"</button></div>
    }
  </section>
}
