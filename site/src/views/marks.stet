// Every mark that's been given. The reader remembers an answer by its words, and not by a number,
// so this is where they can search for one.
import fields
import extra/data_table
import widgets/dialog
import ../notices
import ../rules/competition { Competition }
import ../rules/scores { Cell }
import ./answer { AnswerText, Guidance, MarkPicker }

// `applicant` and `question` are the answer's cell, and `title` is its question's.
data Line is fields.Fields {
  applicant: Size,
  question: Size,
  answer: Text,
  title: Text,
  mark: Int,
  note: Text,
}

// An answer's place is that of its first mark, with the latest at the top.
fn lines(competition: Competition) -> List<Line> {
  var first_marks = Map<Cell, Int?>()
  for entry in competition.judging.history {
    edit first = first_marks.get_or_insert(entry.cell, none)
    if first is none and entry.before is some(before) { first = before }
  }

  first_marks.keys().reversed().filter_map(cell => line(competition, cell, first_marks[cell]))
}

fn line(competition: Competition, cell: Cell, first_mark: Int?) -> Line? {
  mark = try competition.judging.scores.mark(cell)
  Line {
    applicant: cell.applicant,
    question: cell.question,
    answer: competition.answer(cell),
    title: competition.questions[cell.question].title,
    mark,
    note: if first_mark is some(first) and first != mark { "at first {first}" } else { "" },
  }
}

pub view Marks(competition: Competition) {
  var changing: Cell? = none

  live columns = [
    data_table.column("answer", "Answer", sortable: false, cell_class: "wrap"),
    data_table.column("title", "Question", filter: true, cell_class: "wrap", searchable: false),
    data_table.column("mark", "Mark", searchable: false),
    data_table.actions_column("Correct", width: 110),
  ]
  live rows = lines(competition)
  live table = data_table.table(@rows, it => "{it.applicant} {it.question}", @columns)

  <section class="panel stack">
    <hgroup>
      <h2>"Your marks"</h2>
      <p>
        "Search for an answer by its words, or sort one question by mark to see whether you've been consistent."
      </p>
    </hgroup>
    <data_table.DataTable
      table={@table}
      label="Your marks"
      empty="You haven't marked anything yet."
    >
      view cell(row, column) {
        match column {
          "answer" => <span class="excerpt">
            if row.answer.is_empty() { "(blank)" } else { {row.answer} }
          </span>
          "title" => <span class="question muted">{row.title}</span>
          "mark" => <span class="given">
            <strong>"{row.mark}"</strong><small class="muted">" {row.note}"</small>
          </span>
          else => <button
            class="small"
            on.click={@changing = Cell { applicant: row.applicant, question: row.question }}
          >
            "Change"
          </button>
        }
      }
    </data_table.DataTable>
  </section>
  if @changing is some(cell) {
    <Correction competition={competition} cell={cell} on.close={@changing = none}/>
  }
}

// The answer is shown by itself, as it was in its round.
view Correction(competition: Competition, cell: Cell, on.close) {
  question = competition.questions[cell.question]
  scores = competition.judging.scores

  <dialog.Dialog class="roomy" aria-label="Change a mark" on.close={on.close()}>
    <div class="stack">
      <h2 tabindex="-1" autofocus>{question.title}</h2>
      <AnswerText text={competition.answer(cell)}/>
      <Guidance text={question.guidance}/>
      <MarkPicker
        full_marks={scores.scales[cell.question].full_marks}
        chosen={scores.mark(cell)}
        on.mark={
          notices.correct_and_tell(cell, value)
          on.close()
        }
      />
    </div>
    <footer><button on.click={on.close()}>"Leave it as it is"</button></footer>
  </dialog.Dialog>
}
