// The form in which the reader pastes the answers and the guide, and checks how they were read.
import browser
import icons { Icon }
import router
import uploads
import ../desk
import ../intake/answers { Answers, Matched }
import ../intake/guide
import ../intake/ticks { Ticks }
import ../rules/batches { BatchSize }
import ../rules/competition { Competition }
import ../rules/namesakes
import ../rules/schedule { Choice, Order, usual_size }
import ./order { OrderFields }

const answers_example = "Name, Need, Plans\nAda Lee, My rent has doubled…, I will study law…\nBen Osei, I support my sister…, I hope to teach…"
const guide_example = "Question | Weight | Out of | What to look for\nNeed | 3 | 5 | A specific gap in funding\nPlans | 1 | 5 | A definite course"

type Pasted = blank | unreadable(Text) | sheet(Answers)

fn read_answers(text: Str) -> Pasted {
  if text.is_blank() { return :blank }
  :sheet(answers.read(text) catch e { return :unreadable(e.message) })
}

type Review = unfinished(Text) | problem(Text) | ready(Matched)

fn review(pasted: Pasted, ticked: [Size], guide_text: Str, awards: Int?) -> Review {
  match pasted {
    :blank => :unfinished("Paste the answers to begin.")
    :unreadable(message) => :problem("In the answers: {message}")
    :sheet(sheet) => review_sheet(sheet, ticked, guide_text, awards)
  }
}

fn review_sheet(sheet: Answers, ticked: [Size], guide_text: Str, awards: Int?) -> Review {
  if ticked.is_empty() { return :unfinished(answers.nothing_ticked) }
  if guide_text.is_blank() {
    return :unfinished(
      "Found {sheet.rows.size.with_noun("applicant", "applicants")}. Now paste the guide, or draft one from the headings."
    )
  }

  criteria = guide.read(guide_text) catch e { return :problem("In the guide: {e.message}") }
  count = awards else return :unfinished("Enter the number of awards, as a whole number.")
  :ready(sheet.match_to(criteria, ticked, count) catch e { return :problem(e.message) })
}

// What's entered in the form, and what it starts with.
data Form {
  answers_text: Text = "",
  name_ticks: Ticks = Ticks([]),
  guide_text: Text = "",
  awards: Int? = 10,
  order: Order = :whole_rounds,
  batch_size: BatchSize? = usual_size,
}

// This outlasts its view, which gives way to the sample, a backup or another tab's competition.
var form = Form {}

task guard_the_form {
  run while not (@form.answers_text.is_blank() and @form.guide_text.is_blank())

  await router.ask_before_leaving("Leave, and lose the answers and the guide that you've entered?")
}

pub view Setup() {
  live pasted = read_answers(@form.answers_text)
  live reviewed = review(@pasted, @form.name_ticks.columns, @form.guide_text, @form.awards)
  live questions = if @pasted is :sheet(sheet) {
    sheet.likely_questions(@form.name_ticks.columns)
  } else {
    []
  }

  // A sheet can't be read while a row is half typed, and that leaves the ticks alone.
  fn set_answers(text: Str) {
    @form.answers_text = text
    if @pasted is :sheet(sheet) { @form.name_ticks.follow(sheet.headings) }
  }

  fn start() {
    :ready(matched) = @reviewed else return
    choice = Choice { order: @form.order, size: @form.batch_size else return }
    desk.begin(Competition(matched.plan, desk.new_seed(), choice: choice))
    @form = Form {}
  }

  // Nothing submits this form, or Enter in any of its fields would start the reading.
  <form class="setup" aria-label="Your applications">
    <PasteBox
      number={1}
      label="Answers"
      example={answers_example}
      text={@form.answers_text}
      on.change={set_answers(value)}
    >
      view hint() {
        "Copy them from your spreadsheet, with a row of headings and then a row for each applicant."
      }
      if @pasted is :sheet(sheet) {
        <NameColumns sheet={sheet} name_ticks={edit @form.name_ticks}/>
      }
    </PasteBox>
    <PasteBox
      number={2}
      label="Scoring guide"
      example={guide_example}
      text={@form.guide_text}
      on.change={@form.guide_text = value}
    >
      view hint() {
        "Give each question's heading, its weight and its full marks. An answer earns its mark times the weight."
      }
      if @form.guide_text.is_blank() and not @questions.is_empty() {
        <button type="button" class="small" on.click={@form.guide_text = guide.draft(@questions)}>
          <Icon name={icons.pencil_line}/>"Draft it from the headings"
        </button>
      }
    </PasteBox>
    <div class="choice panel">
      <OrderFields order={@form.order} size={edit @form.batch_size} on.order={@form.order = value}/>
    </div>
    <div class="last panel">
      <label>
        <span class="step" data-number="3">"Awards"</span>
        <input inputmode="numeric" value={edit @form.awards}/>
      </label>
      <div class="review" role="status">
        match @reviewed {
          :unfinished(next_step) => <p class="muted">{next_step}</p>
          :problem(message) => <p class="alert danger">{message}</p>
          :ready(matched) => <Summary matched={matched}/>
        }
      </div>
      <button
        type="button"
        class="primary"
        disabled={@reviewed is not :ready(_) or @form.batch_size is none}
        on.click={start()}
      >
        "Hide the names and start"
      </button>
    </div>
  </form>
}

view PasteBox(
  number: Int,
  label: Str,
  example: Str,
  text: Str,
  on.change: Text,
  hint: view(),
  children: view(),
) {
  var is_unreadable = false

  action open(files: List<File>) {
    restart if running

    contents = await Files.read_text(files.first() else return)
    @is_unreadable = contents is none
    if contents is some(read) { on.change(read) }
  }

  <uploads.DropZone class="panel paste" on.files={open(value)}>
    <h2 class="step" data-number={number}>{label}</h2>
    <p class="muted">hint()</p>
    <textarea
      aria-label={label}
      placeholder={example}
      spellcheck="false"
      value={text}
      on.input={
        @is_unreadable = false
        on.change(value)
      }
    ></textarea>
    <div class="row">
      <uploads.FileButton
        class="small"
        accept=".csv,.tsv,.txt"
        multiple={false}
        aria-label="Open a CSV file for {label}"
        on.files={open(value)}
      >
        <Icon name={icons.file_up}/>"Open a CSV file"
      </uploads.FileButton>
      if @is_unreadable {
        <p class="alert danger" role="alert">
          "That file isn't UTF-8 text. Save it as “CSV UTF-8”, or copy its cells and paste them."
        </p>
      }
      children()
    </div>
  </uploads.DropZone>
}

view NameColumns(sheet: Answers, edit name_ticks: Ticks) {
  live shared_names = sheet.shared_names(@name_ticks.columns)

  <fieldset class="names">
    <legend>"Which columns hold the applicant's name?"</legend>
    <div class="row">
      for column, heading in sheet.headings key column {
        <label>
          <input
            type="checkbox"
            checked={@name_ticks.columns.has(Size(column))}
            on.change={@name_ticks.set(column, checked)}
          />
          if heading.is_empty() { "Column {column + 1} (no heading)" } else { {heading} }
        </label>
      }
    </div>
    <p role="status">
      name = sheet.first_applicant(@name_ticks.columns)
      if @name_ticks.columns.is_empty() {
        <span class="muted">"A name in a column that you don't tick isn't hidden."</span>
      } else if name.is_empty() {
        "The first applicant has no name in the ticked columns."
      } else {
        "The first applicant is " <strong>{name}</strong> "."
      }
    </p>
    if not @shared_names.is_empty() {
      <div class="alert warning namesakes" role="status">
        <ul>
          for at, rows in @shared_names key at {
            <li>"The same name is on {namesakes.describe_rows(rows)}."</li>
          }
        </ul>
        <p>
          "Check whether someone has applied twice. You can still start, and each row counts as an applicant."
        </p>
      </div>
    }
  </fieldset>
}

view Summary(matched: Matched) {
  plan = matched.plan
  most = plan.scales.sum(scale => scale.most_points())

  <p>
    <strong>
      "{plan.applications.size} applicants for {plan.awards.with_noun("award", "awards")}, scored out of {most}."
    </strong>
  </p>
  <ul>
    for at, scale in plan.scales key at {
      <li>
        "{plan.questions[at].title} "
        <span class="muted">"(0 to {scale.full_marks}, times {scale.weight})"</span>
      </li>
    }
  </ul>
  <p class="muted">
    "Names come from: {matched.names_from.join(", ")}."
    if not plan.detail_headings.is_empty() {
      " Kept but not scored: {plan.detail_headings.join(", ")}."
    }
  </p>
}
