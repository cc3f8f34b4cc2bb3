// Reads the sheet of answers, and matches its columns to the guide's questions by their headings.
import ../rules/competition { Application, Person, Plan, Question }
import ../rules/namesakes
import ./guide { Criterion }
import ./sheet { Problem, Row }

const contact_headings: List<Text> = [
  "timestamp", "id", "email", "e-mail", "email address", "phone", "phone number", "address",
]

pub const nothing_ticked =
  "Tick the columns that hold the applicant's name, so that it can be hidden."

pub data Answers { headings: List<Text>, rows: List<Row> }

pub fn read(text: Str) -> Answers fails Problem {
  claim if succeeds { not result.rows.is_empty() }
  claim if succeeds {
    every row in result.rows { row.cells.size == result.headings.size }
  }

  from_rows(sheet.rows(text))
}

fn from_rows(rows: [Row]) -> Answers fails Problem {
  // No applicant is left out or changed, and only a sheet that's empty or uneven is refused.
  claim if succeeds {
    result.headings == rows[0].cells and result.rows == rows[1..]
  }

  claim succeeds == (rows.size >= 2 and every row in rows { row.cells.size == rows[0].cells.size })

  if rows.size < 2 {
    fail Problem {
      message: "There has to be a row of headings, and then a row for each applicant.",
    }
  }

  // A row of the wrong length means that an answer was split, and may be under the wrong question.
  headings = rows[0].cells
  if rows.first_where(row => row.cells.size != headings.size) is some(row) {
    fail Problem {
      message: "Row {row.number} has {row.cells.size.with_noun("cell", "cells")}, but there are {headings.size} headings. Copying straight from the spreadsheet keeps each answer in one piece.",
    }
  }

  Answers { headings, rows: rows[1..] }
}

fn is_among(heading: Str, others: [Text]) -> Bool {
  others.any(other => sheet.is_same_heading(other, heading))
}

// The columns that pass this test, in the sheet's order.
fn Answers.columns_where(self, is_wanted: fn(Size) -> Bool) -> List<Size> {
  var found = List<Size>()
  for column in 0..@headings.size {
    if is_wanted(column) { found.push(column) }
  }

  found
}

fn Answers.name_columns(self, ticked: [Size]) -> List<Size> {
  claim result == range_list(0, @headings.size).filter(column => ticked.has(column))

  @columns_where(column => ticked.has(column))
}

fn Answers.holds_details(self, column: Size, names: [Size], scored: [Size]) -> Bool {
  not @headings[column].is_empty() and not names.has(column) and not scored.has(column)
}

fn Answers.detail_columns(self, names: [Size], scored: [Size]) -> List<Size> {
  claim result
    == range_list(0, @headings.size).filter(column => @holds_details(column, names, scored))

  @columns_where(column => @holds_details(column, names, scored))
}

fn Answers.name_headings(self, ticked: [Size]) -> List<Text> {
  @name_columns(ticked).map(column => @headings[column])
}

fn name_in(row: Row, names: [Size]) -> Text {
  names.map(column => row.cell(column)).filter(part => not part.is_empty()).join(" ")
}

fn person_in(row: Row, names: [Size]) -> Person {
  Person { name: name_in(row, names), row: row.number }
}

pub fn Answers.first_applicant(self, ticked: [Size]) -> Text {
  name_in(@rows[0], @name_columns(ticked))
}

pub fn Answers.shared_names(self, ticked: [Size]) -> List<List<Int>> {
  names = @name_columns(ticked)
  namesakes.groups(@rows.map(row => person_in(row, names)))
}

// The headings that look like questions, for a first draft of the guide.
pub fn Answers.likely_questions(self, ticked: [Size]) -> List<Text> {
  personal = @name_headings(ticked) + contact_headings
  @headings.filter(heading => not heading.is_empty() and not is_among(heading, personal))
}

// The columns that have this question's title as their heading.
spec fn Answers.headed(self, title: Str) -> [Int] {
  range_list(0, @headings.size).filter(column => sheet.is_same_heading(@headings[column], title))
}

spec fn Answers.can_score(self, title: Str, ticked: [Size]) -> Bool {
  @headed(title) is [column] and not ticked.has(column)
}

// A detail's column has a heading, and is neither ticked nor in the guide. This goes by the guide's
// titles, and stays apart from `holds_details`, which it checks.
spec fn Answers.is_detail(self, column: Int, criteria: [Criterion], ticked: [Size]) -> Bool {
  not @headings[column].is_empty() and not ticked.has(column) and every criterion in criteria {
    not sheet.is_same_heading(@headings[column], criterion.title)
  }
}

fn Answers.column_for(self, title: Str, ticked: [Size]) -> Size fails Problem {
  claim if succeeds { result < @headings.size and not ticked.has(result) }
  claim if succeeds { @headed(title) == [result] }
  claim succeeds == @can_score(title, ticked)

  columns = @columns_where(column => sheet.is_same_heading(@headings[column], title))
  if columns.any(column => ticked.has(column)) {
    fail Problem {
      message: "“{title}” can't be scored, since it's ticked as the applicant's name. Take it out of the guide, or untick it.",
    }
  }

  match columns {
    [column] => column
    [] => fail Problem {
      message: "The guide has “{title}”, but the answers have no column with that heading.",
    }
    else => fail Problem { message: "The answers have more than one column headed “{title}”." }
  }
}

fn Answers.scored_columns(self, criteria: [Criterion], ticked: [Size]) -> List<Size> fails Problem {
  claim succeeds == every criterion in criteria { @can_score(criterion.title, ticked) }

  criteria.map(criterion => @column_for(criterion.title, ticked))
}

// A plan, and the headings of the name's columns, for the reader to check.
pub data Matched { plan: Plan, names_from: List<Text> }

// `ticked` has the columns that hold the applicant's name, in any order.
pub fn Answers.match_to(self, criteria: [Criterion], ticked: [Size], awards: Int) -> Matched
    fails Problem {
  // A sheet is refused only for want of a name, of one column for a question, or of a contest.
  spec has_name = any column in ticked { column < @headings.size }
  spec has_questions = every criterion in criteria { @can_score(criterion.title, ticked) }
  claim succeeds == (has_name and has_questions and 1 <= awards < @rows.size)

  // The plan has the guide's questions, each with its own weight and full marks, and these awards.
  claim if succeeds {
    result.plan.awards == awards
      and result.plan.questions.size == criteria.size
      and result.plan.scales.size == criteria.size
      and every question, criterion in criteria {
        result.plan.questions[question].title == criterion.title
          and result.plan.questions[question].guidance == criterion.guidance
          and result.plan.scales[question] == criterion.scale
      }
  }

  // Each row is one application, with its number, and for each question the cell under that
  // heading.
  claim if succeeds { result.plan.applications.size == @rows.size }
  claim if succeeds {
    every at, row in @rows {
      result.plan.applications[at].person.row == row.number
        and result.plan.applications[at].answers.size == criteria.size
        and every question, criterion in criteria {
          @headed(criterion.title) is [column]
            and result.plan.applications[at].answers[question] == row.cell(column)
        }
    }
  }

  // A name is exactly the ticked cells of its own row, in the sheet's order, less the blank ones.
  claim if succeeds {
    every at, row in @rows {
      result.plan.applications[at].person.name
        == range_list(0, @headings.size)
          .filter(column => ticked.has(column))
          .map(column => row.cell(column))
          .filter(cell => not cell.is_empty())
          .join(" ")
    }
  }

  // The harm to rule out is a name that's given to the reader to mark. The claims above do that
  // only if `can_score` and `headed` are right, so this one uses neither.
  claim if succeeds {
    every at, row in @rows {
      every answer in result.plan.applications[at].answers {
        any column in 0..@headings.size { not ticked.has(column) and answer == row.cell(column) }
      }
    }
  }

  // The details are exactly that same row's cells in the details' columns, each under its own
  // heading.
  spec expected_details =
    range_list(0, @headings.size).filter(column => @is_detail(column, criteria, ticked))
  claim if succeeds {
    result.plan.detail_headings == expected_details.map(column => @headings[column])
  }

  claim if succeeds {
    every at, row in @rows {
      result.plan.applications[at].details == expected_details.map(column => row.cell(column))
    }
  }

  names = @name_columns(ticked)
  prove every column in ticked { names.has(column) == (column < @headings.size) }
  if names.is_empty() { fail Problem { message: nothing_ticked } }
  scored = @scored_columns(criteria, ticked)
  if awards < 1 {
    fail Problem { message: "There has to be at least one award." }
  }

  if awards >= @rows.size {
    fail Problem { message: "There's an award for every applicant, so there's nothing to score." }
  }

  details = @detail_columns(names, scored)
  prove every column in 0..@headings.size {
    @holds_details(column, names, scored) == @is_detail(column, criteria, ticked)
  }

  prove details == expected_details
  plan = Plan {
    questions: criteria.map(it => Question { title: it.title, guidance: it.guidance }),
    scales: criteria.map(it => it.scale),
    applications: @rows.map(row => application(row, names, scored, details)),
    awards,
    detail_headings: details.map(column => @headings[column]),
  }

  Matched { plan, names_from: @name_headings(ticked) }
}

fn application(row: Row, names: [Size], scored: [Size], details: [Size]) -> Application {
  claim result.person.name
    == names.map(column => row.cell(column)).filter(cell => not cell.is_empty()).join(" ")
  claim result.details == details.map(column => row.cell(column))

  Application {
    person: person_in(row, names),
    answers: scored.map(column => row.cell(column)),
    details: details.map(column => row.cell(column)),
  }
}
