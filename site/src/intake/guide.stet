// Reads a scoring guide. Each row has a question, its weight, its full marks and what to look for.
import csv
import ../rules/scores { FullMarks, Scale, Weight }
import ./percent
import ./sheet { Problem, Row }

pub data Criterion { title: Text, scale: Scale, guidance: Text }

pub fn read(text: Str) -> List<Criterion> fails Problem {
  between = best_separator(text)
  from_rows(sheet.split(text, between), between == ',')
}

// A stray line can mislead the guess that's made for any sheet, so another separator wins if it
// reads further down.
fn best_separator(text: Str) -> csv.Separator {
  choices: List<csv.Separator> = [sheet.separator(text), '|', '\t', ',', ';']
  choices.max_by(between => sound_rows_on_top(text, between)) else panic("there are choices")
}

fn sound_rows_on_top(text: Str, between: csv.Separator) -> Size {
  rows = sheet.split(text, between) catch _ { return 0 }
  rows.find_where(row => not [row.cell(1), row.cell(2)].all(is_number_or_heading)) else rows.size
}

fn is_number_or_heading(cell: Str) -> Bool {
  percent.without_signs(cell).to_float() is not none or meaning(cell) != :unknown
}

fn from_rows(rows: [Row], is_split_at_commas: Bool) -> List<Criterion> fails Problem {
  // If a weight or the weights' heading has a %, each question's share of the total is in
  // proportion to its percent.
  spec has_header = has_words_for_numbers(rows[0])
  spec column = if has_header and meaning(rows[0].cell(2)) == :weight { 2 } else { 1 }
  claim if succeeds and any row in rows { row.cell(column).has('%') } {
    every one in result {
      every other in result {
        one.scale.most_points() * other.scale.weight == other.scale.most_points() * one.scale.weight
      }
    }
  }

  layout = layout_of(rows)
  questions = if layout.has_header { rows[1..] } else { rows }
  criteria = read_criteria(questions, layout, is_split_at_commas)
  if rows.any(row => percent.has_sign(row.cell(layout.weight))) { check_same_full_marks(criteria) }
  criteria
}

// `weight` and `full_marks` are the columns that hold those numbers.
data Layout { has_header: Bool, weight: Size, full_marks: Size }

fn layout_of(rows: [Row]) -> Layout fails Problem {
  if rows.is_empty() or not has_words_for_numbers(rows[0]) {
    return Layout { has_header: false, weight: 1, full_marks: 2 }
  }

  match (meaning(rows[0].cell(1)), meaning(rows[0].cell(2))) {
    (:weight, :full_marks) => Layout { has_header: true, weight: 1, full_marks: 2 }
    (:full_marks, :weight) => Layout { has_header: true, weight: 2, full_marks: 1 }
    else => fail Problem {
      message: "Row {rows[0].number} has to be a question, as in “Need | 3 | 5”, or a header that begins “Question | Weight | Out of”.",
    }
  }
}

const number_starts = ascii_set("0123456789+-.")

fn has_words_for_numbers(row: Row) -> Bool {
  [row.cell(1), row.cell(2)].all(
    cell => cell.bytes.first() is some(first) and not number_starts.has(first)
  )
}

type Meaning = weight | full_marks | unknown

// A guess could drop a question or swap its numbers, so a heading has to be one of these. A note in
// brackets or a percent sign may follow it.
fn meaning(heading: Str) -> Meaning {
  match percent.without_signs(heading.cut('(').0).lower_ascii() {
    "weight" | "weights" | "weighting" | "multiplier" => :weight
    "out of" | "full marks" | "marks" | "points" | "score" => :full_marks
    "max" | "maximum" | "max marks" | "max points" | "max score" => :full_marks
    else => :unknown
  }
}

fn read_criteria(questions: [Row], layout: Layout, is_split_at_commas: Bool) -> List<Criterion>
    fails Problem {
  if not (1 <= questions.size <= scores.max_questions) {
    fail Problem { message: "The guide needs from 1 to {scores.max_questions} questions." }
  }

  var criteria = List<Criterion>()
  for row in questions {
    if row.cells.size < 3 or row.cell(0).is_empty() {
      fail Problem {
        message: "Row {row.number} needs a question, a weight and its full marks, as in “Need | 3 | 5”.",
      }
    }

    if criteria.any(other => sheet.is_same_heading(other.title, row.cell(0))) {
      fail Problem { message: "“{row.cell(0)}” is in the guide twice." }
    }

    criteria.push(read_criterion(row, layout, is_split_at_commas))
  }

  criteria
}

fn read_criterion(row: Row, layout: Layout, is_split_at_commas: Bool) -> Criterion fails Problem {
  title = row.cell(0)
  weight = read_weight(row.cell(layout.weight)) else fail Problem {
    message: "The weight of “{title}” has to be a whole number from 1 to {scores.max_weight}. For 0.25, write 25, and scale the others to match.",
  }

  full_marks = read_full_marks(row.cell(layout.full_marks)) else fail Problem {
    message: "Full marks for “{title}” have to be a whole number from 1 to {scores.max_full_marks}.",
  }

  // Later cells are lines of guidance, unless they're the pieces of a sentence with commas in it.
  guidance = row.cells[3..]
    .filter(cell => not cell.is_empty())
    .join(if is_split_at_commas { ", " } else { "\n" })
  Criterion { title, scale: Scale { weight, full_marks }, guidance }
}

fn read_weight(text: Str) -> Weight? { Weight.of(try percent.without_final_sign(text).to_int()) }

fn read_full_marks(text: Str) -> FullMarks? { FullMarks.of(try text.to_int()) }

fn check_same_full_marks(criteria: [Criterion]) fails Problem {
  least = criteria.min_by(it => it.scale.full_marks) else return
  if criteria.first_where(it => it.scale.full_marks > least.scale.full_marks) is some(more) {
    fail Problem {
      message: "The weights are in percent, but “{least.title}” is out of {least.scale.full_marks} and “{more.title}” is out of {more.scale.full_marks}. An answer earns its mark times its weight, so “{more.title}” would count for more than its percent. Use the same full marks throughout, or plain multipliers with no %.",
    }
  }
}

// A guide to start from, in which all of these questions count the same.
pub fn draft(headings: [Text]) -> Text {
  lines = headings.map(heading => "{sheet.plain_heading(heading)} | 1 | 5 |")
  "Question | Weight | Out of | What to look for\n{lines.join("\n")}"
}
