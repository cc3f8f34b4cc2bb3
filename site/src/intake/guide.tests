fn summary(text: Str) -> List<Text> {
  criteria = read(text) catch e { return [e.message] }
  criteria.map(it => "{it.title}: {it.scale.weight} × {it.scale.full_marks} [{it.guidance}]")
}

test "a guide can be pasted or typed, with or without a header" {
  expect summary("Question\tWeight\tOut of\nNeed\t3\t5\tA real gap\n\nPlan\t40\t10")
    == ["Need: 3 × 5 [A real gap]", "Plan: 40 × 10 []"]
  expect summary("Need\t60%\t10\nPlan\t40%\t10") == ["Need: 60 × 10 []", "Plan: 40 × 10 []"]
  expect summary("Need, 3, 5, Costs, income and savings")
    == ["Need: 3 × 5 [Costs, income and savings]"]
  expect summary("Why us, and why now? | 3 | 5 | One | Two")
    == ["Why us, and why now?: 3 × 5 [One\nTwo]"]
}

test "a header can put the full marks before the weight" {
  expect summary("Question,Max,Weight\nNeed,5,3") == ["Need: 3 × 5 []"]
}

test "a number that isn't whole is refused, and never rounded" {
  weight = each("0.5", "2.0", "0", "-1", "1001", "three", "")
  expect summary("Need | {weight} | 5")[0]
    .starts_with("The weight of “Need” has to be a whole number")
}

test "other mistakes are named" {
  expect summary("Need | 3 | 0")
    == ["Full marks for “Need” have to be a whole number from 1 to 100."]
  expect summary("Need | 3 | 5\nneed | 1 | 5") == ["“need” is in the guide twice."]
  expect summary("Need | 3 | 5\nPlan | 3")[0].starts_with("Row 2 needs a question, a weight")
  expect summary("Question | Weight | Out of") == ["The guide needs from 1 to 1000 questions."]
  expect summary("Need,3,5\n\"Plan,1,5") == ["Line 2 can't be read, because a quote isn't closed."]
}

test "a draft reads back, even if a heading has a bar or a line break" {
  expect summary(draft(["Need", "Work | study\nplans"]))
    == ["Need: 1 × 5 []", "Work study plans: 1 × 5 []"]
}

test "a first question whose numbers have signs isn't dropped as a header" {
  expect summary("Need | +3 | +5\nPlan | +1 | +4") == ["Need: 3 × 5 []", "Plan: 1 × 4 []"]
  expect summary("Need | -3 | -5\nPlan | 1 | 4")[0].starts_with("The weight of “Need” has to be")
}

test "a row that's half typed is the one that's named" {
  expect summary("Need | 3 | 5 | Rent, food\nPlan")[0].starts_with("Row 2 needs a question")
}

test "each question keeps its own weight and full marks, however the guide is laid out" (
  scales: [Scale; 3],
) {
  between = each(" | ", "\t", ",", ";")
  header = each("", "Question/Weight/Out of\n", "Question/Out of/Weight\n")
  var text: Text = header
  for at, scale in scales {
    var numbers = [Int(scale.weight), Int(scale.full_marks)]
    if header.ends_with("Weight\n") { numbers.reverse() }
    text.add("Essay {at}/{numbers[0]}/{numbers[1]}/Hint {at}\n")
  }

  expect read(text.replace("/", between)) == List.filled_by(3, at => Criterion {
    title: "Essay {at}",
    scale: scales[at],
    guidance: "Hint {at}",
  })
}

test "quotes in a guide that's typed with bars are only text, and lose no question" {
  (first, last) = (each("\"Be strict", "\"Be strict\"", "Strict"), each("A 5\"", "A \"real\" one"))
  gap = each("", " ")
  expect summary("Need | 3 | 5 |{gap}{first}\nPlan | 1 | 5 |\nArt | 2 | 4 | {last}")
    == ["Need: 3 × 5 [{first}]", "Plan: 1 × 5 []", "Art: 2 × 4 [{last}]"]
  expect summary(draft([first, "Plan", last]))
    == ["{first}: 1 × 5 []", "Plan: 1 × 5 []", "{last}: 1 × 5 []"]
}

test "a first question whose numbers are words is refused, and isn't dropped as a header" {
  expect summary("Need | x3 | out of 5\nPlan | 1 | 5")[0].starts_with("Row 1 ")
}

test "a header that puts the weight somewhere else isn't ignored" {
  expect summary("Question | Out of | Multiplier\nNeed | 5 | 3") == ["Need: 3 × 5 []"]
  expect summary("Question | Min | Max | Weight\nNeed | 1 | 5 | 3")[0].starts_with("Row 1 ")
}

// What could head a column of a guide, and what it would hold for a weight of 3 and marks out of 5.
table Column | heading: Str     | holds: Int {
  weight     | "Weight"         | 3
  percent    | "WEIGHTING (%)"  | 3
  multiplier | "Multiplier"     | 3
  gewicht    | "Gewicht"        | 3
  out_of     | "Out of"         | 5
  most       | "Max score"      | 5
  unweighted | "Unweighted max" | 5
  least      | "Min"            | 1
  total      | "Weighted total" | 15
}

test "whatever a guide's columns are, it's refused or has the right weight and full marks" {
  columns = [each(Column.all), each(Column.all), each(Column.all)]
  headings = columns.map(column => "{column.heading}").join(" | ")
  numbers = columns.map(column => "{column.holds}").join(" | ")
  found = summary("Question | {headings}\nNeed | {numbers}")[0]
  is_usual = columns[..2].any(it => it is :weight | :percent | :multiplier)
    and columns[..2].any(it => it is :out_of | :most)
  expect found.starts_with("Need: 3 × 5 ") or (found.starts_with("Row 1 ") and not is_usual)
}

test "a question is read or refused alike, whether or not it's on top" {
  numbers: List<Text> = ["3", "+3", "3%", "x3", "three", "３", "?", "", "weight 3", "out of five"]
  row = "Need | {each(numbers)} | {each(numbers)}"
  on_top = summary("{row}\nPlan | 1 | 5")
  below = summary("Plan | 1 | 5\n{row}")
  expect on_top.filter(it => it.contains("×")) == below.filter(it => it.contains("×")).reversed()
}

test "a guide in percent is refused if its full marks differ, and the message says what to do" {
  text = each(
    "Need | 60% | 5\nPlan | 40% | 10",
    "Question | Weight (%) | Out of\nNeed | 60 | 5\nPlan | 40 | 10",
  )
  expect summary(text) == [
    "The weights are in percent, but “Need” is out of 5 and “Plan” is out of 10. An answer earns its mark times its weight, so “Plan” would count for more than its percent. Use the same full marks throughout, or plain multipliers with no %.",
  ]
}

// Where a guide can have a percent sign, and whether that puts its weights in percent.
table Sign       | weight_heading: Str | marks_heading: Str | is_in_percent: Bool {
  first_weight   | "Weight"            | "Out of"           | true
  last_weight    | "Weight"            | "Out of"           | true
  in_brackets    | "Weight (in %)"     | "Out of"           | true
  before_heading | "% weighting"       | "Out of"           | true
  wide           | "Weight (％)"       | "Out of"           | true
  over_the_marks | "Weight"            | "Max (%)"          | false
  only_in_words  | "Weight"            | "Out of"           | false
}

test "a guide is refused just when it's in percent and its full marks differ" (
  weights: [Weight; 3],
) {
  (sign, is_weight_first) = (each(Sign.all), each(true, false))
  full_marks = each([5, 5, 5], [10, 5, 5], [5, 4, 5], [5, 5, 100])
  var grid: List<List<Text>> = [["Question %", sign.weight_heading, sign.marks_heading]]
  for at, weight in weights {
    has_sign = (sign, at) is (:first_weight, 0) | (:last_weight, 2)
    written = if has_sign { "{weight} %" } else { "{weight}" }
    grid.push(["Top {at}%", written, "{full_marks[at]}", "Gives 100%"])
  }

  if not is_weight_first {
    for edit cells in grid { cells.swap(1, 2) }
  }

  found = summary(grid.map(cells => cells.join(" | ")).join("\n"))
  if sign.is_in_percent and full_marks != [5, 5, 5] {
    expect found[0].starts_with("The weights are in percent")
  } else {
    expect found
      == List.filled_by(3, at => "Top {at}%: {weights[at]} × {full_marks[at]} [Gives 100%]")
  }
}

test "guidance that runs on to a second line is blamed, though both lines have a comma" {
  expect summary("Need | 3 | 5 | A gap, in funds\n0 none, 5 severe")
    == ["Row 2 needs a question, a weight and its full marks, as in “Need | 3 | 5”."]
}

test "a refusal names the row that's at fault, whatever punctuation the guide's words have" {
  between = each(" | ", "|", "\t", ",", ";")
  other = each([", ", "; ", " | "].filter(it => it.trim() != between.trim()))
  hint = each("A gap~in funds", "Rent~food~books~fees", "Levels 0~1~2~3").replace("~", other)
  stray = each("0 none~5 severe", "more").replace("~", other)
  var lines = List.filled_by(each(1, 2, 3), at => "Essay {at}/3/5/{hint}")
  if each(false, true) { lines.insert(0, "Question/Weight/Out of/Notes{other}if any") }
  at = each(1..=lines.size)
  lines.insert(at, stray)
  expect summary(lines.join("\n").replace("/", between))[0].starts_with("Row {at + 1} needs")
}
