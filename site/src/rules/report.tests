// From a pasted sheet, through any moves and reloads, to the results, against a plain model.
import json
import ../intake/answers
import ../intake/guide
import ./competition { Move }
import ./schedule { Choice }
import ./scores { Cell }

const names: List<Text> = ["Ada", "Ben", "Cleo", "Dev"]
const titles: List<Text> = ["Plan", "Need"]
const weights: List<Int> = [1, 3]
const full_marks: List<Int> = [2, 1]

const emails: List<Text> = ["a@example.org", "b@example.org", "", "d@example.org"]
const schools: List<Text> = ["Lincoln High", "", "Oak Academy", "Elm School"]

// The sheet has its columns in a different order from the guide, with details among them.
fn pasted(seed: u32) -> Competition {
  var text = "Need,Name,School,Plan,,Email"
  for row, name in names {
    text.add("\nNeed {row} of {name},{name},{schools[row]},Plan {row} of {name},late,{emails[row]}")
  }

  Competition(
    answers.read(text).match_to(guide.read("Plan | 1 | 2\nNeed | 3 | 1"), [1], 2).plan,
    seed,
  )
}

data Seen { marks: List<List<Int?>>, awards: Int, winners: List<Int> }

// The model knows applicants by their places in the sheet, and shares no code with the rules.
data Model {
  marks: List<List<Int?>> = List.filled(4, [none, none]),
  earlier_marks: List<List<List<Int?>>> = [],
  awards: Int = 2,
  picks: List<Int> = [],
  shows_names: Bool = false,
  first_seen: Seen? = none,
}

const rows: List<Int> = [0, 1, 2, 3]

fn Model.total(self, row: Int, is_lucky: Bool) -> Int {
  [0, 1].sum(at => weights[at] * (@marks[row][at] else if is_lucky { full_marks[at] } else { 0 }))
}

// Everyone's total from the highest down, if this applicant alone is lucky, or alone isn't.
fn Model.ranking(self, row: Int, is_lucky: Bool) -> List<Int> {
  rows.map(other => @total(other, (other == row) == is_lucky)).sorted().reversed()
}

type Fate = wins | loses | unknown

fn Model.fate(self, row: Int) -> Fate {
  if @total(row, false) > @ranking(row, false)[@awards] { return :wins }
  if @total(row, true) < @ranking(row, true)[@awards - 1] { :loses } else { :unknown }
}

fn Model.is_reading(self) -> Bool {
  rows.any(row => @fate(row) == :unknown and @marks[row].has(none))
}

fn Model.is_decided(self) -> Bool {
  not @is_reading() and rows.count(row => @fate(row) == :wins) + @picks.size == @awards
}

fn Model.winners(self) -> List<Int> { rows.filter(row => @fate(row) == :wins or @picks.has(row)) }

fn Model.apply(edit self, move: Move, row_of: [Int]) {
  (fates, awards) = (rows.map(row => @fate(row)), @awards)
  match move {
    :give(cell, mark) => {
      (row, at) = (row_of[cell.applicant], cell.question)
      if mark <= full_marks[at] and @marks[row][at] != Int(mark) {
        @earlier_marks.push(@marks)
        @marks[row][at] = mark
      }
    }
    :undo => if @earlier_marks.pop() is some(marks) { @marks = marks }
    :pick(who) => {
      is_tied = not @is_reading() and not @is_decided() and @fate(row_of[who]) == :unknown
      if is_tied and not @picks.has(row_of[who]) { @picks.push(row_of[who]) }
    }
    :unpick(who) => @picks.retain(row => row != row_of[who])
    :set_awards(count) => if 1 <= count <= 3 { @awards = count }
    :show_names => @shows_names = true
    :hide_names => @shows_names = false
    :choose(_) => {}
  }

  if @is_reading() or @awards != awards or rows.map(row => @fate(row)) != fates { @picks.clear() }
  if not @is_decided() { @shows_names = false }
  if @shows_names and @first_seen is none {
    @first_seen = Seen { marks: @marks, awards: @awards, winners: @winners() }
  }
}

fn written(mark: Int?) -> Text {
  if mark is some(given) { "{given}" } else { "unread" }
}

fn Model.changed(self, row: Int) -> Text {
  seen = @first_seen else return ""
  var parts = List<Text>()
  for at, title in titles {
    (then, now) = (seen.marks[row][at], @marks[row][at])
    if then != now {
      parts.push("{title}, from {written(then)} to {written(now)}")
    }
  }

  if @is_decided() and seen.winners.has(row) != @winners().has(row) {
    if seen.awards != @awards {
      parts.push("Number of awards, from {seen.awards} to {@awards}")
    }

    parts.push(if seen.winners.has(row) { "Lost an award" } else { "Gained an award" })
  }

  parts.join("; ")
}

// A row of the results, less the applicant's number and the reason.
fn Model.result(self, row: Int) -> Text {
  person = if @shows_names { "{names[row]},{row + 2},{schools[row]},{emails[row]}" } else { ",,," }
  outcome = match @fate(row) {
    :wins => "yes,Safe"
    :loses => "no,Out"
    :unknown if @is_reading() => "undecided,In the running"
    :unknown if @picks.has(row) => "yes,Picked from the tie"
    :unknown if @is_decided() => "no,Not picked from the tie"
    :unknown => "undecided,Tied"
  }

  marks = @marks[row].map(written)
  "{person},{outcome},{@total(row, false)},{@total(row, true)},{marks.join(",")},{@changed(row)}"
}

type Who = Int where 0 <= it <= 3
type Few = Int where 0 <= it <= 2
type Position = Int where 0 <= it <= 1
type AwardCount = Int where 0 <= it <= 4

type Step =
  | read(Few)
  | read_the_rest
  | correct(Who, Position, Few)
  | undo
  | pick(Who)
  | unpick(Who)
  | settle_and_reveal(Who)
  | set_awards(AwardCount)
  | show_names
  | hide_names
  | choose(Choice)

fn moves(step: Step, competition: Competition) -> List<Move> {
  match step {
    :read(mark) => if competition.next_answer() is some(cell) { [:give(cell, mark)] } else { [] }
    :read_the_rest => {
      var ahead = copy competition, found = List<Move>()
      while ahead.next_answer() is some(cell) {
        ahead.apply(:give(cell, 1))
        found.push(:give(cell, 1))
      }

      found
    }
    :correct(applicant, question, mark) => [:give(Cell { applicant, question }, mark)]
    :undo => [:undo]
    :pick(who) => [:pick(who)]
    :unpick(who) => [:unpick(who)]
    :settle_and_reveal(first) => {
      picks = List.filled_by(4, after => Move.pick((first + after) % 4))
      moves(:read_the_rest, competition) + picks + [Move.show_names]
    }
    :set_awards(count) => [:set_awards(count)]
    :show_names => [:show_names]
    :hide_names => [:hide_names]
    :choose(choice) => [:choose(choice)]
  }
}

fn expect_same(competition: Competition, model: Model, row_of: [Int]) {
  lines = csv.rows(to_csv(competition), ',')[1..].sorted_by(line => line[0][..])
  expect lines.map(line => line[0]) == ["No. 001", "No. 002", "No. 003", "No. 004"]
  expect lines.map(line => (line[1..9] + line[10..]).join(","))
    == row_of.map(row => model.result(row))
  for applicant, row in row_of {
    name: Text = if model.shows_names { names[row] } else { "[hidden]" }
    for question, title in titles {
      expect competition.answer(Cell { applicant, question }) == "{title} {row} of {name}"
    }
  }
}

test "the results agree with a plain model after each move and reload" (
  steps: [Step; 20],
  seed: u32,
) {
  var competition = pasted(seed), model = Model {}
  row_of = List.filled_by(4, applicant => {
    answer = competition.answer(Cell { applicant, question: 0 })
    rows.first_where(row => answer.contains("{row}")) else panic("each answer gives its row")
  })

  for step in steps {
    for move in moves(step, competition) {
      competition.apply(move)
      model.apply(move, row_of)
    }

    competition = json.decode<Competition>(json.encode(competition))
    expect_same(competition, model, row_of)
  }
}

test "while names are hidden, the results are the same whatever the names are" (
  steps: [Step; 20],
  seed: u32,
) {
  var competition = pasted(seed)
  var renamed =
    json.decode<Competition>(json.encode(competition).replace("Ada", "Zia").replace("Ben", "zia"))
  for step in steps {
    for move in moves(step, competition) {
      competition.apply(move)
      renamed.apply(move)
    }

    expect (to_csv(renamed) != to_csv(competition)) == competition.shows_names
  }
}

test "while names are hidden, the results are the same whatever the details are" (
  steps: [Step; 20],
  seed: u32,
) {
  var competition = pasted(seed)
  var moved = json.decode<Competition>(json.encode(competition).replace("Oak", "Ash"))
  for step in steps {
    for move in moves(step, competition) {
      competition.apply(move)
      moved.apply(move)
    }

    expect (to_csv(moved) != to_csv(competition)) == competition.shows_names
  }
}

test "a detail can't become a formula in the results, and nor can its heading" {
  formula = each("=1+1", "+1+1", "-1+1", "@SUM(A1)", "+1-555-0101")
  sheet = answers.read("Name,Need,{formula}\nAda,Rent,{formula}\nBen,Fees,{formula}")
  var competition = Competition(sheet.match_to(guide.read("Need | 1 | 1"), [0], 1).plan, 1)
  for applicant in 0..2 {
    competition.apply(:give(Cell { applicant, question: 0 }, applicant))
  }

  competition.apply(:show_names)
  expect csv.rows(to_csv(competition), ',').map(line => line[3]) == List.filled(3, "'{formula}")
}

test "a name can't become a formula in the results, and Excel is told that they're UTF-8" {
  sheet = answers.read("Name,Need\n=1+1,Rent\nBen,Fees")
  var competition = Competition(sheet.match_to(guide.read("Need | 1 | 1"), [0], 1).plan, 1)
  for applicant in 0..2 {
    competition.apply(:give(Cell { applicant, question: 0 }, applicant))
  }

  competition.apply(:show_names)
  text = to_csv(competition)
  expect text.starts_with("\u{feff}")
  expect csv.rows(text, ',')[1..].map(line => line[1]).sorted() == ["'=1+1", "Ben"]
}
