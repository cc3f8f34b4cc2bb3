import random
import ./competition { Application, Competition, Move, Person, Plan, Question }
import ./scores { Mark, Scale }

// The marks of Ada, Ben, Cy, Dev, Eva and Fay, for Need, Plan and Service.
const six: List<List<Mark>> = [[5, 5, 4], [4, 2, 4], [3, 5, 5], [2, 4, 4], [1, 3, 3], [0, 5, 5]]
const out_of_five = Scale { weight: 1, full_marks: 5 }
const in_pairs = Choice { order: :leaders_first, size: 2 }

fn unread(
  scales: [Scale],
  applicants: Size,
  awards: Int,
  choice: Choice,
  seed: u32,
) -> Competition {
  application = Application { person: Person { name: "", row: 2 }, answers: scales.map(_ => "") }
  questions = scales.map(_ => Question { title: "", guidance: "" })
  plan = Plan { questions, scales, applications: List.filled(applicants, application), awards }
  Competition(plan, seed, choice: choice)
}

// Gives the marks that are asked for, and returns those answers in order.
fn read(edit competition: Competition, marks: [List<Mark>], at_most: Int = 9999) -> List<Cell> {
  var asked = List<Cell>()
  while asked.size < at_most and competition.next_answer() is some(cell) {
    competition.apply(:give(cell, marks[cell.applicant][cell.question]))
    asked.push(cell)
  }

  asked
}

fn six_after(answers: Int, seed: u32) -> Competition {
  var competition = unread([out_of_five; 3], 6, 1, in_pairs, seed)
  _ = read(edit competition, six, at_most: answers)
  competition
}

test "Ada wins after 9 or 10 answers with leaders first, and after 13 to 17 in whole rounds" (
  seed: u32,
) {
  var leaders = six_after(0, seed), whole = six_after(0, seed)
  asked = read(edit leaders, six)
  expect asked[..9].map(cell => Int(cell.question)) == [0, 0, 0, 0, 0, 0, 1, 1, 2]
  expect asked[6..].all(cell => cell.applicant <= 1)
  expect asked.size == if asked[8].applicant == 0 { 9 } else { 10 }
  whole.apply(:choose(Choice {}))
  expect 13 <= read(edit whole, six).size <= 17
  expect leaders.judging.winners() == [0] and whole.judging.winners() == [0]
}

test "either member of a batch can come first, whether they're level or not" {
  marks = each(six, six.map(_ => [Mark(3), 3, 3].list()))
  firsts = List.filled_by(20, seed => {
    var competition = six_after(0, u32(seed))
    asked = read(edit competition, marks, at_most: 7)
    expect competition.batch() == Batch { question: 1, members: [0, 1] }
    asked[6].applicant
  })

  expect firsts.has(0) and firsts.has(1)
}

test "choosing what's chosen changes nothing, and any other choice drops the batch" (seed: u32) {
  var competition = six_after(7, seed)
  before = competition
  competition.apply(:choose(in_pairs))
  expect competition == before
  competition.apply(:choose(each(Choice { size: 2 }, Choice { ..in_pairs, size: 3 })))
  competition.apply(:choose(in_pairs))
  expect competition.batch() != before.batch() and competition.judging == before.judging
}

test "Undo doesn't take back a switch, and past one it draws a new batch" (seed: u32) {
  var competition = six_after(7, seed)
  competition.apply(:choose(Choice { ..in_pairs, size: 3 }))
  competition.apply(:undo)
  expect competition.batch() == Batch { question: 1, members: [0, 1, 2] }
}

test "a batch that has ended stays over, though a correction restores one of its members" {
  var competition = six_after(8, 1)
  adas_service = Cell { applicant: 0, question: 2 }
  competition.apply(:give(adas_service, 4))
  expect competition.next_answer() is none
  competition.apply(:give(adas_service, 0))
  expect competition.judging.scores.standings()[1] == :open
  expect competition.batch() == Batch { question: 1, members: [2, 3] }
}

test "of two hundred, the same twenty make four batches, and the ten with fives win" {
  marks = List.filled_by(200, who => List.filled(5, Mark(max(5 - who % 20, 3))))
  fives: List<Size> = List.filled_by(10, at => at * 20)
  seed: u32 = each(1, 2, 3)
  var leaders = unread([out_of_five; 5], 200, 10, Choice { order: :leaders_first }, seed)
  var count = read(edit leaders, marks, at_most: 200).size
  for question in 1..5 {
    expect leaders.batch() == Batch { question, members: fives + fives.map(who => Size(who + 1)) }
    count += read(edit leaders, marks, at_most: 20).size
  }

  expect 270 <= count <= 280 and leaders.next_answer() is none
  var whole = unread([out_of_five; 5], 200, 10, Choice {}, seed)
  expect read(edit whole, marks).size > 600
  expect leaders.judging.winners() == fives and whole.judging.winners() == fives
}

// A plain model of the order, from the ticket's words. It draws each batch as soon as the last one
// ends, and saves a copy for Undo at every mark. Only the totals and standings come from the rules.
data Model { choice: Choice, batch: Batch? = none, earlier: List<Batch?> = [] }

const uneven: List<Scale> = [
  Scale { weight: 1, full_marks: 2 },
  Scale { weight: 1, full_marks: 3 },
  Scale { weight: 2, full_marks: 1 },
  Scale { weight: 1, full_marks: 3 },
]

const uneven_rounds: List<Size> = [1, 3, 0, 2]

// Everyone's next answer, with the best ranked first.
fn ranked_answers(scores: Scores) -> List<Cell> {
  var found = List<Cell>()
  for applicant, place in scores.standings() {
    question = uneven_rounds.first_where(it => scores.marks[applicant][it] is none) else continue
    if place == :open { found.push(Cell { applicant, question }) }
  }

  field = scores.field()
  found
    .sorted_by(it => (field[it.applicant].high, field[it.applicant].low, -it.applicant))
    .reversed()
}

// The answers that could be on the screen.
fn Model.allowed(self, scores: Scores) -> List<Cell> {
  ranked = ranked_answers(scores)
  if @batch is some(batch) {
    return ranked.filter(it => it.question == batch.question and batch.members.has(it.applicant))
  }

  round = uneven_rounds.first_where(question => ranked.any(it => it.question == question))
  ranked.filter(it => it.question == round)
}

fn Model.follow(edit self, move: Move, before: Scores, after: Scores) {
  match move {
    :give(_, _) if after != before => @earlier.push(@batch)
    :undo => if @earlier.pop() is some(batch) { @batch = batch }
    :choose(choice) if choice != @choice => self = Model {
      choice,
      earlier: @earlier.map(_ => none),
    }
    else => {}
  }

  if @batch is not none and not @allowed(after).is_empty() { return }
  @batch = none
  ranked = ranked_answers(after)
  if @choice.order == :whole_rounds or ranked.any(it => it.question == uneven_rounds[0]) { return }
  question = ranked.first()?.question else return
  var members = List<Size>()
  for cell in ranked {
    if cell.question == question and members.size < @choice.size { members.push(cell.applicant) }
  }

  @batch = Batch { question, members }
}

// Most moves are marks, so that a run gets through many batches. Undos come several at a time.
fn random_moves(competition: Competition, edit generator: random.Rng) -> List<Move> {
  any_cell = Cell { applicant: generator.below(7), question: generator.below(4) }
  cell = if generator.below(5) == 0 { any_cell } else { competition.next_answer() else any_cell }
  match generator.below(30) {
    0 => [:choose(Choice { size: generator.between(1, 3) })]
    1 | 2 => [:choose(Choice { order: :leaders_first, size: generator.between(1, 3) })]
    3 | 4 => [:set_awards(generator.below(5))]
    5..=7 => List.filled(generator.between(1, 5), Move.undo)
    else => [:give(cell, generator.between(0, uneven[cell.question].full_marks))]
  }
}

test "the batches agree with a plain model after each move and reload" (seed: u32) {
  var competition = unread(uneven, 7, 2, in_pairs, seed), model = Model { choice: in_pairs }
  var generator = random.new(seed)
  for _ in 0..60 {
    for move in random_moves(competition, edit generator) {
      before = competition.judging.scores
      competition.apply(move)
      scores = competition.judging.scores
      model.follow(move, before, scores)
      allowed = model.allowed(scores)
      expect competition.schedule.choice == model.choice and competition.batch() == model.batch
      expect if competition.next_answer() is some(cell) {
        allowed.has(cell)
      } else {
        allowed.is_empty()
      }

      if competition.batch() is some(batch) { expect batch.left(scores).size == allowed.size }
    }

    expect json.decode<Competition>(json.encode(competition)) == competition
  }
}

test "Undo goes back through every batch and answer, among marks and corrections" (seed: u32) {
  var competition = unread(uneven, 7, 2, in_pairs, seed), generator = random.new(seed)
  var seen = List<(Batch?, Cell?)>()
  for _ in 0..60 {
    for move in random_moves(competition, edit generator).filter(it => it is :give(_, _) | :undo) {
      seen.push((competition.batch(), competition.next_answer()))
      competition.apply(move)
      seen.truncate(competition.judging.history.size)
    }
  }

  while seen.pop() is some(then) {
    competition.apply(:undo)
    expect (competition.batch(), competition.next_answer()) == then
  }
}

test "the same marks end with the same standings, however often the order changes" (seed: u32) {
  var generator = random.new(seed)
  marks = List.filled_by(9, _ => uneven.map(scale => Mark(generator.between(0, scale.full_marks))))
  var whole = unread(uneven, 9, generator.between(1, 4), Choice {}, seed)
  var switching = copy whole
  _ = read(edit whole, marks)
  while not read(edit switching, marks, at_most: generator.between(1, 5)).is_empty() {
    order = Order.all[generator.below(2)]
    switching.apply(:choose(Choice { order, size: generator.between(1, 4) }))
  }

  expect switching.judging.scores.standings() == whole.judging.scores.standings()
}
