// The applications together with their judging. Names, details and answers are private to this
// file, so the rest of the page can't show who someone is too early.
import json { Json }
import random
import ./batches { Batch }
import ./judging { Judging }
import ./masking
import ./namesakes
import ./revisions { Revision }
import ./rounds
import ./schedule { Choice, Schedule }
import ./scores { Cell, Mark, Scale, Scores }

pub data Question is Json { title: Text, guidance: Text }

// `row` is where they were in the pasted sheet, which tells apart two people with the same name.
pub data Person is Json { name: Text, row: Int }

// `details` has a cell for each column that's kept but not scored, such as an email address.
pub data Application is Json { person: Person, answers: List<Text>, details: List<Text> = [] }

// All that's needed to begin.
pub data Plan {
  questions: List<Question>,
  scales: List<Scale>,
  applications: List<Application>,
  awards: Int,
  detail_headings: List<Text> = [],
}

pub type Competition {
  pub readonly questions: List<Question>,
  pub readonly judging: Judging,
  pub readonly shows_names: Bool = false,
  pub readonly is_sample: Bool = false,
  applications: List<Application>,
  seed: u32,
  // The judging as it was at the first reveal, once any move has been made since.
  revealed: Judging? = none,
  pub readonly schedule: Schedule = Schedule(Choice {}),
  pub readonly detail_headings: List<Text> = [],
}
  claim @questions.size == @judging.scores.scales.size
  claim @applications.size == @judging.scores.marks.size
  claim every application in @applications { application.answers.size == @questions.size }
  claim every application in @applications { application.details.size == @detail_headings.size }
  claim not @shows_names or @judging.stage() == :decided
  claim if @revealed is some(then) {
    then.stage() == :decided and revisions.can_compare(then.scores, @judging.scores)
  }
  claim @schedule.fits(@questions.size, @applications.size)

pub Competition is Json

// What the results are compared with, if the names have ever been seen.
spec fn Competition.first_reveal(self) -> Judging? {
  if @revealed is none and @shows_names { @judging } else { @revealed }
}

// The applicants are shuffled, so that their numbers say nothing about the order of the sheet.
pub fn Competition.new(
  take plan: Plan,
  seed: u32,
  is_sample: Bool = false,
  choice: Choice = Choice {},
) -> Competition {
  require 1 <= plan.awards < plan.applications.size
  require plan.questions.size == plan.scales.size and plan.scales.size <= scores.max_questions
  require plan.applications.all(application => application.answers.size == plan.questions.size)
  require plan.applications.all(it => it.details.size == plan.detail_headings.size)
  claim is_permutation(result.applications, plan.applications)
  claim result.detail_headings == plan.detail_headings

  // The questions, weights, full marks and number of awards are the plan's.
  claim result.questions == plan.questions and result.judging.scores.scales == plan.scales
  claim result.judging.scores.awards == plan.awards and result.is_sample == is_sample
  claim result.schedule.choice == choice

  // It begins with the names hidden, no batch, and nothing marked or picked.
  claim not result.shows_names and result.first_reveal() is none and result.batch() is none
  claim result.judging.history.is_empty() and result.judging.picks.is_empty()
  claim every row in result.judging.scores.marks {
    every mark in row { mark is none }
  }

  var applications = plan.applications, generator = random.stream(seed, -1)
  generator.shuffle(edit applications)
  unread = Judging(Scores(plan.scales, applications.size, plan.awards))
  Competition {
    questions: plan.questions,
    judging: unread,
    is_sample,
    applications,
    seed,
    schedule: Schedule(choice),
    detail_headings: plan.detail_headings,
  }
}

// Everything that the reader can do.
pub type Move =
  | give(Cell, Mark)
  | undo
  | pick(Size)
  | unpick(Size)
  | set_awards(Int)
  | show_names
  | hide_names
  | choose(Choice)

// A move that unsettles the awards hides the names again.
pub fn Competition.apply(edit self, move: Move) {
  claim @shows_names == match move {
    :show_names => @judging.stage() == :decided
    :hide_names => false
    else => old @shows_names and @judging.stage() == :decided
  }

  // Each move reaches the judging, apart from those on the names and the order, which leave it
  // alone.
  claim match move {
    :give(cell, mark) => judging.has_given(old @judging, @judging, cell, mark)
    :undo => judging.has_undone(old @judging, @judging)
    :pick(who) => judging.has_picked(old @judging, @judging, who)
    :unpick(who) => judging.has_unpicked(old @judging, @judging, who)
    :set_awards(count) => judging.has_set_awards(old @judging, @judging, count)
    :show_names | :hide_names | :choose(_) => identical(@judging, old @judging)
  }

  // No move changes the applications, the questions or the shuffle.
  claim identical(self, Competition {
    ..old self,
    judging: @judging,
    shows_names: @shows_names,
    revealed: @revealed,
    schedule: @schedule,
  })

  // The first reveal fixes what the results are compared with, and no later move alters that.
  claim match (old self).first_reveal() {
    some(then) => @first_reveal() == then
    none => if @shows_names { @first_reveal() == @judging } else { @first_reveal() is none }
  }

  // Only a choice changes the order or the size, so Undo never takes one back.
  claim @schedule.choice == if move is :choose(choice) { choice } else { old @schedule.choice }
  claim has_right_batch(old self, self, move)

  // Undo will come back to the batch in which a mark was given, until the order or the size
  // changes.
  claim every at in 0..@judging.history.size {
    @schedule.kept_at(at)
      == if @schedule.choice != old @schedule.choice {
        none
      } else if at < old @judging.history.size {
        (old @schedule).kept_at(at)
      } else {
        (old self).batch()
      }
  }

  // Keeping it here, and not at the reveal, also covers a competition that was saved with its names
  // showing before there was such a record.
  if @shows_names and @revealed is none { @revealed = @judging }

  if move is :give(_, _) | :set_awards(_) { @schedule.keep(@judging) }

  var wants_names = replace(edit @shows_names, false)
  match move {
    :give(cell, mark) => @judging.give(cell, mark)
    :undo => @judging.undo()
    :pick(who) => @judging.pick(who)
    :unpick(who) => @judging.unpick(who)
    :set_awards(count) => @judging.set_awards(count)
    :show_names => wants_names = true
    :hide_names => wants_names = false
    :choose(choice) => @schedule.choose(choice)
  }

  @shows_names = wants_names and @judging.stage() == :decided
}

// A batch stays just as it is while any member is left to read, and then the next is drawn from the
// marks as they are. Undo goes back to the batch of that mark, and a new choice drops the batch.
spec fn has_right_batch(before: Competition, after: Competition, move: Move) -> Bool {
  (scores, choice) = (after.judging.scores, after.schedule.choice)
  if choice.order == :whole_rounds { return after.batch() is none }
  carried: Batch? = match move {
    :undo if not before.judging.history.is_empty() =>
      before.schedule.kept_at(after.judging.history.size)
    :choose(_) if choice != before.schedule.choice => none
    else => before.batch()
  }

  if carried is some(batch) and not batch.left(scores).is_empty() {
    after.batch() == batch
  } else {
    after.batch() == batches.draw(scores, choice.size)
  }
}

pub fn Competition.next_answer(self) -> Cell? {
  claim (result is not none) == (@judging.stage() == :reading)
  claim if result is some(cell) { rounds.needs_reading(@judging.scores, cell) }
  claim if result is some(cell) and @schedule.choice.order == :whole_rounds {
    rounds.is_current_round(@judging.scores, cell.question)
  }

  // It's a member's answer to the batch's question, and outside a batch it goes by whole rounds.
  claim if result is some(cell) {
    match @batch() {
      some(batch) => cell.question == batch.question and batch.members.has(cell.applicant)
      none => rounds.is_current_round(@judging.scores, cell.question)
    }
  }

  // The reader is never asked for a mark while the names are showing.
  claim if @shows_names { result is none }

  @schedule.next_answer(@judging, @seed)
}

pub fn Competition.batch(self) -> Batch? { @schedule.batch(@judging) }

// What has changed since the names were first seen.
pub fn Competition.revisions(self) -> List<Revision> {
  claim match @first_reveal() {
    some(then) => every revision: Revision {
      result.has(revision) == revisions.is_difference(revision, then, @judging)
    }
    none => result.is_empty()
  }

  if @revealed is some(then) { revisions.between(then, @judging) } else { [] }
}

pub fn Competition.person(self, who: Size) -> Person? {
  claim (result is not none) == @shows_names
  claim if result is not none { @judging.stage() == :decided }
  claim if result is some(person) { person == @applications[who].person }

  if @shows_names { @applications[who].person } else { none }
}

// A cell for each of `detail_headings`. They can say who someone is, so they're blank while the
// names are hidden.
pub fn Competition.details(self, who: Size) -> List<Text> {
  claim result.size == @detail_headings.size
  claim if @shows_names { result == @applications[who].details }
  claim if not @shows_names {
    every cell in result { cell.is_empty() }
  }

  if @shows_names { @applications[who].details } else { @detail_headings.map(_ => "") }
}

// The rows of each name that's shared. Nothing hints at them while the names are hidden.
pub fn Competition.shared_names(self) -> List<List<Int>> {
  claim if not @shows_names { result.is_empty() }

  if @shows_names { namesakes.groups(@applications.map(it => it.person)) } else { [] }
}

pub fn Competition.answer(self, cell: Cell) -> Text {
  // It's that cell's answer, and the name that's hidden in it is its own writer's.
  spec writer = @applications[cell.applicant]
  spec written = writer.answers[cell.question]
  claim if @shows_names { result == written }
  claim if not @shows_names { result == masking.hide_name(written, writer.person.name) }

  application = @applications[cell.applicant]
  text = application.answers[cell.question]
  if @shows_names { text } else { masking.hide_name(text, application.person.name) }
}

// The number that an applicant goes by while the names are hidden.
pub fn code(who: Size) -> Text { "No. {(who + 1).zero_pad(3)}" }

pub fn Competition.label(self, who: Size) -> Text {
  spec name = @applications[who].person.name
  claim if not @shows_names { result == code(who) }
  claim if @shows_names and not name.is_empty() { result == name }

  person = @person(who) else return code(who)
  if person.name.is_empty() { "No name (row {person.row})" } else { person.name }
}

spec fn are_alike(one: [Application], other: [Application]) -> Bool {
  one.size == other.size and every who, it in one {
    it.person == other[who].person and it.answers == other[who].answers
  }
}

spec fn differ_only_in_details(one: Competition, other: Competition) -> Bool {
  one.questions == other.questions
    and identical(one.judging, other.judging)
    and identical(one.schedule, other.schedule)
    and one.seed == other.seed
    and one.shows_names == other.shows_names
    and are_alike(one.applications, other.applications)
}

// Whatever the details are, the reader is asked for the same answer, in the same words, and the
// same people win.
pub proof fn details_make_no_difference(one: Competition, other: Competition) {
  require differ_only_in_details(one, other)
  claim one.next_answer() == other.next_answer()
  claim if one.next_answer() is some(cell) { one.answer(cell) == other.answer(cell) }
  claim one.judging.winners() == other.judging.winners()
}

// This is only for the claim below. To a proof, it's none if the move doesn't return.
fn after_move(before: Competition, move: Move) -> Competition? {
  var competition = before
  competition.apply(move)
  competition
}

// That stays so, whatever the reader does.
pub proof fn no_move_depends_on_details(one: Competition, other: Competition, move: Move) {
  require differ_only_in_details(one, other)
  claim if after_move(one, move) is some(a) and after_move(other, move) is some(b) {
    differ_only_in_details(a, b)
  }
}

spec fn can_begin(plan: Plan) -> Bool {
  1 <= plan.awards < plan.applications.size
    and plan.questions.size == plan.scales.size <= scores.max_questions
    and every it in plan.applications {
      it.answers.size == plan.questions.size and it.details.size == plan.detail_headings.size
    }
}

// It's so from the start, since the shuffle takes no notice of them.
pub proof fn no_start_depends_on_details(one: Plan, other: Plan, seed: u32, choice: Choice) {
  require can_begin(one) and can_begin(other)
  require one.questions == other.questions and one.scales == other.scales
  require one.awards == other.awards and are_alike(one.applications, other.applications)
  claim if Competition(one, seed, choice: choice) returns a
      and Competition(other, seed, choice: choice) returns b {
    differ_only_in_details(a, b)
  }

  prove every picks: List<Int> {
    are_alike(
      random.apply_swaps(one.applications, picks),
      random.apply_swaps(other.applications, picks),
    )
  } by {
    swaps_keep_alike(one.applications, other.applications, picks)
  }
}

proof fn swaps_keep_alike(one: [Application], other: [Application], picks: [Int]) {
  decreases picks.size
  require are_alike(one, other)
  claim are_alike(random.apply_swaps(one, picks), random.apply_swaps(other, picks))

  at = picks.size
  if 0 < at < one.size and 0 <= picks[at - 1] <= at {
    swaps_keep_alike(
      one.swapped(at, picks[at - 1]),
      other.swapped(at, picks[at - 1]),
      picks[..at - 1],
    )
  }
}
