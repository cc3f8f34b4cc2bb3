// The marks that have been given so far, and the totals that follow from them. Applicants and
// questions are known here only by their positions, so no name can affect a result.
import json { Json }
import ./standing { Cutoffs, Reach, Standing }

// These limits are far beyond any real guide. With them, it's proved that no total can overflow.
pub const max_questions = 1000
pub const max_weight = 1000
pub const max_full_marks = 100

pub type Weight = Int where 1 <= it <= max_weight
pub type FullMarks = Int where 1 <= it <= max_full_marks
pub type Mark = Int where 0 <= it <= max_full_marks

// How a question counts. Its answer gets a mark from 0 to `full_marks`, times `weight`.
pub data Scale is Json { weight: Weight, full_marks: FullMarks }

pub fn Scale.most_points(self) -> Int { @weight * @full_marks }

// One applicant's answer to one question.
pub data Cell is Json { applicant: Size, question: Size }

// `marks` has a row for each applicant, in which an unread answer is none.
pub type Scores {
  pub readonly scales: List<Scale>,
  pub readonly awards: Int,
  pub readonly marks: List<List<Mark?>>,
}
  claim 1 <= @awards < @marks.size and @scales.size <= max_questions
  // allow(slow-guard): the two loops look at each mark once.
  claim every row in @marks { is_on_scale(@scales, row) }

pub Scores is Json

pub fn is_on_scale(scales: [Scale], row: [Mark?]) -> Bool {
  claim result
    == (row.size == scales.size
      and every question, scale in scales { (row[question] else 0) <= scale.full_marks })

  if row.size != scales.size { return false }
  for question, scale in scales {
    if (row[question] else 0) > scale.full_marks { return false }
  }

  true
}

pub fn Scores.new(scales: [Scale], applicants: Size, awards: Int) -> Scores {
  require 1 <= awards < applicants and scales.size <= max_questions
  claim result.scales == scales and result.awards == awards and result.marks.size == applicants
  claim every row in result.marks {
    every mark in row { mark is none }
  }

  unread: List<Mark?> = List.filled(scales.size, none)
  Scores { scales, awards, marks: List.filled(applicants, unread) }
}

pub fn Scores.has(self, cell: Cell) -> Bool {
  cell.applicant < @marks.size and cell.question < @scales.size
}

pub fn Scores.allows(self, cell: Cell, mark: Mark?) -> Bool {
  // Each answer can have any mark up to and including full marks, or none, and nothing else can.
  claim result == match (@marks.get(cell.applicant), @scales.get(cell.question), mark) {
    (some(_), some(scale), some(given)) => given <= scale.full_marks
    (some(_), some(_), none) => true
    else => false
  }

  @has(cell) and (mark else 0) <= @scales[cell.question].full_marks
}

pub fn Scores.mark(self, cell: Cell) -> Mark? {
  require @has(cell)

  @marks[cell.applicant][cell.question]
}

// Gives or corrects a mark, or with none takes it away.
pub fn Scores.set(edit self, cell: Cell, mark: Mark?) {
  require @allows(cell, mark)
  claim @scales == old @scales and @awards == old @awards and @marks.size == old @marks.size
  claim every other: Cell {
    if @has(other) {
      @mark(other) == if other == cell { mark } else { (old self).mark(other) }
    }
  }

  @marks[cell.applicant][cell.question] = mark
}

pub fn Scores.set_awards(edit self, awards: Int) {
  require 1 <= awards < @marks.size
  claim @awards == awards and @scales == old @scales and @marks == old @marks

  @awards = awards
}

pub spec fn total_with_zeros(scales: [Scale], row: [Mark?]) -> Int {
  require row.size == scales.size

  range_list(0, scales.size).sum(at => scales[at].weight * (row[at] else 0))
}

pub spec fn total_with_full_marks(scales: [Scale], row: [Mark?]) -> Int {
  require row.size == scales.size

  range_list(0, scales.size).sum(at => scales[at].weight * (row[at] else scales[at].full_marks))
}

fn reach_of(scales: [Scale], row: [Mark?]) -> Reach {
  require row.size == scales.size and scales.size <= max_questions
  claim result.low == total_with_zeros(scales, row)
  claim result.high == total_with_full_marks(scales, row)
  claim never panics

  var earned = 0, unread = 0
  for question, scale in scales {
    if row[question] is some(mark) {
      earned += scale.weight * mark
    } else {
      unread += scale.most_points()
    }
  }

  Reach { low: earned, high: earned + unread }
}

// The range of each applicant's total.
pub fn Scores.field(self) -> List<Reach> {
  claim result.size == @marks.size
  claim every who, row in @marks { result[who].low == total_with_zeros(@scales, row) }
  claim every who, row in @marks { result[who].high == total_with_full_marks(@scales, row) }

  @marks.map(row => reach_of(@scales, row))
}

// Standings are never stored. They follow from the marks as they are now, which is how a correction
// restores anyone who has a chance again.
pub fn Scores.standings(self) -> List<Standing> {
  claim result.size == @marks.size
  claim every who, reach in @field() {
    (result[who] == :out) == standing.cannot_tie(@field(), @awards, reach)
      and (result[who] == :safe) == standing.cannot_be_caught(@field(), @awards, reach)
  }

  standing.standings(@field(), @awards)
}

pub fn Scores.cutoffs(self) -> Cutoffs {
  // The two lines that the page draws agree with everyone's standing.
  claim every who, reach in @field() {
    (@standings()[who] == :out) == (reach.high < result.floor)
      and (@standings()[who] == :safe) == (reach.low > result.ceiling)
  }

  standing.cutoffs(@field(), @awards)
}

pub fn Scores.most_points(self) -> Int { @scales.sum(scale => scale.most_points()) }

// Whether everyone who's still open has been read in full.
pub fn Scores.is_reading_over(self) -> Bool {
  claim result == every who, row in @marks {
    if @standings()[who] == :open {
      every mark in row { mark is not none }
    }
  }

  for who, place in @standings() {
    if place == :open and @marks[who].any(mark => mark is none) { return false }
  }

  true
}
