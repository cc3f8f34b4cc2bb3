// What differs between the judging as it was at the first reveal, and as it is now. Applicants are
// known here only by their positions, so nothing that's listed can give a name away.
import ./judging { Judging }
import ./scores { Cell, Mark, Scores }

pub const heading = "Changed after the names were seen"

pub type Revision =
  | mark(cell: Cell, then: Mark?, now: Mark?)
  | awards(then: Int, now: Int)
  | gained(who: Size)
  | lost(who: Size)

// They have the same questions, and as many applicants.
pub fn can_compare(then: Scores, now: Scores) -> Bool {
  then.scales == now.scales and then.marks.size == now.marks.size
}

pub spec fn is_difference(revision: Revision, then: Judging, now: Judging) -> Bool {
  match revision {
    :mark(_, _, _) => is_changed_mark(revision, then.scores, now.scores)
    :awards(before, after) =>
      before == then.scores.awards and after == now.scores.awards and before != after
    :gained(who) =>
      now.stage() == :decided and now.winners().has(who) and not then.winners().has(who)
    :lost(who) => now.stage() == :decided and then.winners().has(who) and not now.winners().has(who)
  }
}

spec fn is_changed_mark(revision: Revision, then: Scores, now: Scores) -> Bool {
  :mark(cell, before, after) = revision else return false
  now.has(cell) and before == then.mark(cell) and after == now.mark(cell) and before != after
}

pub fn between(then: Judging, now: Judging) -> List<Revision> {
  require can_compare(then.scores, now.scores)
  claim every revision: Revision { result.has(revision) == is_difference(revision, then, now) }

  var found = changed_marks(then.scores, now.scores)
  if then.scores.awards != now.scores.awards {
    found.push(:awards(then.scores.awards, now.scores.awards))
  }

  if now.stage() != :decided { return found }
  (won, wins) = (then.winners(), now.winners())
  found
    + wins.filter(who => not won.has(who)).map(who => Revision.gained(who))
    + won.filter(who => not wins.has(who)).map(who => Revision.lost(who))
}

fn changed_marks(then: Scores, now: Scores) -> List<Revision> {
  require can_compare(then, now)
  claim every revision: Revision { result.has(revision) == is_changed_mark(revision, then, now) }

  var found = List<Revision>()
  for applicant, row in now.marks {
    for question, mark in row {
      invariant every revision: Revision {
        found.has(revision)
          == (is_changed_mark(revision, then, now) and is_before(revision, applicant, question))
      }

      cell = Cell { applicant, question }
      if then.mark(cell) != mark { found.push(:mark(cell, then.mark(cell), mark)) }
    }
  }

  found
}

spec fn is_before(revision: Revision, applicant: Int, question: Int) -> Bool {
  :mark(cell, _, _) = revision else return false
  cell.applicant < applicant or (cell.applicant == applicant and cell.question < question)
}

// The number of awards is nobody's own.
pub fn Revision.applicant(self) -> Size? {
  match self {
    :mark(cell, _, _) => cell.applicant
    :gained(who) | :lost(who) => who
    :awards(_, _) => none
  }
}

// What goes on an applicant's row of the results. A changed number of awards goes beside each gain
// or loss.
pub fn for_row(revised: [Revision], who: Size) -> List<Revision> {
  claim every revision: Revision {
    result.has(revision)
      == (revised.has(revision) and match revision {
        :mark(cell, _, _) => cell.applicant == who
        :gained(other) | :lost(other) => other == who
        :awards(_, _) => revised.has(:gained(who)) or revised.has(:lost(who))
      })
  }

  has_moved = revised.has(:gained(who)) or revised.has(:lost(who))
  revised.filter(it => if it.applicant() is some(owner) { owner == who } else { has_moved })
}

// `titles` has each question's title.
pub fn Revision.describe(self, titles: [Text]) -> Text {
  match self {
    :mark(cell, then, now) => "{titles[cell.question]}, from {mark_text(then)} to {mark_text(now)}"
    :awards(then, now) => "Number of awards, from {then} to {now}"
    :gained(_) => "Gained an award"
    :lost(_) => "Lost an award"
  }
}

fn mark_text(mark: Mark?) -> Text { mark.map(it => "{it}") else "unread" }
