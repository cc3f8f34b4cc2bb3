// Everything that the reader has decided: the marks, in an order that Undo can go back through, and
// their picks from a tie at the cutoff.
import json { Json }
import ./scores { Cell, Mark, Scores }
import ./standing { Standing }
import ./ties

// A mark was given or changed, and `before` is what the answer had until then.
pub data Entry is Json { cell: Cell, before: Mark? }

pub type Stage = reading | tie | decided

pub type Judging {
  pub readonly scores: Scores,
  pub readonly history: List<Entry> = [],
  pub readonly picks: List<Size> = [],
}
  claim every entry in @history { @scores.allows(entry.cell, entry.before) }
  claim @picks.is_empty() or can_pick_all(@scores, @picks)

pub Judging is Json

pub fn Judging.new(take scores: Scores) -> Judging {
  claim result.scores == scores and result.history.is_empty() and result.picks.is_empty()

  Judging { scores }
}

pub fn awards_left(scores: Scores) -> Int {
  scores.awards - scores.standings().count(it => it == :safe)
}

fn can_pick_all(scores: Scores, picks: [Size]) -> Bool {
  standings = scores.standings()
  scores.is_reading_over()
    and picks.size <= awards_left(scores)
    and picks.all(who => standings.get(who) == :open and picks.count(other => other == who) == 1)
}

pub fn Judging.stage(self) -> Stage {
  spec awarded = @scores.standings().count(it => it == :safe) + @picks.size
  claim (result == :reading) == not @scores.is_reading_over()
  claim (result == :decided) == (@scores.is_reading_over() and awarded >= @scores.awards)

  if not @scores.is_reading_over() { return :reading }
  if @picks.size < awards_left(@scores) { :tie } else { :decided }
}

// Gives or corrects a mark. One that's off the question's scale is ignored.
pub fn Judging.give(edit self, cell: Cell, mark: Mark) {
  claim has_given(old self, self, cell, mark)

  if not @scores.allows(cell, mark) or @scores.mark(cell) == mark { return }
  @history.push(Entry { cell, before: @scores.mark(cell) })
  @set(cell, mark)
}

// A mark that changes anything goes into the history, with the one that Undo will restore.
pub spec fn has_given(before: Judging, after: Judging, cell: Cell, mark: Mark) -> Bool {
  if before.scores.allows(cell, mark) and before.scores.mark(cell) != mark {
    has_set(before, after, cell, mark)
      and after.history == before.history + [Entry { cell, before: before.scores.mark(cell) }]
  } else {
    identical(after, before)
  }
}

// Takes back the latest mark or correction.
pub fn Judging.undo(edit self) {
  claim has_undone(old self, self)

  entry = @history.pop() else return
  @set(entry.cell, entry.before)
}

pub spec fn has_undone(before: Judging, after: Judging) -> Bool {
  entry = before.history.last() else return identical(after, before)
  has_set(before, after, entry.cell, entry.before) and before.history == after.history + [entry]
}

pub fn Judging.undo_clears_picks(self) -> Bool {
  claim every after: Judging {
    if has_undone(self, after) { result == (after.picks != @picks) }
  }

  if @picks.is_empty() { return false }
  var undone = copy self
  undone.undo()
  prove every after: Judging {
    if has_undone(self, after) { after.scores == undone.scores }
  } by {
    if has_undone(self, after) { same_marks_are_same_scores(after.scores, undone.scores) }
  }

  undone.picks.is_empty()
}

proof fn same_marks_are_same_scores(one: Scores, other: Scores) {
  require one.scales == other.scales and one.awards == other.awards
  require one.marks.size == other.marks.size
  require every cell: Cell {
    if one.has(cell) { one.mark(cell) == other.mark(cell) }
  }

  claim one == other

  prove every applicant, row in one.marks { row == other.marks[applicant] } by {
    prove every question, mark in row { mark == other.marks[applicant][question] } by {
      prove one.mark(Cell { applicant, question }) == other.mark(Cell { applicant, question })
    }
  }
}

// One mark has changed. The picks stay just if every standing does, and nothing is left to read.
pub spec fn has_set(before: Judging, after: Judging, cell: Cell, mark: Mark?) -> Bool {
  is_same_tie =
    after.scores.standings() == before.scores.standings() and after.scores.is_reading_over()
  has_only_changed(before.scores, after.scores, cell)
    and after.scores.has(cell)
    and after.scores.mark(cell) == mark
    and if is_same_tie { after.picks == before.picks } else { after.picks.is_empty() }
}

// A slip can always be taken back, and leaves no trace in the marks or their history.
pub proof fn undo_takes_back_a_mark(
  before: Judging,
  marked: Judging,
  after: Judging,
  cell: Cell,
  mark: Mark,
) {
  require has_given(before, marked, cell, mark) and marked != before and has_undone(marked, after)
  claim after.history == before.history
  claim every other: Cell {
    if before.scores.has(other) { after.scores.mark(other) == before.scores.mark(other) }
  }
}

pub spec fn has_only_changed(before: Scores, after: Scores, cell: Cell) -> Bool {
  after.scales == before.scales
    and after.awards == before.awards
    and after.marks.size == before.marks.size
    and every other: Cell {
      if before.has(other) and other != cell { after.mark(other) == before.mark(other) }
    }
}

// Picks were made from one particular tie, so they go if a mark changes anyone's standing.
fn Judging.set(edit self, cell: Cell, mark: Mark?) {
  require @scores.allows(cell, mark)

  picks = replace(edit @picks, [])
  before = @scores.standings()
  @scores.set(cell, mark)
  if @scores.standings() == before and can_pick_all(@scores, picks) { @picks = picks }
}

// A number that leaves nothing to decide is ignored. Any other moves the cutoff, so the picks go.
pub fn Judging.set_awards(edit self, awards: Int) {
  claim has_set_awards(old self, self, awards)

  if awards == @scores.awards or not (1 <= awards < @scores.marks.size) { return }
  @picks.clear()
  @scores.set_awards(awards)
}

pub spec fn has_set_awards(before: Judging, after: Judging, awards: Int) -> Bool {
  if 1 <= awards < before.scores.marks.size and awards != before.scores.awards {
    after.scores.awards == awards
      and after.scores.marks == before.scores.marks
      and after.scores.scales == before.scores.scales
      and after.history == before.history
      and after.picks.is_empty()
  } else {
    identical(after, before)
  }
}

// Gives one of the awards that are left to someone in the tie. Any other pick is ignored.
pub fn Judging.pick(edit self, who: Size) {
  claim has_picked(old self, self, who)

  picks = @picks + [who]
  if can_pick_all(@scores, picks) { @picks = picks }
}

pub spec fn has_picked(before: Judging, after: Judging, who: Size) -> Bool {
  is_allowed = before.stage() == :tie
    and before.scores.standings().get(who) == :open
    and not before.picks.has(who)
  identical(after.scores, before.scores)
    and after.history == before.history
    and after.picks == if is_allowed { before.picks + [who] } else { before.picks }
}

pub fn Judging.unpick(edit self, who: Size) {
  claim has_unpicked(old self, self, who)

  @picks.retain(other => other != who)
}

pub spec fn has_unpicked(before: Judging, after: Judging, who: Size) -> Bool {
  identical(after.scores, before.scores)
    and after.history == before.history
    and after.picks == before.picks.filter(other => other != who)
}

// The winners so far. Nobody in a tie is among them unless the reader has picked them.
pub fn Judging.winners(self) -> List<Size> {
  claim every who: Size {
    result.has(who) == (@scores.standings().get(who) == :safe or @picks.has(who))
  }

  // Nobody who's out gets an award, and nobody gets two.
  claim every who in result {
    @scores.standings().get(who) is some(:safe | :open) and result.count(other => other == who) == 1
  }

  claim result.size <= @scores.awards
  claim if @stage() == :decided { result.size == @scores.awards }

  proof ties.awards_add_up(@scores)
  with_standing(@scores.standings(), :safe) + @picks
}

// Those who are tied at the cutoff, whether or not they've been picked.
pub fn Judging.tied(self) -> List<Size> {
  claim every who: Size {
    result.has(who) == (@scores.is_reading_over() and @scores.standings().get(who) == :open)
  }

  if @scores.is_reading_over() { with_standing(@scores.standings(), :open) } else { [] }
}

fn with_standing(standings: [Standing], wanted: Standing) -> List<Size> {
  claim every who: Size { result.has(who) == (standings.get(who) == wanted) }
  claim result.size == standings.count(it => it == wanted)
  claim every who: Size { result.count(other => other == who) <= 1 }

  var found = List<Size>()
  for who, place in standings {
    if place == wanted { found.push(who) }
  }

  found
}
