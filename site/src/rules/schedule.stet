// The order that the reader has chosen, and the batches that it has led to.
import json { Json }
import ./batches { Batch, BatchSize }
import ./judging { Judging }
import ./rounds
import ./scores { Cell, Scores }

pub type Order = whole_rounds | leaders_first

pub Order is Json

pub const usual_size = 20

pub data Choice is Json { order: Order = :whole_rounds, size: BatchSize = usual_size }

// This was the batch from when the history of marks had `since` entries.
data Stint is Json { since: Size, batch: Batch? }

// A batch follows from the marks until they or the awards change, so it's kept only then. Earlier
// ones stay, and Undo comes back to them just by shortening the history.
pub type Schedule { pub readonly choice: Choice = Choice {}, stints: List<Stint> = [] }

pub Schedule is Json

pub fn Schedule.new(choice: Choice) -> Schedule { Schedule { choice } }

// Each batch is of a real question and real applicants, and has no more than the chosen size.
pub fn Schedule.fits(self, questions: Size, applicants: Size) -> Bool {
  @stints.all(stint => {
    batch = stint.batch else return true
    batch.question < questions
      and batch.members.size <= @choice.size
      and batch.members.all(who => who < applicants)
  })
}

// The batch that was last kept while the history had at most this many entries.
pub fn Schedule.kept_at(self, entries: Size) -> Batch? {
  @stints.last_where(stint => stint.since <= entries)?.batch
}

// The batch that's being read, if any is.
pub fn Schedule.batch(self, judging: Judging) -> Batch? {
  if @choice.order == :whole_rounds { return none }
  if @kept_at(judging.history.size) is some(kept) and not kept.left(judging.scores).is_empty() {
    return kept
  }

  batches.draw(judging.scores, @choice.size)
}

// Fixes the batch's members, ahead of a change to the marks or the awards.
pub fn Schedule.keep(edit self, judging: Judging) {
  claim @choice == old @choice
  claim every entries: Size {
    @kept_at(entries)
      == if entries < judging.history.size {
        (old self).kept_at(entries)
      } else {
        (old self).batch(judging)
      }
  }

  (since, batch) = (judging.history.size, @batch(judging))
  @stints.retain(stint => stint.since < since)
  if @kept_at(since) != batch { @stints.push(Stint { since, batch }) }
}

pub fn Schedule.choose(edit self, choice: Choice) {
  if choice != @choice { self = Schedule(choice) }
}

pub fn Schedule.next_answer(self, judging: Judging, seed: u32) -> Cell? {
  batch = @batch(judging) else return rounds.next_answer(judging.scores, seed)
  rounds.first_by_lot(batch.left(judging.scores), batch.question, seed)
}
