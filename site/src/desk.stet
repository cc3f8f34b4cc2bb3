// The competition that's being judged. It's saved in the browser at each move.
import page
import storage
import widgets/dialog
import widgets/toasts
import ./rules/competition { Competition, Move }
import ./rules/scores { Cell, Mark }

// Applications can outgrow a storage slot, so they're kept as a record. Each competition has a new
// key, so that it's never saved over one that couldn't be read.
live saved = storage.records<Competition>("competitions")

// Two tabs can each begin one before either is saved. The one with more work in it shows, and the
// other waits until that's erased.
pub live id = @saved.all.keys().sorted().max_by(key => work_in(@saved.all[key])) else ""
pub live current: Competition? = @saved.all.get(@id)

pub live is_loading = @saved.is_loading
pub live can_save = not @saved.is_unavailable
pub live unreadable: List<Text> = @saved.unreadable

fn work_in(competition: Competition) -> (Bool, Size) {
  (not competition.is_sample, competition.judging.history.size)
}

pub fn new_seed() -> u32 { u32(Random.below(1 << 32)) }

// This never replaces a competition that's under way, as one from another tab may be.
pub fn begin(take fresh: Competition) {
  if @current is none { @saved.set(page.uuid(), fresh) }
}

pub fn erase(key: Str) { @saved.remove(key) }

// One that another tab has since saved over can be read, and so stays.
pub fn erase_unreadable(keys: [Text]) {
  for key in keys.filter(it => @unreadable.has(it)) { @saved.remove(key) }
}

pub fn apply(move: Move) { @saved.change(@id, it => it.apply(move)) }

pub live next_answer: Cell? = @current?.next_answer()

// The next answer appears at once, so a key that bounces would mark it unread.
const pause_after_mark = 400ms

pub action mark_next_answer(mark: Mark) {
  skip if running

  apply(:give(@next_answer else return, mark))
  Window.scroll_into_view("question")
  await sleep(pause_after_mark)
}

// Cleared picks don't come back, so an Undo that would clear them asks first.
pub action undo() {
  skip if running

  (key, judged) = (@id, @current?.judging else return)
  if judged.undo_clears_picks() {
    is_sure = await dialog.confirm(
      "Undo the last mark, and clear your picks?",
      detail: "Your picks from the tie will go, and giving the mark again won't bring them back.",
      accept: "Undo and clear the picks",
      is_destructive: true,
    )
    if not is_sure { return }
    if @id != key or @current?.judging != judged {
      toasts.show("Nothing was undone, since another tab made a change while you were being asked.")
      return
    }
  }

  apply(:undo)
}
