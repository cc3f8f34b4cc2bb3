// A correction or a new number of awards can change anyone's standing, so each is made here, with a
// notice of what it did.
import widgets/toasts
import ./desk
import ./rules/competition { Move }
import ./rules/notice_text
import ./rules/scores { Cell, Mark }

pub fn correct_and_tell(cell: Cell, mark: Mark) {
  apply_and_tell(:give(cell, mark), notice_text.new_mark(mark))
}

pub fn set_awards_and_tell(count: Int) {
  apply_and_tell(:set_awards(count), notice_text.new_awards(count))
}

fn apply_and_tell(move: Move, summary: Str) {
  before = desk.current?.judging.scores.standings() else return
  desk.apply(move)
  notice = "{summary} {notice_text.new_standings(before, desk.current else return)}"
  if @shows_names {
    tell_while_names_show(notice)
  } else {
    toasts.show(notice, duration: notice_time)
  }
}

const notice_time = 8s
const most_notices = 3

live shows_names = desk.current?.shows_names == true
var notices_told = 0

// A notice that may have names goes as soon as they're hidden. Only a toast with a button can be
// taken back, and later ones don't replace that kind, so this makes room for them too.
action tell_while_names_show(notice: Text) {
  overlap if running

  @notices_told += 1
  (key, number) = (desk.id, @notices_told)
  await race(
    () => {
      _ = await toasts.show_with_button(notice, "OK", duration: notice_time)
    },
    () => {
      await until not @shows_names or desk.id != key or @notices_told >= number + most_notices
    },
  )
}
