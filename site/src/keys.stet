// The keyboard's shortcuts.
import widgets/shortcuts { Command }
import ./desk
import ./navigation
import ./rules/scores { Mark }
import ./views/answer { most_with_keys }

type Shortcut = give(Mark) | undo

var listener = shortcuts.Listener()

fn commands() -> List<Command<Shortcut>> {
  if navigation.screen != :reading { return [] }
  competition = desk.current else return []
  var found: List<Command<Shortcut>> = [
    Command { id: :undo, label: "Undo", keys: "z" },
    Command { id: :undo, label: "Undo", keys: "mod+z" },
  ]
  cell = desk.next_answer else return found
  full_marks = competition.judging.scores.scales[cell.question].full_marks
  if full_marks > most_with_keys { return found }
  for mark in 0..=full_marks {
    found.push(Command { id: :give(mark), label: "Give {mark}", keys: "{mark}" })
  }

  found
}

pub fn press(event: KeyEvent) {
  // A key that's held down would run through answers that nobody has read.
  if event.repeat { return }

  // The mark's field takes no letters, so Z works there too. Ctrl+Z is left to undo its typing.
  is_for_field = event.in_text_field and (event.ctrl or event.meta)
  match @listener.press(KeyEvent { ..event, in_text_field: is_for_field }, commands()) {
    some(:give(mark)) => desk.mark_next_answer(mark)
    some(:undo) => desk.undo()
    none => {}
  }
}
