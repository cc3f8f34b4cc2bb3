// Moves a competition in and out of the browser as a file, and erases saved work.
import browser
import json
import widgets/dialog
import widgets/toasts
import ./desk
import ./rules/competition { Competition }

pub fn download(competition: Competition) {
  Files.download(File([json.encode(competition)], "scoring-backup.json"))
}

pub action restore(files: List<File>) {
  skip if running

  text = await Files.read_text(files.first() else return) else ""
  if json.try_decode<Competition>(text) is some(competition) {
    desk.begin(competition)
  } else {
    toasts.show("That file isn't a backup from this page, or it has been damaged.", kind: :error)
  }
}

pub action ask_to_erase() {
  skip if running

  id = desk.id
  is_sure = await dialog.confirm(
    "Erase these applications and your marks?",
    detail: "This can't be undone. To come back to them later, download a backup first.",
    accept: "Erase",
    is_destructive: true,
  )
  if is_sure { desk.erase(id) }
}

pub action ask_to_erase_unreadable() {
  skip if running

  keys = desk.unreadable
  is_sure = await dialog.confirm(
    "Erase the saved work that can't be read?",
    detail: "This can't be undone. Nothing else is erased.",
    accept: "Erase",
    is_destructive: true,
  )
  if is_sure { desk.erase_unreadable(keys) }
}
