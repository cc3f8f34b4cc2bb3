// Asks before saved work is erased. app.stet claims that nothing is erased without a yes.
import widgets/dialog
import ./desk

pub action ask_to_erase() {
  skip if running

  id = desk.id
  is_sure = await dialog.confirm(
    "Erase these applications and your marks?",
    detail: "This can't be undone. To come back to them later, download a backup first.",
    accept: "Erase",
    is_destructive: true,
  )
  if is_sure { desk.erase(id) }
}

pub action ask_to_erase_unreadable() {
  skip if running

  keys = desk.unreadable
  is_sure = await dialog.confirm(
    "Erase the saved work that can't be read?",
    detail: "This can't be undone. Nothing else is erased.",
    accept: "Erase",
    is_destructive: true,
  )
  if is_sure { desk.erase_unreadable(keys) }
}
