// Moves a competition in and out of the browser as a file.
import browser
import json
import widgets/toasts
import ./desk
import ./rules/competition { Competition }

pub fn download(competition: Competition) {
  Files.download(File([json.encode(competition)], "scoring-backup.json"))
}

pub action restore(files: List<File>) {
  skip if running

  text = await Files.read_text(files.first() else return) else ""
  if json.try_decode<Competition>(text) is some(competition) {
    desk.begin(competition)
  } else {
    toasts.show("That file isn't a backup from this page, or it has been damaged.", kind: :error)
  }
}
