import test_tabs { BrowserTab, css, open_tab }
import ./views/steps { read, shown, start }

with test_tabs

fn open_backup(text: Str) -> BrowserTab {
  tab = open_tab("/", browser: "laptop")
  tab.add_file("backup.json", "application/json", text.bytes)
  tab.type(css(".pitch input[type=file]"), "backup.json")
  tab
}

fn backup_of(tab: BrowserTab) -> Text {
  tab.click("More")
  tab.click("Download a backup")
  tab.downloads()[0].text()
}

test "a backup carries on from the same answer in another browser" {
  tab = start()
  _ = read(tab, at_most: 5)
  laptop = open_backup(backup_of(tab))
  expect shown(laptop) == shown(tab) and laptop.texts(css(".counts dd")) == ["1", "3", "1"]
}

test "a backup that breaks a rule is refused" {
  laptop = open_backup(backup_of(start()).replace(`"shows_names":false`, `"shows_names":true`))
  expect laptop.has_text(css(".toasts"), "That file isn't a backup") and shown(laptop) is none
}

test "erasing asks first, and then lasts" {
  tab = start()
  tab.click("Marks")
  for choice in ["Cancel", "Erase"] {
    expect tab.is_visible("Your marks")
    tab.click("More")
    tab.click("Erase and start over")
    tab.click(choice)
  }

  expect open_tab("/").is_visible("Paste the answers to begin.")
  tab.click("Try 200 sample applications")
  expect shown(tab) is not none
}
