import site
import ./desk
import ./views/setup { Setup }

const config = site.Config { base: "./" }

view Page() {
  <main class="sheet">
    if not desk.can_save {
      <p class="alert warning">
        "This browser won't save anything, so your marks will go when the tab closes."
      </p>
    }
    if desk.current is some(competition) {
      <h1>"{competition.judging.scores.marks.size} applicants to read"</h1>
    } else if not desk.is_loading {
      <Setup/>
    }
  </main>
}
