import site
import ./desk
import ./keys
import ./views/reading { Reading }
import ./views/round_list { RoundList }
import ./views/setup { Setup }

const config = site.Config { base: "./" }

view Page() {
  <main class="sheet" on.keydown={keys.press(event)}>
    if not desk.can_save {
      <p class="alert warning">
        "This browser won't save anything, so your marks will go when the tab closes."
      </p>
    }
    if desk.current is some(competition) {
      <RoundList competition={competition}/>
      <Reading competition={competition}/>
    } else if not desk.is_loading {
      <Setup/>
    }
  </main>
}
