import icons { Icon }
import site
import widgets/dialog
import widgets/toasts
import ./desk
import ./keys
import ./views/welcome { Welcome }
import ./views/workspace { MoreMenu, ScreenTabs, Workspace }

const config = site.Config { base: "./" }

// Hours of marks are never erased without asking.
claim before desk.erase(_) { dialog.confirm returned true }
claim before desk.erase_unreadable(_) { dialog.confirm returned true }

view Page() {
  <div id="top" class="sheet" on.keydown={keys.press(event)}>
    <header>
      <span class="name"><Icon name={icons.graduation_cap}/>"Scholarship Scoring Rounds"</span>
      if desk.current is some(competition) {
        <div class="screens"><ScreenTabs/></div>
        <div class="more"><MoreMenu competition={competition}/></div>
      }
    </header>
    <main>
      if not desk.can_save {
        <p class="alert warning">
          "This browser won't save anything, so your marks will go when the tab closes."
        </p>
      }
      if desk.current is some(competition) {
        <Workspace key={desk.id} competition={competition}/>
      } else if not desk.is_loading {
        <Welcome/>
      }
    </main>
    <toasts.ToastList/>
    <dialog.ConfirmDialog/>
  </div>
}
