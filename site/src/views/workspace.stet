// The screens of a competition that's under way.
import icons { Icon }
import widgets/menus
import widgets/tabs
import ../backup
import ../erasing
import ../navigation { Screen }
import ../rules/competition { Competition }
import ./applicants { Applicants }
import ./award_count { AwardCount }
import ./awards { Awards }
import ./dossier { Dossier }
import ./marks { Marks }
import ./reading { Reading }

pub view ScreenTabs() {
  <tabs.Tabs
    id="screens"
    aria-label="Screens"
    items={Screen.all}
    selected={navigation.screen}
    on.select={navigation.go_to(value)}
  >
    view label(screen) { {screen.label} }
  </tabs.Tabs>
}

pub view MoreMenu(competition: Competition) {
  var is_changing_awards = false

  <menus.Menu class="ghost icon" aria-label="More">
    view label() { <Icon name={icons.ellipsis}/> }
    <menus.MenuItem on.click={@is_changing_awards = true}>
      "Change the number of awards"
    </menus.MenuItem>
    <menus.MenuItem on.click={backup.download(competition)}>"Download a backup"</menus.MenuItem>
    <menus.MenuItem on.click={erasing.ask_to_erase()}>"Erase and start over"</menus.MenuItem>
  </menus.Menu>
  if @is_changing_awards {
    <AwardCount scores={competition.judging.scores} on.close={@is_changing_awards = false}/>
  }
}

pub view Workspace(competition: Competition) {
  <tabs.Panel id="screens" style.padding="0">
    match navigation.screen {
      :reading => <Reading competition={competition}/>
      :applicants => <Applicants competition={competition}/>
      :marks => <Marks competition={competition}/>
      :awards => <Awards competition={competition}/>
    }
  </tabs.Panel>
  if navigation.opened is some(who) {
    <Dossier key={who} competition={competition} who={who}/>
  }
}
