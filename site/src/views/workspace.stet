// The screens of a competition that's under way.
import widgets/tabs
import ../navigation { Screen }
import ../rules/competition { Competition }
import ./applicants { Applicants }
import ./awards { Awards }
import ./dossier { Dossier }
import ./marks { Marks }
import ./reading { Reading }

pub view ScreenTabs() {
  <tabs.Tabs
    id="screens"
    aria-label="Screens"
    items={Screen.all}
    selected={navigation.screen}
    on.select={navigation.go_to(value)}
  >
    view label(screen) { {screen.label} }
  </tabs.Tabs>
}

pub view Workspace(competition: Competition) {
  <tabs.Panel id="screens" style.padding="0">
    match navigation.screen {
      :reading => <Reading competition={competition}/>
      :applicants => <Applicants competition={competition}/>
      :marks => <Marks competition={competition}/>
      :awards => <Awards competition={competition}/>
    }
  </tabs.Panel>
  if navigation.opened is some(who) {
    <Dossier key={who} competition={competition} who={who}/>
  }
}
