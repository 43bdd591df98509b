import widgets/tabs
import ../state/panel { Tab }
import ./person_panel { PersonPanel }
import ./roll_call { RollCall }
import ./story_panel { StoryPanel }

pub view SidePanel() {
  <aside class="panel">
    <tabs.Tabs
      id="panel"
      aria-label="Questions"
      items={Tab.all}
      selected={panel.tab}
      on.select={panel.select(value)}
    >
      view label(tab) { {tab.label} }
    </tabs.Tabs>
    <tabs.Panel id="panel">
      match panel.tab {
        :story => <StoryPanel/>
        :alive => <RollCall/>
        :person => <PersonPanel/>
      }
    </tabs.Panel>
  </aside>
}
