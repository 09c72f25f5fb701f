import widgets/tabs
import ../state/editor { Pane }
import ./checks
import ./equipment_form { EquipmentForm }
import ./lamp_form { LampForm }
import ./setup_form { SetupForm }
import ./suggesting { SuggestButton }

pub view Sidebar() {
  <aside class="panel sidebar" aria-label="Checks and settings">
    <checks.Summary/>
    <SuggestButton/>
    <tabs.Tabs
      id="panes"
      aria-label="Details"
      items={Pane.all}
      selected={editor.pane}
      on.select={editor.show_pane(value)}
    >
      view label(pane) { {pane.label} }
    </tabs.Tabs>
    <tabs.Panel id="panes" class="pane">
      match editor.pane {
        :findings => <checks.Findings/>
        :lamp => <SelectedLamp/>
        :equipment => <EquipmentForm key={editor.vehicle}/>
        :setup => <SetupForm key={editor.vehicle}/>
      }
    </tabs.Panel>
  </aside>
}

view SelectedLamp() {
  if editor.selected is some(index) {
    <LampForm key={index} index={index}/>
  } else {
    <p class="empty">
      "Pick a lamp on the outline or in the tracks. Double-click the outline to place a new one."
    </p>
  }
}
