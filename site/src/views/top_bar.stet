import icons { Icon }
import widgets/tabs
import ../rules/vehicle { Vehicle }
import ../state/editor

pub view TopBar() {
  <header class="top-bar">
    <h1><Icon name={icons.siren}/>"Beacon Patterns"</h1>
    <tabs.Tabs
      id="vehicles"
      aria-label="Vehicle"
      items={Vehicle.all}
      selected={editor.vehicle}
      on.select={editor.choose_vehicle(value)}
    >
      view label(choice) { {choice.label} }
    </tabs.Tabs>
  </header>
}
