import icons { Icon }
import widgets/tabs
import ../rules/vehicle { Vehicle }
import ../state/editor
import ./filing { FileButtons }
import ./help { HelpButton }
import ./sheet { PrintButton }

pub view TopBar() {
  <header class="top-bar">
    <h1><Icon name={icons.siren}/>"Beacon Patterns"</h1>
    <tabs.Tabs
      id="vehicles"
      aria-label="Vehicle"
      items={Vehicle.all}
      selected={editor.vehicle}
      on.select={editor.choose_vehicle(value)}
    >
      view label(choice) { {choice.label} }
    </tabs.Tabs>
    <div class="tools">
      <button
        class="ghost icon"
        aria-label="Undo"
        data-tip="Undo"
        disabled={not editor.can_undo}
        on.click={editor.undo()}
      >
        <Icon name={icons.undo_2}/>
      </button>
      <button
        class="ghost icon"
        aria-label="Redo"
        data-tip="Redo"
        disabled={not editor.can_redo}
        on.click={editor.redo()}
      >
        <Icon name={icons.redo_2}/>
      </button>
      <FileButtons/>
      <HelpButton/>
      <PrintButton/>
    </div>
  </header>
  if editor.is_unreadable {
    <p class="alert warning" role="alert">
      "This vehicle's saved design couldn't be read, so these are its stock lamps."
    </p>
  }
}
