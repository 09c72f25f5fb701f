// The printed sheet, which has all that's needed to fit the lamps and program the flasher.
import icons { Icon }
import widgets/dialog
import ../rules/current
import ../rules/design { Design }
import ../rules/findings
import ../rules/vehicle { Pose }
import ../state/editor
import ./checks { LampWarnings, PieceWarnings }
import ./outline { Side }
import ./sheet_pictures { SidePicture, TopPicture }
import ./sheet_tables { EquipmentTable, LampTable }
import ./words

pub view PrintButton() {
  var is_open = false

  // An open dialog is printed in place of the page, so the browser's own Print gets the sheet too.
  task open_to_print {
    loop {
      await Window.wait_for(["beforeprint"])
      @is_open = true
    }
  }

  <button on.click={@is_open = true}><Icon name={icons.printer}/>"Print settings"</button>
  if @is_open {
    <dialog.Dialog
      class="light settings-sheet"
      aria-label="Lamp settings"
      on.close={@is_open = false}
    >
      <header class="row">
        <h2>"Lamp settings: {words.title(editor.saved)}"</h2>
        <button class="end" on.click={@is_open = false}>"Close"</button>
        <button class="primary" autofocus on.click={Window.print()}>"Print"</button>
      </header>
      <Overview design={editor.saved}/>
      <LampWarnings design={editor.saved}/>
      <PieceWarnings truck={editor.saved.truck()}/>
      <LampTable design={editor.saved}/>
      <EquipmentTable equipment={editor.saved.equipment}/>
      <Findings design={editor.saved}/>
    </dialog.Dialog>
  }
}

view Overview(design: Design) {
  <div class="overview">
    <div class="sides">
      <Facts design={design}/>
      for side in Side.all { <SidePicture design={design} side={side}/> }
    </div>
    <TopPicture design={design}/>
  </div>
}

view Facts(design: Design) {
  live peak = current.peak(design)
  live limit = design.setup.current_limit

  <ul class="facts">
    <li><b>"Tick: "</b>"{design.setup.tick_ms} ms"</li>
    <li><b>"Loop: "</b>{words.ticks_and_time(design.length, design)}</li>
    <li>
      <b>"Peak: "</b>"{words.amps(@peak)}, "
      if @peak > @limit { <b>"over"</b> } else { "within" }
      " the {words.amps(@limit)} limit"
    </li>
    <li><b>"Average: "</b>{words.amps(current.average(design))}</li>
  </ul>
}

view Findings(design: Design) {
  live setup = design.setup

  <h3>
    "{@setup.walk.viewer.label} at {@setup.walk.distance} m, "
    "with gaps of up to {words.ticks(@setup.gap_limit)} allowed"
  </h3>
  <ul class="findings">
    for pose in Pose.all {
      found = findings.for_design(design, pose)
      if found.is_empty() { <li>"{pose.label}: Within the limit from every side"</li> }
      for finding in found key finding.first {
        <li>
          "{pose.label}, {words.for_arc(finding)}: "<b>{words.for_darkness(finding, design)}</b>
        </li>
      }
    }
  </ul>
  <small class="scope">{words.for_walk(@setup.walk)}</small>
}
