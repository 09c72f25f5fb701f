// The playing preview, with the controls that walk the viewer around it.
import icons { Icon }
import ../rules/findings
import ../rules/vehicle { Pose }
import ../state/editor
import ../state/viewer
import ./street_view { StreetView }
import ./words

pub view Preview() {
  <section class="panel preview" aria-label="From the street">
    <header>
      <h2>"From the street"</h2>
      <div class="segmented" role="group" aria-label="Body">
        for pose in Pose.all {
          <button class="small" aria-pressed={pose == viewer.pose} on.click={viewer.set_pose(pose)}>
            {pose.label}
          </button>
        }
      </div>
    </header>
    <div class="picture"><StreetView/><Caption/></div>
    <footer>
      <button class="small" aria-pressed={viewer.is_walking} on.click={viewer.toggle_walking()}>
        <Icon name={icons.footprints}/>"Walk around"
      </button>
      <input
        type="range"
        aria-label="Viewer's bearing"
        min="0"
        max="359"
        value={viewer.bearing}
        on.input={viewer.stand_at(value)}
      />
      <span id="bearing" class="number">
        "{viewer.bearing}°, {findings.side_name(viewer.bearing)}"
      </span>
    </footer>
  </section>
}

view Caption() {
  live setup = editor.design.setup
  live verdict = viewer.spot.verdict(@setup.gap_limit)

  <p class="caption">
    <span id="gap-here" class="verdict {@verdict.name}">
      if @verdict == :blind {
        "Blind spot: no lamp is ever seen"
      } else if viewer.spot.gap == 0 {
        "Never dark from here"
      } else {
        "Dark for up to {words.ticks_and_time(viewer.spot.gap, editor.design)}"
      }
    </span>
    <span class="muted">"{@setup.walk.viewer.label} at {@setup.walk.distance} m"</span>
  </p>
}
