// The verdicts on the whole design, and the arcs of the walk that need attention.
import icons { Icon }
import ../rules/current
import ../rules/design { Design }
import ../rules/findings { Finding }
import ../rules/holding
import ../rules/mounting
import ../rules/survey
import ../rules/vehicle { Pose, Truck }
import ../state/editor
import ../state/viewer
import ./words

pub view Summary() {
  live peak = current.peak(editor.design)
  live limit = editor.design.setup.current_limit

  <dl class="summary">
    for pose in Pose.all {
      darkest = survey.darkest(viewer.spots_in(pose))
      <div id="summary-{pose.name}" class="{darkest.verdict(editor.design.setup.gap_limit).name}">
        <dt>"Longest gap"<small>{pose.label}</small></dt>
        <dd>{words.for_gap(darkest)}</dd>
      </div>
    }
    <div id="summary-peak" class={if @peak > @limit { "over" } else { "fine" }}>
      <dt>
        "Peak current"
        <small>
          if @peak > @limit { "Over " } else { "Within " } {words.amps(@limit)}
        </small>
      </dt>
      <dd>{words.amps(@peak)}</dd>
    </div>
  </dl>
}

pub view Findings() {
  live limit = editor.design.setup.gap_limit

  <LampWarnings design={editor.design}/>
  <PieceWarnings truck={editor.truck}/>
  <p class="muted intro">
    "Where a viewer sees no lamp, or is in the dark for over {words.ticks_and_time(@limit, editor.design)}. "
    "Pick one to stand there."
  </p>
  for pose in Pose.all {
    found = findings.of(viewer.spots_in(pose), @limit)
    <div id="findings-{pose.name}" class="findings">
      <h3>{pose.label}</h3>
      if found.is_empty() {
        <p class="passed fine">
          <Icon name={icons.circle_check}/>"Within the limit from every side."
        </p>
      }
      for finding in found key finding.first { <FindingButton finding={finding} pose={pose}/> }
    </div>
  }
  <p class="muted scope">{words.for_walk(editor.design.setup.walk)}</p>
}

pub view LampWarnings(design: Design) {
  for i, warning in mounting.warnings(design) key i {
    <p class="alert warning lamp-warning">
      {words.for_problem(warning.problem, warning.lamp, design.lamps[warning.lamp])}
    </p>
  }
}

pub view PieceWarnings(truck: Truck) {
  for index in holding.loose_pieces(truck) {
    <p class="alert warning piece-warning">{words.for_loose_piece(truck.equipment, index)}</p>
  }
}

view FindingButton(finding: Finding, pose: Pose) {
  <button
    class="plain finding {finding.verdict.name}"
    on.click={
      viewer.set_pose(pose)
      viewer.stand_at(finding.worst)
    }
  >
    <span>
      <b>{words.for_arc(finding)}</b>" "<small>{words.for_darkness(finding, editor.design)}</small>
    </span>
    <Icon name={icons.eye}/>
  </button>
}
