// The vehicle from above, inside a ring that shows the longest dark gap from each side.
import icons { Icon }
import ../rules/placing
import ../state/editor
import ../state/playback
import ../state/viewer
import ./outline
import ./plan_grips
import ./plan_layout { aim_handle, dot_of, frame }
import ./plan_shapes { middle, ring_radius, viewer_radius }

const beam_reach = 230.0

pub view Plan() {
  <section class="panel plan" aria-label="From above">
    <header>
      <h2>"From above"</h2>
      <button
        class="small"
        disabled={not placing.has_room(editor.design)}
        on.click={add_lamp_at_tail()}
      >
        <Icon name={icons.plus}/>"Add lamp"
      </button>
    </header>
    <svg
      id="plan"
      viewBox={frame.view_box()}
      role="img"
      aria-label="The vehicle from above"
      on.pointerdown={await plan_grips.press(event)}
      on.pointermove={plan_grips.move(event)}
      on.pointerup={plan_grips.drop_eye()}
      on.pointercancel={plan_grips.drop_eye()}
      on.dblclick={if plan_grips.free_place(event) is some(dot) { add_lamp(-dot.y, dot.x) }}
    >
      <circle class="yard" r={ring_radius}/>
      <outline.FromAbove parts={viewer.scene.parts}/>
      <Ring/>
      <Beams/>
      if editor.pane == :equipment and editor.picked_piece is some(index) {
        <Picked index={index}/>
      }
      if editor.selected is some(index) { <Reach index={index}/> }
      <Eye/>
      <Lamps/>
    </svg>
    <footer>
      <span>"Longest dark gap:"</span>
      <span class="verdict fine">"in limit"</span>
      <span class="verdict long">"too long"</span>
      <span class="verdict blind">"blind"</span>
    </footer>
  </section>
}

// The tail of the chassis is where a lamp is most often missing.
fn add_lamp_at_tail() { add_lamp(F64(editor.vehicle.hinge.x / 10 - 60), 45.0) }

fn add_lamp(ahead: F64, right: F64) {
  if not placing.has_room(editor.saved) { return }
  editor.change(placing.with_new_lamp(editor.saved, ahead, right))
  added = editor.saved.lamps.size - 1
  editor.select(added)

  // Places are measured with the body down, so a raised body would carry the lamp somewhere else.
  if editor.saved.lamps[added].fitting.rides_body { viewer.set_pose(:lowered) }
}

view Ring() {
  live limit = editor.design.setup.gap_limit

  for i, band in plan_shapes.bands(viewer.spots, @limit) key i {
    <path class="band {band.verdict.name}" d={band.path}/>
  }
  <circle class="limit" r={plan_shapes.gap_radius(@limit, editor.design.length)}/>
  for quarter, name in ["FRONT", "RIGHT", "REAR", "LEFT"] key quarter {
    at = middle.toward(F64(quarter * 90), viewer_radius)
    turn = [0, 90, 0, -90][quarter]
    <text class="side-name" transform="translate({at.pair()}) rotate({turn})">{name}</text>
  }
}

// The mark shows even where the piece is under something else.
view Picked(index: Size) {
  part = viewer.scene.parts.filter(it => it.is_piece()).get(index) else return

  <outline.Footprint class="picked" part={part}/>
}

view Beams() {
  <radialGradient id="beam" gradientUnits="userSpaceOnUse" cx="0" cy="0" r={beam_reach}>
    <stop offset="0" stop-color="#ffb21e" stop-opacity="0.85"/>
    <stop offset="1" stop-color="#ffb21e" stop-opacity="0"/>
  </radialGradient>
  for i, lamp in editor.design.lamps key i {
    shape = plan_shapes.beam(lamp.fitting, viewer.pose, beam_reach) else continue
    at = dot_of(lamp.fitting)
    <path
      class="beam"
      class.lit={lamp.track.is_lit(playback.tick)}
      fill="url(#beam)"
      transform="translate({at.pair()})"
      d={shape}
    />
  }
}

// Where on the walk one lamp can be seen from, and the handle that aims it.
view Reach(index: Size) {
  fitting = editor.design.lamps.get(index)?.fitting else return

  <path class="reach" d={plan_shapes.reach(viewer.spots, index)}/>
  if aim_handle(fitting) is some(handle) {
    <path class="aim" d="M {dot_of(fitting).pair()} L {handle.pair()}"/>
    <circle class="aim" cx={handle.x} cy={handle.y} r="16"/>
  }
}

view Lamps() {
  <outline.Leaders callouts={plan_layout.numbers} radius={frame.radius}/>
  for callout in plan_layout.numbers {
    lamp = editor.design.lamps.get(callout.lamp) else continue
    <outline.LampMarker
      number={callout.lamp + 1}
      at={callout.disc}
      radius={frame.radius}
      is_lit={lamp.track.is_lit(playback.tick)}
      is_selected={editor.selected == callout.lamp}
    />
  }
}

view Eye() {
  <g class="eye" transform="translate({middle.toward(F64(viewer.bearing), viewer_radius).pair()})">
    <path class="pointer" transform="rotate({viewer.bearing})" d="M -14 30 L 0 150 L 14 30 Z"/>
    <circle r="44"/>
    <path class="lid" d="M -28 0 Q 0 -32 28 0 Q 0 32 -28 0 Z"/>
    <circle class="pupil" r="8"/>
  </g>
}
