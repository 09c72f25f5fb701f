// The vehicle at night, through the viewer's eyes.
import ../rules/fitting { Fitting }
import ../state/editor
import ../state/playback
import ../state/viewer
import ../street/camera { Vector, in_meters }
import ../street/faces
import ../street/paint
import ../street/scenery

live lens = faces.camera_on(viewer.scene.parts, viewer.eye)

pub view StreetView() {
  <svg
    id="street"
    viewBox="0 0 {camera.width} {camera.height}"
    role="img"
    aria-label="What the viewer sees"
  >
    <Gradients/>
    <Street/>
    <Pools/>
    <Posts/>
    <Vehicle/>
    <Lamps/>
  </svg>
}

view Gradients() {
  <linearGradient id="sky" gradientUnits="userSpaceOnUse" x1="0" y1="-60" x2="0" y2={@lens.horizon}>
    <stop offset="0" stop-color="#070c1a"/>
    <stop offset="1" stop-color="#2b3a5c"/>
  </linearGradient>
  <radialGradient id="glow">
    <stop offset="0" stop-color="#ffcf5a"/>
    <stop offset="0.2" stop-color="#ffa200" stop-opacity="0.6"/>
    <stop offset="0.5" stop-color="#ff8a00" stop-opacity="0.18"/>
    <stop offset="1" stop-color="#ff8a00" stop-opacity="0"/>
  </radialGradient>
}

// This runs on past the frame, so that it fills a box of any shape.
view Street() {
  <rect x="-2000" y="-2000" width="5000" height="5000" fill="url(#sky)"/>
  <rect class="ground" x="-2000" y={@lens.horizon} width="5000" height="3000"/>
  <path class="roadway" d={scenery.path(scenery.roadway, @lens)}/>
  <path class="markings" d={scenery.path(scenery.markings, @lens)}/>
  <path class="buildings" d={scenery.path(scenery.buildings, @lens)}/>
  <path class="windows" d={scenery.path(scenery.windows, @lens)}/>
}

// The light on the road under each lamp that counts. A hidden lamp gets none, so that a dark moment
// looks dark.
view Pools() {
  for i, lamp in editor.design.lamps key i {
    if not (viewer.spot.in_sight[i] and lamp.track.is_lit(playback.tick)) { continue }
    under = @lens.project(Vector { ..in_meters(lamp.fitting.place(viewer.scene)), z: 0.0 })
    <ellipse cx={under.x} cy={under.y + 14.0} rx="300" ry="52" fill="url(#glow)" opacity="0.22"/>
  }
}

// A beacon stands on a short post, which is drawn behind the vehicle so that it ends at the roof.
view Posts() {
  for i, lamp in editor.design.lamps key i {
    if lamp.fitting.beam < 360 { continue }
    foot = Fitting { ..lamp.fitting, z: max(0, lamp.fitting.z - 45) }
    ends = [lamp.fitting, foot].map(fitting => in_meters(fitting.place(viewer.scene)))
    <path class="post" d={@lens.path(ends)}/>
  }
}

view Vehicle() {
  for i, patch in paint.vehicle(viewer.scene.parts, @lens) key i {
    <path
      d={patch.path}
      fill="hsl({patch.color.hue} {patch.color.saturation}% {patch.color.lightness}%)"
    />
  }
}

view Lamps() {
  for i, lamp in editor.design.lamps key i {
    if not viewer.spot.in_sight[i] { continue }
    at = @lens.project(in_meters(lamp.fitting.place(viewer.scene)))
    <g
      class="lamp"
      class.lit={lamp.track.is_lit(playback.tick)}
      transform="translate({at.x} {at.y})"
    >
      <g class="flare" fill="url(#glow)"><circle r="105"/><ellipse rx="190" ry="5"/></g>
      <rect x="-11" y="-8" width="22" height="16" rx="5"/>
      <text y="-16">"{i + 1}"</text>
    </g>
  }
}
