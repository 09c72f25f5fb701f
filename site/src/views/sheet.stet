// The printed sheet, which has all that's needed to fit the lamps and program the flasher.
import fields
import icons { Icon }
import extra/data_table { column }
import widgets/dialog
import ../rules/current
import ../rules/design { Design, Lamp }
import ../rules/equipment { Equipment, Removable }
import ../rules/findings
import ../rules/solid { Point }
import ../rules/survey
import ../rules/vehicle { Pose, Scene, Truck }
import ../state/editor
import ./callouts { Frame }
import ./checks { LampWarnings, PieceWarnings }
import ./outline { Side, from_side }
import ./plan_shapes { Dot, from_above }
import ./strips
import ./words

pub const side_frame = Frame {
  left: -480.0,
  top: -470.0,
  width: 960.0,
  height: 510.0,
  radius: 30.0,
}

pub const top_frame = Frame { left: -300.0, top: -480.0, width: 600.0, height: 960.0, radius: 30.0 }

pub view PrintButton() {
  var is_open = false

  // An open dialog is printed in place of the page, so the browser's own Print gets the sheet too.
  task open_to_print {
    loop {
      await Window.wait_for(["beforeprint"])
      @is_open = true
    }
  }

  <button on.click={@is_open = true}><Icon name={icons.printer}/>"Print settings"</button>
  if @is_open {
    <dialog.Dialog
      class="light settings-sheet"
      aria-label="Lamp settings"
      on.close={@is_open = false}
    >
      <header class="row">
        <h2>"Lamp settings: {words.title(editor.saved)}"</h2>
        <button class="end" on.click={@is_open = false}>"Close"</button>
        <button class="primary" autofocus on.click={Window.print()}>"Print"</button>
      </header>
      <Overview design={editor.saved}/>
      <LampWarnings design={editor.saved}/>
      <PieceWarnings truck={editor.saved.truck()}/>
      <Lamps design={editor.saved}/>
      <EquipmentList equipment={editor.saved.equipment}/>
      <Warnings design={editor.saved}/>
    </dialog.Dialog>
  }
}

view Overview(design: Design) {
  live scene = Scene(design.truck(), :lowered)
  live places = List.filled_by(design.lamps.size, i => (i, design.lamps[i].fitting.place(@scene)))
  live peak = current.peak(design)
  live limit = design.setup.current_limit

  <div class="overview">
    <div class="sides">
      <ul class="facts">
        <li><b>"Tick: "</b>"{design.setup.tick_ms} ms"</li>
        <li><b>"Loop: "</b>{words.ticks_and_time(design.length, design)}</li>
        <li>
          <b>"Peak: "</b>"{words.amps(@peak)}, "
          if @peak > @limit { <b>"over"</b> } else { "within" }
          " the {words.amps(@limit)} limit"
        </li>
        <li><b>"Average: "</b>{words.amps(current.average(design))}</li>
      </ul>
      for side in Side.all {
        <SidePicture truck={design.truck()} places={@places} side={side}/>
      }
    </div>
    <svg class="top" viewBox={top_frame.view_box()} role="img" aria-label="The lamps from above">
      <outline.FromAbove parts={design.truck().parts(:lowered)}/>
      <Numbers lamps={@places.map(((i, place)) => (i, from_above(place)))} frame={top_frame}/>
    </svg>
  </div>
}

// A lamp that's on the center line is shown from the right.
view SidePicture(truck: Truck, places: [(Int, Point)], side: Side) {
  live own = places.filter(((_, place)) => (place.y < 0) == (side == :left))

  <figure>
    <svg
      class="side {side.name}"
      viewBox={side_frame.view_box()}
      role="img"
      aria-label="The lamps from the {side.name}"
    >
      <outline.FromSide parts={truck.parts(:lowered)} side={side}/>
      <Numbers
        lamps={@own.map(((i, place)) => (i, from_side(place, side: side)))}
        frame={side_frame}
      />
    </svg>
    <figcaption><small>"From the {side.name}"</small></figcaption>
  </figure>
}

view Numbers(lamps: [(Int, Dot)], frame: Frame) {
  live numbers = callouts.lay_out(lamps, frame)

  <outline.Leaders callouts={@numbers} radius={frame.radius}/>
  for callout in @numbers {
    <outline.LampMarker number={callout.lamp + 1} at={callout.disc} radius={frame.radius} is_lit/>
  }
}

pub data Row { number: Int }
pub Row is fields.Fields

const columns: List<data_table.Column> = [
  column("number", "No.", has_data: false),
  column("name", "Lamp", cell_class: "wrap", has_data: false),
  column("place", "Place (cm)", has_data: false),
  column("beam", "Beam", has_data: false),
  column("pattern", "On at steps", cell_class: "wrap", has_data: false),
  column("offset", "Offset", has_data: false),
  column("played", "As played", has_data: false),
]

view Lamps(design: Design) {
  live rows = List.filled_by(design.lamps.size, i => Row { number: i + 1 })
  live table = data_table.table(@rows, row => "{row.number}", columns)

  <data_table.Table
    table={@table}
    label="Each lamp's settings"
    empty="There are no lamps."
    cards={false}
  >
    view cell(row, field) {
      lamp = design.lamps.get(row.number - 1) else return
      if field == "number" { "{row.number}" } else { <Setting lamp={lamp} field={field}/> }
    }
  </data_table.Table>
  <small>
    "Steps count from 0, and the offset delays them by that many ticks. "
    "Places are measured with the body down, "
    "from the road on the center line, {-design.vehicle.rear_axle} cm ahead of the rear axle. "
    "Aims run clockwise from straight ahead."
  </small>
}

view Setting(lamp: Lamp, field: Str) {
  live fitting = lamp.fitting

  match field {
    "name" => <div><b>{lamp.name}</b><small>{words.amps(lamp.draw)}</small></div>
    "place" => <div>
      {words.for_place(@fitting)}
      <small>
        "{@fitting.z} high, on the " if @fitting.rides_body { "body" } else { "chassis" }
      </small>
    </div>
    "beam" => <div>
      "{@fitting.beam}°" if @fitting.beam < 360 { <small>"aim {@fitting.aim}°"</small> }
    </div>
    "pattern" => <div>{words.for_pattern(lamp.track.pattern)}</div>
    "offset" => <div>
      <b>"{lamp.track.offset}"</b>
      if lamp.is_pinned { <small>"pinned"</small> }
      if lamp.link is some(link) { <small>"link {link.label}"</small> }
    </div>
    else => <div class="played"><strips.Flashes lit={lamp.track.played()}/></div>
  }
}

const piece_columns: List<data_table.Column> = [
  column("name", "Piece", cell_class: "wrap", has_data: false),
  column("corner", "Rear, left, bottom corner (cm)", has_data: false),
  column("size", "Length × width × height (cm)", has_data: false),
  column("on", "On the", has_data: false),
]

view EquipmentList(equipment: Equipment) {
  live rows = List.filled_by(equipment.pieces.size, i => Row { number: i + 1 })
  live table = data_table.table(@rows, row => "{row.number}", piece_columns)
  live off = Removable.all.filter(part => equipment.off.has(part)).map(part => part.label)

  if not @rows.is_empty() {
    <data_table.Table class="pieces" table={@table} label="Each piece of equipment" cards={false}>
      view cell(row, field) {
        piece = equipment.pieces.get(row.number - 1) else return
        match field {
          "name" => <b>{equipment.name_of(row.number - 1)}</b>
          "corner" => "{words.along(piece.x)}, {words.across(piece.y)}, {piece.z} high"
          "size" => "{words.for_size(piece)}"
          else => if piece.tips { "body" } else { "chassis" }
        }
      }
    </data_table.Table>
  }
  if not @off.is_empty() { <p class="off"><b>"Taken off: "</b>{@off.join("; ")}</p> }
}

view Warnings(design: Design) {
  live setup = design.setup

  <h3>
    "{@setup.walk.viewer.label} at {@setup.walk.distance} m, "
    "with gaps of up to {words.ticks(@setup.gap_limit)} allowed"
  </h3>
  <ul class="warnings">
    for pose in Pose.all {
      found = findings.for_design(design, pose)
      if found.is_empty() { <li>"{pose.label}: Within the limit from every side"</li> }
      for finding in found key finding.first {
        <li>
          "{pose.label}, {words.for_arc(finding)}: "<b>{words.for_darkness(finding, design)}</b>
        </li>
      }
    }
  </ul>
  <small class="scope">{words.for_walk(@setup.walk)}</small>
}
