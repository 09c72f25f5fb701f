// The sheet's tables, of the lamps and of the equipment.
import fields
import extra/data_table { column }
import ../rules/design { Design, Lamp }
import ../rules/equipment { Equipment, Removable }
import ./strips
import ./words

pub data Row { number: Int }
pub Row is fields.Fields

const lamp_columns: List<data_table.Column> = [
  column("number", "No.", has_data: false),
  column("name", "Lamp", cell_class: "wrap", has_data: false),
  column("place", "Place (cm)", has_data: false),
  column("beam", "Beam", has_data: false),
  column("pattern", "On at steps", cell_class: "wrap", has_data: false),
  column("offset", "Offset", has_data: false),
  column("played", "As played", has_data: false),
]

pub view LampTable(design: Design) {
  live rows = List.filled_by(design.lamps.size, i => Row { number: i + 1 })
  live table = data_table.table(@rows, row => "{row.number}", lamp_columns)

  <data_table.Table
    table={@table}
    label="Each lamp's settings"
    empty="There are no lamps."
    cards={false}
  >
    view cell(row, field) {
      lamp = design.lamps.get(row.number - 1) else return
      if field == "number" { "{row.number}" } else { <Setting lamp={lamp} field={field}/> }
    }
  </data_table.Table>
  <small>
    "Steps count from 0, and the offset delays them by that many ticks. "
    "Places are measured with the body down, "
    "from the road on the center line, {-design.vehicle.rear_axle} cm ahead of the rear axle. "
    "Aims run clockwise from straight ahead."
  </small>
}

view Setting(lamp: Lamp, field: Str) {
  live fitting = lamp.fitting

  match field {
    "name" => <div><b>{lamp.name}</b><small>{words.amps(lamp.draw)}</small></div>
    "place" => <div>
      {words.for_place(@fitting)}
      <small>
        "{@fitting.z} high, on the " if @fitting.rides_body { "body" } else { "chassis" }
      </small>
    </div>
    "beam" => <div>
      "{@fitting.beam}°" if @fitting.beam < 360 { <small>"aim {@fitting.aim}°"</small> }
    </div>
    "pattern" => <div>{words.for_pattern(lamp.track.pattern)}</div>
    "offset" => <div>
      <b>"{lamp.track.offset}"</b>
      if lamp.is_pinned { <small>"pinned"</small> }
      if lamp.link is some(link) { <small>"link {link.label}"</small> }
    </div>
    else => <div class="played"><strips.Flashes lit={lamp.track.played()}/></div>
  }
}

const piece_columns: List<data_table.Column> = [
  column("name", "Piece", cell_class: "wrap", has_data: false),
  column("corner", "Rear, left, bottom corner (cm)", has_data: false),
  column("size", "Length × width × height (cm)", has_data: false),
  column("on", "On the", has_data: false),
]

pub view EquipmentTable(equipment: Equipment) {
  live rows = List.filled_by(equipment.pieces.size, i => Row { number: i + 1 })
  live table = data_table.table(@rows, row => "{row.number}", piece_columns)
  live off = Removable.all.filter(part => equipment.off.has(part)).map(part => part.label)

  if not @rows.is_empty() {
    <data_table.Table class="pieces" table={@table} label="Each piece of equipment" cards={false}>
      view cell(row, field) {
        piece = equipment.pieces.get(row.number - 1) else return
        match field {
          "name" => <b>{equipment.name_of(row.number - 1)}</b>
          "corner" => "{words.along(piece.x)}, {words.across(piece.y)}, {piece.z} high"
          "size" => "{words.for_size(piece)}"
          else => if piece.tips { "body" } else { "chassis" }
        }
      }
    </data_table.Table>
  }
  if not @off.is_empty() { <p class="off"><b>"Taken off: "</b>{@off.join("; ")}</p> }
}
