// The design that's being worked on. Every change to it comes through here, to be saved and undone.
import storage
import extra/undo { History }
import ../rules/design { Design, Lamp, Setup }
import ../rules/equipment { Equipment, Piece }
import ../rules/stock
import ../rules/vehicle { Vehicle }

// Each vehicle has a key of its own, so that tabs working on different ones don't disturb each
// other.
live plow = storage.slot("plow", stock.for_vehicle(:plow), on.outside_change: start_afresh(:plow))

live sweeper =
  storage.slot("sweeper", stock.for_vehicle(:sweeper), on.outside_change: start_afresh(:sweeper))

live leaf_truck = storage.slot(
  "leaf-truck",
  stock.for_vehicle(:leaf_truck),
  on.outside_change: start_afresh(:leaf_truck),
)

live open_vehicle = storage.slot("vehicle", Vehicle.plow, area: :tab)

pub live vehicle = @open_vehicle.value

pub live saved = match @vehicle {
  :plow => @plow.value
  :sweeper => @sweeper.value
  :leaf_truck => @leaf_truck.value
}

pub live is_unreadable = match @vehicle {
  :plow => @plow.is_unreadable
  :sweeper => @sweeper.is_unreadable
  :leaf_truck => @leaf_truck.is_unreadable
}

pub table Pane | label: Str {
  findings     | "Findings"
  lamp         | "Lamp"
  equipment    | "Equipment"
  setup        | "Setup"
}

pub var pane = Pane.findings
var histories = Vehicle.all.map(_ => History<Design>.new())
var selection: Size? = none
pub var picked_piece: Size? = none

// During a drag, a draft is shown in place of the saved design. views/drags.stet looks after it.
var draft: Design? = none

pub live has_draft = @draft is not none
pub live design = @draft else @saved
pub live truck = @saved.truck()

pub live selected: Size? = if @selection is some(index) and index < @design.lamps.size {
  index
} else {
  none
}

pub live can_undo = @histories[Int(@vehicle)].can_undo()
pub live can_redo = @histories[Int(@vehicle)].can_redo()

pub fn choose_vehicle(chosen: Vehicle) {
  (@draft, @selection, @picked_piece) = (none, none, none)
  @open_vehicle.set(chosen)
}

pub fn select(index: Size?) {
  @selection = index
  @pane = :lamp
}

pub fn pick_piece(index: Size?) { @picked_piece = index }

pub fn show_pane(chosen: Pane) { @pane = chosen }

// This ends any drag, since its draft was made from the design that's being replaced.
fn save(next: Design) {
  @draft = none
  match @vehicle {
    :plow => @plow.set(next)
    :sweeper => @sweeper.set(next)
    :leaf_truck => @leaf_truck.set(next)
  }
}

// Once another tab has changed a design, Undo here would erase that tab's work.
fn start_afresh(changed: Vehicle) {
  @histories[Int(changed)].clear()
  if changed == @vehicle { (@draft, @selection, @picked_piece) = (none, none, none) }
}

pub fn change(next: Design) {
  if next == @saved { return }
  @histories[Int(@vehicle)].record(@saved)
  save(next)
}

pub fn change_lamp(index: Size, make_change: fn(edit Lamp)) {
  var lamp = copy @saved.lamps[index]
  make_change(edit lamp)
  change(@saved.with_lamp(index, lamp))
}

pub fn change_setup(make_change: fn(edit Setup)) {
  var setup = copy @saved.setup
  make_change(edit setup)
  change(Design { ..@saved, setup })
}

pub fn change_equipment(make_change: fn(edit Equipment)) {
  var equipment = copy @saved.equipment
  make_change(edit equipment)
  change(@saved.with_equipment(equipment))
}

pub fn change_piece(index: Size, make_change: fn(edit Piece)) {
  change_equipment(it => it.change(index, make_change))
}

pub fn undo() {
  var restored = copy @saved
  if @histories[Int(@vehicle)].undo(edit restored) { restore(restored) }
}

pub fn redo() {
  var restored = copy @saved
  if @histories[Int(@vehicle)].redo(edit restored) { restore(restored) }
}

fn restore(restored: Design) {
  // If a lamp or a piece has come or gone, the selected number may now be another's.
  if restored.lamps.size != @saved.lamps.size { @selection = none }
  if restored.equipment.pieces.size != @saved.equipment.pieces.size { @picked_piece = none }
  save(restored)
}

pub fn set_draft(next: Design) { @draft = next }

pub fn drop_draft() { @draft = none }
