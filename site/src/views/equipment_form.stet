// What has been added to this truck, and what has been taken off it.
import icons { Icon }
import unicode
import ../rules/equipment { Measure, Piece, Removable, max_pieces }
import ../rules/stock
import ../state/editor { change_equipment, change_piece }
import ./checks { PieceWarnings }
import ./number_field { NumberField }
import ./words

// The warnings are last, so that one that comes or goes moves no control from under the pointer.
pub view EquipmentForm() {
  <Removables/>
  <Pieces/>
  if editor.picked_piece is some(index) { <PieceForm key={index} index={index}/> }
  <PieceWarnings truck={editor.truck}/>
}

view Removables() {
  <h3>"Parts that are on the truck"</h3>
  for part in Removable.all.filter(it => it.vehicle == editor.vehicle) {
    <label>
      <input
        type="checkbox"
        role="switch"
        checked={not editor.design.equipment.off.has(part)}
        on.change={change_equipment(it => it.set_on(part, checked))}
      />
      {part.label}
    </label>
  }
}

view Pieces() {
  live fitted = editor.truck.equipment

  fn add() {
    change_equipment(it => it.add(stock.new_piece(editor.vehicle)))
    editor.pick_piece(@fitted.pieces.size - 1)
  }

  <div class="row">
    <h3>"Pieces " <small class="muted">"{@fitted.pieces.size} of {max_pieces}"</small></h3>
    <button class="small end" disabled={not @fitted.has_room()} on.click={add()}>
      <Icon name={icons.plus}/>"Add piece"
    </button>
  </div>
  <div class="pieces">
    if @fitted.pieces.is_empty() {
      <p class="muted">
        "Add a box for a cab shield, a sign or anything else that could hide a lamp."
      </p>
    }
    for i, piece in @fitted.pieces key i {
      <button
        class="plain"
        aria-label="Piece {i + 1}: {@fitted.name_of(i)}"
        aria-pressed={editor.picked_piece == i}
        on.click={editor.pick_piece(i)}
      >
        <b>{@fitted.name_of(i)}</b>" "<small class="muted">"{words.for_size(piece)} cm"</small>
      </button>
    }
  </div>
}

view PieceForm(index: Size) {
  fn remove() {
    change_equipment(it => it.remove(index))
    editor.pick_piece(none)
  }

  piece = editor.truck.equipment.pieces.get(index) else return

  <div class="fields">
    <label class="whole-row">
      "Name of piece {index + 1}"
      <input
        value={piece.name}
        on.change={change_piece(index, it => it.name = unicode.trim(value))}
      />
    </label>
    <small class="whole-row muted">"Its rear, left, bottom corner, with the body down:"</small>
    for measure in Measure.all {
      if measure == :length {
        <small class="whole-row muted">"Its size, from that corner:"</small>
      }
      <NumberField
        label={label_of(measure)}
        number={piece.get(measure)}
        range={piece.range(measure)}
        unit=" cm{in_words(measure, piece.range(measure))}"
        on.accept={change_piece(index, it => it.set(measure, value))}
      />
    }
  </div>
  <div class="row">
    <label>
      <input
        type="checkbox"
        role="switch"
        checked={piece.tips}
        on.change={change_piece(index, it => it.tips = checked)}
      />
      "Tips with the body"
    </label>
    <button class="small ghost end" on.click={remove()}>
      <Icon name={icons.trash_2}/>"Remove"
    </button>
  </div>
}

table label_of(measure: Measure) -> Str {
  :x      => "Ahead (cm)"
  :y      => "Right (cm)"
  :z      => "Bottom (cm)"
  :length => "Length (cm)"
  :width  => "Width (cm)"
  :height => "Height (cm)"
}

// A range that's typed with minus signs is also given as the sheet would put it.
fn in_words(measure: Measure, range: (Int, Int)) -> Text {
  match measure {
    :x => " ({words.along(range.0)} to {words.along(range.1)})"
    :y => " ({words.across(range.0)} to {words.across(range.1)})"
    else => ""
  }
}
