// How one truck differs from others of its kind.
import json { Json }
import ./fitting { Across, Ahead, Height, highest_reach, longest_reach, widest_reach }
import ./vehicle { Vehicle }

// The vehicles' own parts that can be taken off.
pub table Removable | vehicle: Vehicle | label: Str {
  plow              | :plow            | "Plow, with its frame"
  wing_plow         | :plow            | "Wing plow"
  spreader          | :plow            | "Spreader"
  exhaust_stack     | :sweeper         | "Exhaust stack"
  hose              | :sweeper         | "Hose"
  leaf_box          | :leaf_truck      | "Leaf box"
}

pub Removable is Json

pub const max_pieces = 8

pub type Extent = Int where 1 <= it <= longest_reach * 2

// A box that's been added, in centimeters with the body down. (x, y, z) is its rear, left, bottom
// corner, and all of it is within a lamp's room.
pub data Piece {
  name: Text,
  x: Ahead,
  y: Across,
  z: Height,
  length: Extent,
  width: Extent,
  height: Extent,
  tips: Bool = false,
} where x + length <= longest_reach and y + width <= widest_reach and z + height <= highest_reach

pub Piece is Json

pub data Equipment { pieces: List<Piece> = [], off: List<Removable> = [] }
  where pieces.size <= max_pieces

pub Equipment is Json

pub fn Equipment.name_of(self, index: Size) -> Text {
  name = @pieces[index].name
  if name.is_blank() { "piece {index + 1}" } else { name }
}

// The list is kept in one order, so that putting a part back leaves the design just as it was.
pub fn Equipment.set_on(edit self, part: Removable, is_on: Bool) {
  claim @pieces == old @pieces
  claim every other: Removable {
    @off.has(other) == if other == part { not is_on } else { (old @off).has(other) }
  }

  @off = Removable.all.filter(it => if it == part { not is_on } else { @off.has(it) })
}
