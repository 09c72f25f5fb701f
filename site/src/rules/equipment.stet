// How one truck differs from others of its kind.
import json { Json }
import ./fitting { Across, Ahead, Height, highest_reach, longest_reach, widest_reach }
import ./vehicle { Vehicle }

// The vehicles' own parts that can be taken off.
pub table Removable | vehicle: Vehicle | label: Str {
  plow              | :plow            | "Plow, with its frame"
  wing_plow         | :plow            | "Wing plow"
  spreader          | :plow            | "Spreader"
  exhaust_stack     | :sweeper         | "Exhaust stack"
  hose              | :sweeper         | "Hose"
  leaf_box          | :leaf_truck      | "Leaf box"
}

pub Removable is Json

pub const max_pieces = 8

pub type Extent = Int where 1 <= it <= longest_reach * 2

// A box that's been added, in centimeters with the body down. (x, y, z) is its rear, left, bottom
// corner, and all of it is within a lamp's room.
pub data Piece {
  name: Text,
  x: Ahead,
  y: Across,
  z: Height,
  length: Extent,
  width: Extent,
  height: Extent,
  tips: Bool = false,
} where x + length <= longest_reach and y + width <= widest_reach and z + height <= highest_reach

pub Piece is Json

pub spec fn Piece.encloses(self, other: Piece) -> Bool {
  @tips == other.tips
    and @x <= other.x
    and other.x + other.length <= @x + @length
    and @y <= other.y
    and other.y + other.width <= @y + @width
    and @z <= other.z
    and other.z + other.height <= @z + @height
}

// The six numbers that are typed for a piece.
pub type Measure = x | y | z | length | width | height

pub fn Piece.get(self, measure: Measure) -> Int {
  match measure {
    :x => @x
    :y => @y
    :z => @z
    :length => @length
    :width => @width
    :height => @height
  }
}

// The least and the most that one of them can be, while the others stay as they are.
pub fn Piece.range(self, measure: Measure) -> (Int, Int) {
  claim every value: Int {
    (result.0 <= value <= result.1) == @would_fit(measure, value)
  }

  match measure {
    :x => (-longest_reach, longest_reach - @length)
    :y => (-widest_reach, widest_reach - @width)
    :z => (0, highest_reach - @height)
    :length => (1, longest_reach - @x)
    :width => (1, widest_reach - @y)
    :height => (1, highest_reach - @z)
  }
}

spec fn Piece.would_fit(self, measure: Measure, value: Int) -> Bool {
  (x, length) = (@after(measure, value, :x), @after(measure, value, :length))
  (y, width) = (@after(measure, value, :y), @after(measure, value, :width))
  (z, height) = (@after(measure, value, :z), @after(measure, value, :height))
  -430 <= x < x + length <= 430 and -200 <= y < y + width <= 200 and 0 <= z < z + height <= 420
}

spec fn Piece.after(self, changed: Measure, value: Int, measure: Measure) -> Int {
  if measure == changed { value } else { @get(measure) }
}

pub fn Piece.set(edit self, measure: Measure, value: Int) {
  require @range(measure).0 <= value <= @range(measure).1
  claim (@name, @tips) == (old @name, old @tips)
  claim every other: Measure { @get(other) == (old self).after(measure, value, other) }

  self = match measure {
    :x => Piece { ..self, x: value }
    :y => Piece { ..self, y: value }
    :z => Piece { ..self, z: value }
    :length => Piece { ..self, length: value }
    :width => Piece { ..self, width: value }
    :height => Piece { ..self, height: value }
  }
}

pub data Equipment { pieces: List<Piece> = [], off: List<Removable> = [] }
  where pieces.size <= max_pieces

pub Equipment is Json

// This is so after any pieces are added or enlarged, and any parts are put back.
pub spec fn Equipment.has_all_of(self, less: Equipment) -> Bool {
  (every part in @off { less.off.has(part) }) and every small in less.pieces {
    any big in @pieces { big.encloses(small) }
  }
}

// A piece with a blank name is called by its place in the list.
pub fn Equipment.name_of(self, index: Size) -> Text {
  require index < @pieces.size

  name = @pieces[index].name
  if name.is_blank() { "piece {index + 1}" } else { name }
}

// Whether a part's name is of the kind that `name_of` makes up. A part carries only its name, so
// this has to read the text back, and is also true of a piece that someone has named "piece 7".
pub fn is_numbered(name: Str) -> Bool { name.strip_prefix("piece ")?.to_int() is not none }

pub fn Equipment.has_room(self) -> Bool { @pieces.size < max_pieces }

pub fn Equipment.add(edit self, piece: Piece) {
  require @has_room()
  claim @pieces == old @pieces + [piece] and @off == old @off

  self = Equipment { ..self, pieces: @pieces + [piece] }
}

pub fn Equipment.change(edit self, index: Size, make_change: fn(edit Piece)) {
  var pieces = copy @pieces
  make_change(edit pieces[index])
  self = Equipment { ..self, pieces }
}

pub fn Equipment.remove(edit self, index: Size) {
  claim @pieces == (old @pieces)[..index] + (old @pieces)[index + 1..] and @off == old @off

  self = Equipment { ..self, pieces: @pieces[..index] + @pieces[index + 1..] }
}

// The list is kept in one order, so that putting a part back leaves the design just as it was.
pub fn Equipment.set_on(edit self, part: Removable, is_on: Bool) {
  claim @pieces == old @pieces
  claim every other: Removable {
    @off.has(other) == if other == part { not is_on } else { (old @off).has(other) }
  }

  @off = Removable.all.filter(it => if it == part { not is_on } else { @off.has(it) })
}
